// Fields for numbers. Each reads its own text, since a field that's tied to a number takes a comma
// for a thousands mark, and doesn't say what it accepts.
import widgets/toasts
import ./numbers { Kind }

// This acts as soon as its entry is finished. One that's refused gives way to the old number.
pub view NumberField<T: Copy + Owned>(label: Str, kind: Kind<T>, number: T, on.enter: T, ...input) {
  fn finish(text: Str) {
    entered = kind.read(text) else {
      toasts.show("{label}: {kind.advice}", kind: :warning, duration: 10s)
      return
    }

    on.enter(entered)
  }

  <input
    aria-label={label}
    inputmode={if kind.is_whole { "numeric" } else { "decimal" }}
    value={kind.write(number)}
    on.change={finish(value)}
    ...
  />
}
