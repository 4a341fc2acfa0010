// Fields for numbers. Each reads its own text, since a field that's tied to a number takes a comma
// for a thousands mark, and doesn't say what it accepts.
import browser
import widgets/toasts
import ./numbers { Entry, Kind }

// This acts as soon as its entry is finished. One that's refused gives way to the old number.
pub view NumberField<T: Copy + Owned>(label: Str, kind: Kind<T>, number: T, on.enter: T, ...input) {
  fn finish(text: Str) {
    entered = kind.read(text) else {
      toasts.show("{label}: {kind.advice}", kind: :warning, duration: 10s)
      return
    }

    on.enter(entered)
  }

  <input
    aria-label={label}
    inputmode={if kind.is_whole { "numeric" } else { "decimal" }}
    value={kind.write(number)}
    on.change={finish(value)}
    ...
  />
}

// This is for an editor. Text that's refused stays in it, and stops its form from being sent. The
// advice waits until then, so that the buttons don't move under the pointer.
pub view EntryField<T: Copy + Owned>(
  label: Str,
  kind: Kind<T>,
  edit entry: Entry<T>,
  unit: Str? = none,
  ...input,
) {
  var is_advised = false

  fn read(text: Str, field: HTMLInputElement) {
    @entry = Entry { text, number: kind.read(text) }
    field.set_custom_validity(if @entry.is_refused() { kind.advice } else { "" })
    if not @entry.is_refused() { @is_advised = false }
  }

  <span class="number-box" class.input={unit is not none}>
    <input
      aria-label={label}
      aria-invalid={@is_advised}
      inputmode={if kind.is_whole { "numeric" } else { "decimal" }}
      value={@entry.text}
      on.input={read(value, field_of(browser.event_of(event.handle)))}
      on.invalid={
        if not @entry.is_refused() { return }

        // The browser's own bubble would only cover the advice.
        event.prevent_default()
        field_of(browser.event_of(event.handle)).focus()
        @is_advised = true
      }
      ...
    />
    if unit is some(name) { <span>{name}</span> }
  </span>
  if @is_advised {
    <small class="advice danger" role="alert">"{label}: {kind.advice}"</small>
  }
}

fn field_of(event: Event?) -> HTMLInputElement {
  event?.target?.as<HTMLInputElement>() else panic("it's a field's event")
}
