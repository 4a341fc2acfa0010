// Keeps the exam in the browser, and never lets this tab replace what another has saved.
import storage
import ./rules/exam { Exam }
import ./rules/kept_exam
import ./sample/sample
import ./store

// A tab goes from `saving` to `failed` when the browser has no room, and back once a save works. If
// another tab saves in between, this one is `overtaken`, until it's reloaded.
type State =
  | saving
  | failed(over: Text?)  // This is what was kept at the time, so any other text is another tab's.
  | overtaken(own_version: Exam)  // This is in memory alone.

var state = State.saving

// While this tab is saving, the slot takes in what other tabs save.
live slot = storage.slot(
  "exam",
  sample.exam(),
  from_text: kept_exam.read,
  on.outside_change: store.forget_history(),
)

// Once a save has failed, the slot neither takes in nor reports what they save, so this listens.
live other_tabs = storage.watch("exam", on.outside_change: stop_if_overtaken())

pub live exam = if @state is :overtaken(own_version) { own_version } else { @slot.value }
pub live is_unreadable = @slot.is_unreadable
pub live is_overtaken = @state is :overtaken(_)

// An overtaken tab counts too. It will never save again, so leaving it would lose its own version,
// which the coach may still want to save to a file.
pub live has_unsaved_changes = @state is not :saving

// Acts on any save that this tab wasn't told of, as happens while it's frozen. That can replace the
// exam and end its history, or stop this tab from saving.
pub fn catch_up() {
  @slot.read_again()
  stop_if_overtaken()
}

fn stop_if_overtaken() {
  if @state is :failed(over) and Storage.get(:local, "exam") is some(text) and text != over {
    @state = :overtaken(@slot.value)
  }
}

// This replaces whatever is saved, so `changed` has to start from `exam` just after `catch_up`.
pub fn keep(changed: Exam) {
  if @is_overtaken {
    @state = :overtaken(changed)
    return
  }

  over = Storage.get(:local, "exam")
  @slot.set(changed)
  @state = if @slot.has_failed { :failed(over) } else { :saving }
}

// The text that couldn't be read. If another tab has saved since, the slot has moved it aside.
pub fn unread_text() -> Text? {
  if Storage.get(:local, "exam") is some(text) and kept_exam.read(text) is none { return text }
  Storage.get(:local, "exam.unread")
}
