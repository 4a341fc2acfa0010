// The exam, as it's kept in the browser, and the plan that follows from it.
import storage
import extra/undo
import ./rules/exam { Exam }
import ./rules/kept_exam
import ./rules/plan { Plan }
import ./rules/shelf { Chemical, Item }
import ./rules/tasks { ChemicalId, ItemId, Task, TaskId }
import ./rules/units { TooLarge }
import ./sample/sample

var history = undo.History<Exam>.new(max_steps: 100)

// Undo would erase what another tab has done, so that tab's change ends this one's history.
live saved = storage.slot(
  "exam",
  sample.exam(),
  from_text: kept_exam.read,
  on.outside_change: @history.clear(),
)

// While a save has failed, the slot neither takes in nor reports what other tabs save.
live other_tabs = storage.watch("exam", on.outside_change: check_for_other_save())

// The text that this tab's latest save replaced, or failed to.
var saved_over: Text? = none

// Once another tab has saved while this one had unsaved changes, the exam is kept here alone.
var own_version: Exam? = none

pub live exam = @own_version else @saved.value
pub live settings = @exam.settings
pub live currency = @exam.currency
pub live lab = @exam.lab
pub live plan: Plan? = plan.make(@lab, @settings) catch TooLarge(_) { none }
pub live is_unreadable = @saved.is_unreadable
pub live has_failed_to_save = @saved.has_failed
pub live is_overtaken = @own_version is not none
pub live can_undo = @history.can_undo()
pub live can_redo = @history.can_redo()

// Makes a change as one step for Undo.
pub fn change<E>(make_change: pure fn(edit Exam) fails E) fails E {
  before = newest()
  var changed = copy before
  make_change(edit changed)
  keep(changed)
  if changed != before { @history.record(before) }
}

// A tab that's frozen isn't told of other tabs' saves, so its exam and its history may be stale.
fn newest() -> Exam {
  @saved.read_again()
  check_for_other_save()
  @exam
}

fn check_for_other_save() {
  if @saved.has_failed and Storage.get(:local, "exam") is some(text) and text != @saved_over {
    @own_version = @exam
  }
}

// This replaces whatever is saved, so `changed` has to come from `newest`.
fn keep(changed: Exam) {
  if @is_overtaken {
    @own_version = changed
  } else {
    @saved_over = Storage.get(:local, "exam")
    @saved.set(changed)
  }
}

pub fn save_task(id: TaskId, task: Task, replacing: Task?) {
  change(it => it.lab.save_task(id, task, replacing: replacing))
}

pub fn save_item(id: ItemId, item: Item, replacing: Item?) {
  change(it => it.lab.save_item(id, item, replacing: replacing))
}

pub fn save_chemical(id: ChemicalId, chemical: Chemical, replacing: Chemical?) {
  change(it => it.lab.save_chemical(id, chemical, replacing: replacing))
}

pub fn undo_change() {
  var restored = newest()
  if @history.undo(edit restored) { keep(restored) }
}

pub fn redo_change() {
  var restored = newest()
  if @history.redo(edit restored) { keep(restored) }
}

// The text that couldn't be read. If another tab has saved since, the slot has moved it aside.
pub fn unread_text() -> Text? {
  if Storage.get(:local, "exam") is some(text) and kept_exam.read(text) is none { return text }
  Storage.get(:local, "exam.unread")
}
