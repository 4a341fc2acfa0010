// The exam, the plan that follows from it, and the changes that can be undone.
import extra/undo
import ./rules/exam { Exam }
import ./rules/plan { Plan }
import ./rules/shelf { Chemical, Item }
import ./rules/tasks { ChemicalId, ItemId, Task, TaskId }
import ./rules/units { TooLarge }
import ./saving

var history = undo.History<Exam>.new(max_steps: 100)

pub live exam = saving.exam
pub live settings = @exam.settings
pub live currency = @exam.currency
pub live lab = @exam.lab
pub live plan: Plan? = plan.make(@lab, @settings) catch TooLarge(_) { none }
pub live can_undo = @history.can_undo()
pub live can_redo = @history.can_redo()

// Makes a change as one step for Undo.
pub fn change<E>(make_change: pure fn(edit Exam) fails E) fails E {
  saving.catch_up()
  before = copy @exam
  var changed = copy before
  make_change(edit changed)
  saving.keep(changed)
  if changed != before { @history.record(before) }
}

pub fn save_task(id: TaskId, task: Task, replacing: Task?) {
  change(it => it.lab.save_task(id, task, replacing: replacing))
}

pub fn save_item(id: ItemId, item: Item, replacing: Item?) {
  change(it => it.lab.save_item(id, item, replacing: replacing))
}

pub fn save_chemical(id: ChemicalId, chemical: Chemical, replacing: Chemical?) {
  change(it => it.lab.save_chemical(id, chemical, replacing: replacing))
}

pub fn undo_change() {
  saving.catch_up()
  var restored = copy @exam
  if @history.undo(edit restored) { saving.keep(restored) }
}

pub fn redo_change() {
  saving.catch_up()
  var restored = copy @exam
  if @history.redo(edit restored) { saving.keep(restored) }
}

// Undo would erase what another tab has done, so that tab's save ends this one's history.
pub fn forget_history() { @history.clear() }
