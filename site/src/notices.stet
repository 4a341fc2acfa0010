// What the coach is told after deleting something, or changing it in place.
import widgets/toasts
import ./rules/tasks { Task }

pub fn deleted(name: Str) { toasts.show("Deleted “{name}”. Undo brings it back.") }

pub fn changed_meanwhile(name: Str) {
  toasts.show("Another tab has just changed “{name}”, so enter that again.", kind: :warning)
}

pub fn still_used(name: Str, users: [Task]) {
  titles = users.map(task => "“{task.title}”").join(", ")
  toasts.show("“{name}” can't be deleted while it's used in {titles}.", kind: :warning)
}
