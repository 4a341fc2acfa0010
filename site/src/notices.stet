// What the coach is told after asking to delete something.
import widgets/toasts
import ./rules/tasks { Task }

pub fn deleted(name: Str) { toasts.show("Deleted “{name}”. Undo brings it back.") }

pub fn still_used(name: Str, users: [Task]) {
  titles = users.map(task => "“{task.title}”").join(", ")
  toasts.show("“{name}” can't be deleted while it's used in {titles}.", kind: :warning)
}
