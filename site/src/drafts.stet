// What the drafts of a task, a chemical and an item have in common. A draft holds an editor's
// fields as they were typed. `of` makes one from what's saved, and `finish` turns it back.
import unicode
import ./rules/lab

// Why a draft can't be finished, in the words that its editor shows.
pub data Unfinished { problem: Text }

pub fn tidy(name: Str) -> Text { unicode.words(name).join(" ") }

pub fn check_name(name: Str) {
  if lab.name_key(name).is_empty() { fail Unfinished { problem: "Give it a name." } }
}
