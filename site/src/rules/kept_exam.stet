// Reads an exam that's kept in the browser or in a file. One that an earlier release saved may have
// two entries with one name. Refusing it would lose the coach's work.
import json { Json }
import ./exam { Exam }
import ./lab { Lab }
import ./settings { Settings }
import ./shelf { Chemical, Item }
import ./tasks { ChemicalId, ItemId, Task, TaskId }
import ./units { Name }

data UncheckedExam { title: Text, currency: Text, settings: Settings, lab: UncheckedLab }

data UncheckedLab {
  chemicals: Map<ChemicalId, Chemical> = Map(),
  items: Map<ItemId, Item> = Map(),
  tasks: Map<TaskId, Task> = Map(),
}

UncheckedExam is Json

// A repeated name gets a number, as in "Acid (2)". The entries aren't merged, since their units
// and prices may differ.
pub fn read(text: Str) -> Exam? {
  if json.try_decode<Exam>(text) is some(exam) { return exam }
  UncheckedExam { title, currency, settings, lab: unchecked } =
    try json.try_decode<UncheckedExam>(text)
  lab = with_own_names(unchecked) catch _ { return none }
  Exam { title, currency, settings, lab }
}

fn with_own_names(unchecked: UncheckedLab) -> Lab {
  var mended = Lab()
  chemical_names = number_repeats(unchecked.chemicals.values().map(chemical => chemical.name))
  for at, id in unchecked.chemicals.keys() {
    mended.save_chemical(id, Chemical { ..unchecked.chemicals[id], name: chemical_names[at] })
  }

  item_names = number_repeats(unchecked.items.values().map(item => item.name))
  for at, id in unchecked.items.keys() {
    mended.save_item(id, Item { ..unchecked.items[id], name: item_names[at] })
  }

  for id, task in unchecked.tasks { mended.save_task(id, task) }
  mended
}

fn number_repeats(names: List<Name>) -> List<Name> {
  var given = copy names
  for at, name in names {
    is_repeat = names[..at].any(other => lab.is_same_name(other, name))
    if is_repeat { given[at] = free_name(name, given) }
  }

  given
}

fn free_name(wanted: Name, taken: [Name]) -> Name {
  var name = wanted, number = 1
  while taken.any(other => lab.is_same_name(other, name)) {
    number += 1
    name = "{wanted} ({number})"
  }

  name
}

expect free_name("Acid", ["Base"]) == "Acid"
expect free_name("Acid", ["acid", "ACID (2)"]) == "Acid (3)"
