// The tasks, and the chemicals and equipment that they refer to.
import json { Json }
import unicode
import ./flasks { FlaskSize }
import ./routes { Choice, Source }
import ./shelf { Chemical, Item }
import ./tasks { ChemicalId, ItemId, Task, TaskId }
import ./units { Strength }

pub type Lab {
  pub readonly chemicals: Map<ChemicalId, Chemical> = Map(),
  pub readonly items: Map<ItemId, Item> = Map(),
  pub readonly tasks: Map<TaskId, Task> = Map(),
}
  // No task asks for something that isn't on the shelf, which the order would silently leave out.
  // allow(slow-guard): The inner loops are over one task, so this is a single pass.
  claim every _, task in @tasks { is_on_shelf(task, @chemicals, @items) }

  // Two entries with one name wouldn't be pooled.
  // allow(slow-guard): A shelf has a few dozen entries.
  claim every id, chemical in @chemicals {
    every other_id, other in @chemicals {
      id == other_id or not is_same_name(chemical.name, other.name)
    }
  }

  // allow(slow-guard): A shelf has a few dozen entries.
  claim every id, item in @items {
    every other_id, other in @items { id == other_id or not is_same_name(item.name, other.name) }
  }

pub Lab is Json

pub type Refusal = not_on_shelf | still_used | name_taken | changed_meanwhile

fn is_on_shelf(task: Task, chemicals: Map<ChemicalId, Chemical>, items: Map<ItemId, Item>) -> Bool {
  task.portions.all(portion => chemicals.has(portion.chemical))
    and task.pieces.all(pieces => items.has(pieces.item))
}

pub fn Lab.new() -> Lab { Lab {} }

// `replacing` is the task as the coach last saw it, or none for a new one, so that another tab's
// work is never overwritten unseen. The same goes for a chemical and an item.
pub fn Lab.save_task(edit self, id: TaskId, take task: Task, replacing: Task? = none) {
  claim succeeds == ((old @tasks).get(id) == replacing and is_on_shelf(task, @chemicals, @items))
  claim if fails { identical(self, old self) } else { @tasks.get(id) == task }
  claim only_task_differs(self, old self, id)

  if @tasks.get(id) != replacing { fail Refusal.changed_meanwhile }
  if not is_on_shelf(task, @chemicals, @items) { fail Refusal.not_on_shelf }
  @tasks[id] = task
}

pub fn Lab.remove_task(edit self, id: TaskId) {
  claim not @tasks.has(id) and only_task_differs(self, old self, id)

  @tasks.retain((other, _) => other != id)
}

pub fn Lab.pick_task(edit self, id: TaskId, is_picked: Bool) {
  claim if (old @tasks).get(id) is some(task) {
    @tasks.get(id) == Task { ..task, is_picked }
  } else {
    not @tasks.has(id)
  }

  claim only_task_differs(self, old self, id)

  if edit @tasks.get(id) is some(task) { task.is_picked = is_picked }
}

pub fn Lab.picked_tasks(self) -> List<Task> {
  claim every task: Task {
    result.count(other => other == task)
      == if task.is_picked { @tasks.values().count(other => other == task) } else { 0 }
  }

  @tasks.values().filter(task => task.is_picked)
}

pub fn Lab.save_chemical(
  edit self,
  id: ChemicalId,
  take chemical: Chemical,
  replacing: Chemical? = none,
) {
  claim fails
    == ((old @chemicals).get(id) != replacing or old @has_other_chemical(id, chemical.name))
  claim if fails { identical(self, old self) } else { @chemicals.get(id) == chemical }
  claim only_chemical_differs(self, old self, id)

  if @chemicals.get(id) != replacing { fail Refusal.changed_meanwhile }
  if @has_other_chemical(id, chemical.name) { fail Refusal.name_taken }
  @chemicals[id] = chemical
}

pub fn Lab.remove_chemical(edit self, id: ChemicalId) {
  claim fails == any _, task in @tasks { task.portions.any(portion => portion.chemical == id) }
  claim if fails { identical(self, old self) } else { not @chemicals.has(id) }
  claim only_chemical_differs(self, old self, id)

  if @tasks.any((_, task) => task.uses_chemical(id)) { fail Refusal.still_used }
  @chemicals.retain((other, _) => other != id)
}

// A source of none goes back to Automatic.
pub fn Lab.choose_source(edit self, id: ChemicalId, strength: Strength, source: Source?) {
  claim if (old @chemicals).get(id) is some(before) {
    @chemicals.get(id) is some(after)
      and after == Chemical { ..before, choices: after.choices }
      and every choice: Choice {
        after.choices.has(choice)
          == if choice.strength == strength {
            choice.source == source
          } else {
            before.choices.has(choice)
          }
      }
  }

  // The other choices keep their order too, so Automatic leaves no trace of what was tried.
  claim if (old @chemicals).get(id) is some(before) and @chemicals.get(id) is some(after) {
    others = before.choices.filter(choice => choice.strength != strength)
    after.choices
      == if source is some(chosen) {
        others + [Choice { strength, source: chosen }]
      } else {
        others
      }
  }

  claim only_chemical_differs(self, old self, id)

  if edit @chemicals.get(id) is some(chemical) {
    chemical.choices.retain(choice => choice.strength != strength)
    if source is some(chosen) { chemical.choices.push(Choice { strength, source: chosen }) }
  }
}

// A size of none goes back to Automatic.
pub fn Lab.pick_flask(edit self, id: ChemicalId, strength: Strength, size: FlaskSize?) {
  claim if (old @chemicals).get(id) is some(before) {
    @chemicals.get(id) is some(after)
      and after == Chemical { ..before, flask_picks: after.flask_picks }
      and every other: Strength {
        after.flask_picks.get(other)
          == if other == strength { size } else { before.flask_picks.get(other) }
      }
  }

  claim only_chemical_differs(self, old self, id)

  if edit @chemicals.get(id) is some(chemical) {
    match size {
      some(picked_size) => chemical.flask_picks[strength] = picked_size
      none => chemical.flask_picks.retain((other, _) => other != strength)
    }
  }
}

pub fn Lab.save_item(edit self, id: ItemId, take item: Item, replacing: Item? = none) {
  claim fails == ((old @items).get(id) != replacing or old @has_other_item(id, item.name))
  claim if fails { identical(self, old self) } else { @items.get(id) == item }
  claim only_item_differs(self, old self, id)

  if @items.get(id) != replacing { fail Refusal.changed_meanwhile }
  if @has_other_item(id, item.name) { fail Refusal.name_taken }
  @items[id] = item
}

pub fn Lab.remove_item(edit self, id: ItemId) {
  claim fails == any _, task in @tasks { task.pieces.any(pieces => pieces.item == id) }
  claim if fails { identical(self, old self) } else { not @items.has(id) }
  claim only_item_differs(self, old self, id)

  if @tasks.any((_, task) => task.uses_item(id)) { fail Refusal.still_used }
  @items.retain((other, _) => other != id)
}

fn Lab.has_other_chemical(self, id: ChemicalId, name: Str) -> Bool {
  @chemicals.any((other, chemical) => other != id and is_same_name(chemical.name, name))
}

fn Lab.has_other_item(self, id: ItemId, name: Str) -> Bool {
  @items.any((other, item) => other != id and is_same_name(item.name, name))
}

pub fn is_same_name(a: Str, b: Str) -> Bool { name_key(a) == name_key(b) }

// Case, the kind or number of spaces, and characters that can't be seen don't make a name
// different.
pub fn name_key(name: Str) -> Text {
  var visible = ""
  for char in name.chars {
    if not unicode.is_default_ignorable(char) { visible.push_char(char) }
  }

  unicode.name_key(unicode.words(visible).join(" "))
}

spec fn only_task_differs(a: Lab, b: Lab, id: TaskId) -> Bool {
  identical(a.chemicals, b.chemicals)
    and identical(a.items, b.items)
    and every other: TaskId { other == id or a.tasks.get(other) == b.tasks.get(other) }
}

spec fn only_chemical_differs(a: Lab, b: Lab, id: ChemicalId) -> Bool {
  identical(a.items, b.items) and identical(a.tasks, b.tasks) and every other: ChemicalId {
    other == id or a.chemicals.get(other) == b.chemicals.get(other)
  }
}

spec fn only_item_differs(a: Lab, b: Lab, id: ItemId) -> Bool {
  identical(a.chemicals, b.chemicals)
    and identical(a.tasks, b.tasks)
    and every other: ItemId { other == id or a.items.get(other) == b.items.get(other) }
}
