// Adds or changes a task.
import ../editor { Editor }
import ../form_rows { AddButton, FormRow, FormRows }
import ../ids
import ../number_fields { EntryField }
import ../numbers
import ../rules/settings { Dispenser }
import ../rules/tasks { ChemicalId, ItemId, TaskId }
import ../shelf/chemical_editor { ChemicalEditor }
import ../shelf/item_editor { ItemEditor }
import ../store
import ./task_draft { PiecesRow, PortionRow, TaskDraft }

// If there's no task with this id, saving adds one.
pub view TaskEditor(id: TaskId, on.close) {
  live saved = store.lab.tasks.get(id)

  var draft = @saved.map(TaskDraft.of) else TaskDraft {}
  var new_chemical: ChemicalId? = none
  var new_item: ItemId? = none

  <Editor
    noun="task"
    name={@draft.title}
    draft={@draft}
    saved={() => @saved}
    save={seen => store.save_task(id, @draft.finish(@saved), replacing: seen)}
    on.close={on.close()}
  >
    <div class="fields">
      <label>"Title" <input value={edit @draft.title}/></label>
      <label>"Summary" <input placeholder="Optional" value={edit @draft.summary}/></label>
    </div>
    <PortionRows draft={edit @draft} on.new_chemical={@new_chemical = ids.new_chemical()}/>
    <PiecesRows draft={edit @draft} on.new_item={@new_item = ids.new_item()}/>
  </Editor>
  if @new_chemical is some(chemical) {
    <ChemicalEditor
      id={chemical}
      on.saved={@draft.add_portion(chemical)}
      on.close={@new_chemical = none}
    />
  }
  if @new_item is some(item) {
    <ItemEditor id={item} on.saved={@draft.add_pieces(item)} on.close={@new_item = none}/>
  }
}

view PortionRows(edit draft: TaskDraft, on.new_chemical) {
  <FormRows
    class="portions"
    legend="Solutions for one student"
    headings={["Chemical", "Strength", "Volume", "Measured by"]}
    is_empty={@draft.portions.is_empty()}
  >
    view buttons() {
      <AddButton label="Add a solution" on.add={@draft.add_portion(none)}/>
      <button type="button" class="link small" on.click={on.new_chemical()}>"New chemical…"</button>
    }
    for at, row in @draft.portions {
      <FormRow
        label="solution {at + 1}"
        on.remove={@draft.portions.retain(other => other.number != row.number)}
      >
        <PortionFields label="solution {at + 1}" row={edit @draft.portions[at]}/>
      </FormRow>
    }
  </FormRows>
}

view PortionFields(label: Str, edit row: PortionRow) {
  live chemicals = store.lab.chemicals
  live unit = if @row.chemical is some(id) { @chemicals.get(id)?.unit.label else "" } else { "" }

  <ShelfSelect
    label="Chemical of {label}"
    entries={@chemicals.map((id, chemical) => (id, Text(chemical.name)))}
    selected={edit @row.chemical}
  />
  <EntryField
    required
    unit={@unit}
    label="Strength of {label}"
    kind={numbers.strength}
    entry={edit @row.strength}
  />
  <EntryField
    required
    unit="mL"
    label="Volume of {label}"
    kind={numbers.portion_size}
    entry={edit @row.volume}
  />
  <select aria-label="Measure for {label}" value={edit @row.dispenser}>
    <option value={Dispenser.poured.name}>"Pouring"</option>
    <option value={Dispenser.burette.name}>"Burette"</option>
    <option value={Dispenser.pipette.name}>"Pipette"</option>
  </select>
}

view PiecesRows(edit draft: TaskDraft, on.new_item) {
  <FormRows
    class="pieces"
    legend="Equipment for one student"
    headings={["Item", "How many"]}
    is_empty={@draft.pieces.is_empty()}
  >
    view buttons() {
      <AddButton label="Add equipment" on.add={@draft.add_pieces(none)}/>
      <button type="button" class="link small" on.click={on.new_item()}>"New equipment…"</button>
    }
    for at, row in @draft.pieces {
      <FormRow
        label="item {at + 1}"
        on.remove={@draft.pieces.retain(other => other.number != row.number)}
      >
        <PiecesFields label="item {at + 1}" row={edit @draft.pieces[at]}/>
      </FormRow>
    }
  </FormRows>
}

view PiecesFields(label: Str, edit row: PiecesRow) {
  live items = store.lab.items

  <ShelfSelect
    label="Kind of {label}"
    entries={@items.map((id, item) => (id, Text(item.name)))}
    selected={edit @row.item}
  />
  <EntryField
    required
    label="Number of {label}"
    kind={numbers.piece_count}
    entry={edit @row.count}
  />
}

// An option's value is its place in the list. An id could be empty, which would mean that none is
// selected.
view ShelfSelect<Id: Equal + Copy + Owned>(
  label: Str,
  entries: List<(Id, Text)>,
  edit selected: Id?,
) {
  live by_name = entries.sorted_by(((_, name)) => name.lower_ascii())

  <select
    required
    aria-label={label}
    autofocus={@selected is none}
    value={@by_name.find_where(((id, _)) => id == @selected)}
    on.change={@selected = value.map(at => @by_name[at].0)}
  >
    <option value="">"Choose…"</option>
    for at, entry in @by_name key at { <option value={at}>{entry.1}</option> }
  </select>
}
