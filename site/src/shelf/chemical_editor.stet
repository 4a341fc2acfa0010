// Adds or changes a chemical, and the stock bottles and the jar that it's sold in.
import ../editor { Editor }
import ../form_rows { AddButton, FormRow, FormRows }
import ../number_fields { EntryField }
import ../numbers
import ../rules/shelf { Tint, Unit }
import ../rules/tasks { ChemicalId }
import ../store
import ./chemical_draft { ChemicalDraft }
import ./jar_fields { JarFields }

// If the shelf has no chemical with this id, saving adds one.
pub view ChemicalEditor(id: ChemicalId, on.saved, on.close) {
  live saved = store.lab.chemicals.get(id)

  var draft = @saved.map(ChemicalDraft.of) else ChemicalDraft {}

  <Editor
    noun="chemical"
    name={@draft.name}
    draft={@draft}
    saved={() => @saved}
    save={seen => store.save_chemical(id, @draft.finish(@saved), replacing: seen)}
    on.saved={on.saved()}
    on.close={on.close()}
  >
    <div class="fields">
      <label>"Name" <input value={edit @draft.name}/></label>
      <label>"Formula" <input placeholder="Optional" value={edit @draft.formula}/></label>
      <label>
        "Strengths are in"
        <select value={edit @draft.unit}>
          for option in Unit.all { <option value={option.name}>{option.label}</option> }
        </select>
      </label>
      <label>
        "Color"
        <select value={edit @draft.tint}>
          for option in Tint.all { <option value={option.name}>{option.name}</option> }
        </select>
      </label>
    </div>
    if @saved is some(saved) and saved.unit != @draft.unit {
      <p class="alert warning">"The numbers aren't converted, here or in the tasks that use it."</p>
    }
    <BottleRows draft={edit @draft}/>
    <JarFields draft={edit @draft.jar} unit={@draft.unit}/>
  </Editor>
}

view BottleRows(edit draft: ChemicalDraft) {
  <FormRows
    class="bottles"
    legend="Stock bottles"
    headings={["Strength, {@draft.unit.label}", "Bottle, mL", "Price", "In store, mL"]}
    is_empty={@draft.bottles.is_empty()}
  >
    view buttons() {
      <AddButton label="Add a bottle" on.add={@draft.add_bottle()}/>
    }
    for at, row in @draft.bottles {
      label = "bottle {at + 1}"
      <FormRow label={label} on.remove={@draft.bottles.retain(other => other.number != row.number)}>
        <EntryField
          required
          label="Strength of {label}"
          kind={numbers.strength}
          entry={edit @draft.bottles[at].strength}
        />
        <EntryField
          required
          label="Size of {label}"
          kind={numbers.bottle_size}
          entry={edit @draft.bottles[at].size}
        />
        <EntryField
          required
          label="Price of {label}"
          kind={numbers.price}
          entry={edit @draft.bottles[at].price}
        />
        <EntryField
          placeholder="0"
          label="Amount in store of {label}"
          kind={numbers.stored_volume}
          entry={edit @draft.bottles[at].in_store}
        />
      </FormRow>
    }
  </FormRows>
}
