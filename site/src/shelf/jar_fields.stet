// The part of a chemical's editor that adds, changes and removes its jar.
import icons { Icon }
import ../form_rows { FormRows }
import ../number_fields { EntryField }
import ../numbers
import ../rules/shelf { Unit }
import ./chemical_draft { JarDraft }

// One button both adds and removes the jar, so that it keeps the focus.
pub view JarFields(edit draft: JarDraft?, unit: Unit) {
  fn toggle() {
    @draft = if @draft is none { JarDraft {} } else { none }
  }

  <FormRows legend="Jar of solid" headings={[]} is_empty={true}>
    view buttons() {
      <button type="button" class="small" on.click={toggle()}>
        <Icon name={if @draft is none { icons.plus } else { icons.x }}/>
        if @draft is none { "Add a jar" } else { "Remove the jar" }
      </button>
    }
    if @draft is some(draft) {
      <div class="fields">
        <label>
          "Size, g"
          <EntryField
            required
            label="Size of the jar"
            kind={numbers.jar_size}
            entry={edit draft.size}
          />
        </label>
        <label>
          "Price"
          <EntryField
            required
            label="Price of the jar"
            kind={numbers.price}
            entry={edit draft.price}
          />
        </label>
        <label>
          "In store, g"
          <EntryField
            placeholder="0"
            label="Solid in store"
            kind={numbers.stored_mass}
            entry={edit draft.in_store}
          />
        </label>
      </div>
      <div class="fields">
        <label>
          "Purity, %"
          <EntryField required label="Purity" kind={numbers.purity} entry={edit draft.purity}/>
        </label>
        <label>
          "Molar mass, g/mol"
          <EntryField
            placeholder={if unit == :molar { "" } else { "Optional" }}
            label="Molar mass"
            kind={numbers.molar_mass}
            entry={edit draft.molar_mass}
          />
        </label>
        <label>
          "Dissolves to, {unit.label}"
          <EntryField
            required
            label="Dissolves to"
            kind={numbers.strength}
            entry={edit draft.dissolves_to}
          />
        </label>
      </div>
    }
  </FormRows>
}
