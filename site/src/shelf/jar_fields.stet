// The part of a chemical's editor that adds, changes and removes its jar.
import icons { Icon }
import ../form_rows { FormRows }
import ../number_fields { EntryField }
import ../numbers { Entry }
import ../rules/shelf { Jar, JarSize, MolarMass, Purity, StoredMass, Unit }
import ../rules/units { Price, Strength }

// A jar while it's in the editor, where it may be only partly filled in.
pub data JarDraft {
  size: Entry<JarSize> = Entry {},
  price: Entry<Price> = Entry {},
  in_store: Entry<StoredMass> = Entry {},
  purity: Entry<Purity> = numbers.purity.entry(100),
  molar_mass: Entry<MolarMass> = Entry {},
  dissolves_to: Entry<Strength> = Entry {},
}

pub fn JarDraft.of(jar: Jar) -> JarDraft {
  JarDraft {
    size: numbers.jar_size.entry(jar.size),
    price: numbers.price.entry(jar.price),
    in_store: numbers.stored_mass.entry(jar.in_store),
    purity: numbers.purity.entry(jar.purity),
    molar_mass: jar.molar_mass.map(mass => numbers.molar_mass.entry(mass)) else Entry {},
    dissolves_to: numbers.strength.entry(jar.dissolves_to),
  }
}

// Returns none if it's unfinished.
pub fn JarDraft.finish(self) -> Jar? {
  Jar {
    size: try @size.number,
    price: try @price.number,
    in_store: @in_store.number else 0,
    purity: try @purity.number,
    molar_mass: @molar_mass.number,
    dissolves_to: try @dissolves_to.number,
  }
}

// One button both adds and removes the jar, so that it keeps the focus.
pub view JarFields(edit draft: JarDraft, edit has_jar: Bool, unit: Unit) {
  fn toggle() {
    @has_jar = not @has_jar
    @draft = JarDraft {}
  }

  <FormRows legend="Jar of solid" headings={[]} is_empty={true}>
    view buttons() {
      <button type="button" class="small" on.click={toggle()}>
        <Icon name={if @has_jar { icons.x } else { icons.plus }}/>
        if @has_jar { "Remove the jar" } else { "Add a jar" }
      </button>
    }
    if @has_jar {
      <div class="fields">
        <label>
          "Size, g"
          <EntryField
            required
            label="Size of the jar"
            kind={numbers.jar_size}
            entry={edit @draft.size}
          />
        </label>
        <label>
          "Price"
          <EntryField
            required
            label="Price of the jar"
            kind={numbers.price}
            entry={edit @draft.price}
          />
        </label>
        <label>
          "In store, g"
          <EntryField
            placeholder="0"
            label="Solid in store"
            kind={numbers.stored_mass}
            entry={edit @draft.in_store}
          />
        </label>
      </div>
      <div class="fields">
        <label>
          "Purity, %"
          <EntryField required label="Purity" kind={numbers.purity} entry={edit @draft.purity}/>
        </label>
        <label>
          "Molar mass, g/mol"
          <EntryField
            placeholder={if unit == :molar { "" } else { "Optional" }}
            label="Molar mass"
            kind={numbers.molar_mass}
            entry={edit @draft.molar_mass}
          />
        </label>
        <label>
          "Dissolves to, {unit.label}"
          <EntryField
            required
            label="Dissolves to"
            kind={numbers.strength}
            entry={edit @draft.dissolves_to}
          />
        </label>
      </div>
    }
  </FormRows>
}
