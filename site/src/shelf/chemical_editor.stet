// Adds or changes a chemical, and the stock bottles and the jar that it's sold in.
import ../editor { Editor }
import ../form_rows { AddButton, FormRow, FormRows }
import ../number_fields { EntryField }
import ../numbers { Entry }
import ../rules/shelf { BottleSize, Chemical, Stock, Stocks, StoredVolume, Tint, Unit }
import ../rules/tasks { ChemicalId }
import ../rules/units { Price, Strength }
import ../store
import ./jar_fields { JarDraft, JarFields }

// A bottle's row of the form, which may be only partly filled in.
data BottleRow {
  key number: Int,
  strength: Entry<Strength> = Entry {},
  size: Entry<BottleSize> = Entry {},
  price: Entry<Price> = Entry {},
  in_store: Entry<StoredVolume> = Entry {},
}

fn BottleRow.stock(self) -> Stock? {
  Stock {
    strength: try @strength.number,
    size: try @size.number,
    price: try @price.number,
    in_store: @in_store.number else 0,
  }
}

// Returns none if a row is unfinished, so that no bottle is ever dropped unseen.
fn finish(rows: [BottleRow]) -> List<Stock>? {
  claim (result is none) == any row in rows { row.stock() is none }
  claim if result is some(stocks) {
    stocks.size == rows.size and every at, row in rows { row.stock() == stocks[at] }
  }

  var stocks = List<Stock>()
  for row in rows { stocks.push(try row.stock()) }
  stocks
}

fn rows_of(chemical: Chemical?) -> List<BottleRow> {
  stocks = chemical?.stocks else return [BottleRow { number: 0 }]
  List.filled_by(stocks.size, number => {
    Stock { strength, size, price, in_store } = stocks[number]
    BottleRow {
      number,
      strength: numbers.strength.entry(strength),
      size: numbers.bottle_size.entry(size),
      price: numbers.price.entry(price),
      in_store: numbers.stored_volume.entry(in_store),
    }
  })
}

// If the shelf has no chemical with this id, saving adds one.
pub view ChemicalEditor(id: ChemicalId, on.saved, on.close) {
  live chemical = store.lab.chemicals.get(id)

  var last_seen = @chemical
  var name: Text = @chemical?.name else ""
  var formula: Text = @chemical?.formula else ""
  var unit = @chemical?.unit else Unit.molar
  var tint = @chemical?.tint else Tint.clear
  var rows = rows_of(@chemical)
  var has_jar = @chemical?.jar is not none
  var jar_draft = @chemical?.jar.map(JarDraft.of) else JarDraft {}
  var problem: Text? = none

  live entered = (@name, @formula, @unit, @tint, @rows, @has_jar, @jar_draft)
  var at_first = @entered

  fn save() {
    @problem = editor.problem_with(@name)
    if @problem is not none { return }
    bottles = finish(@rows) else {
      @problem = "Fill in each bottle, or remove it."
      return
    }

    stocks = Stocks.of(bottles) else {
      @problem = "Two bottles have the same strength. Keep the one that you'd order."
      return
    }

    jar = if @has_jar { @jar_draft.finish() } else { none }
    if @has_jar and jar is none {
      @problem = "Fill in the jar, or remove it."
      return
    }

    if shelf.lacks_molar_mass(jar, @unit) {
      @problem = "Give the jar a molar mass. A strength in mol/L can't be weighed out without one."
      return
    }

    choices = @chemical?.choices else []
    edited = Chemical {
      name: editor.tidy(@name),
      formula: editor.tidy(@formula),
      unit: @unit,
      tint: @tint,
      stocks,
      jar,
      choices,
      flask_picks: @chemical?.flask_picks else Map(),
    }

    store.save_chemical(id, edited, replacing: @last_seen) catch refusal {
      @problem = editor.explain(refusal, @name)
      @last_seen = @chemical
      return
    }

    on.saved()
    on.close()
  }

  <Editor
    title={if @chemical is none { "New chemical" } else { "Edit chemical" }}
    problem={@problem}
    is_changed={@entered != @at_first}
    on.save={save()}
    on.close={on.close()}
  >
    <div class="fields">
      <label>"Name" <input value={edit @name}/></label>
      <label>"Formula" <input placeholder="Optional" value={edit @formula}/></label>
      <label>
        "Strengths are in"
        <select value={edit @unit}>
          for option in Unit.all { <option value={option.name}>{option.label}</option> }
        </select>
      </label>
      <label>
        "Color"
        <select value={edit @tint}>
          for option in Tint.all { <option value={option.name}>{option.name}</option> }
        </select>
      </label>
    </div>
    if @chemical is some(saved) and saved.unit != @unit {
      <p class="alert warning">"The numbers aren't converted, here or in the tasks that use it."</p>
    }
    <Bottles rows={edit @rows} unit={@unit}/>
    <JarFields draft={edit @jar_draft} has_jar={edit @has_jar} unit={@unit}/>
  </Editor>
}

view Bottles(edit rows: List<BottleRow>, unit: Unit) {
  <FormRows
    class="bottles"
    legend="Stock bottles"
    headings={["Strength, {unit.label}", "Bottle, mL", "Price", "In store, mL"]}
    is_empty={@rows.is_empty()}
  >
    view buttons() {
      <AddButton
        label="Add a bottle"
        on.add={@rows.push(BottleRow { number: (@rows.last()?.number else 0) + 1 })}
      />
    }
    for at, row in @rows {
      label = "bottle {at + 1}"
      <FormRow label={label} on.remove={@rows.retain(other => other.number != row.number)}>
        <EntryField
          required
          label="Strength of {label}"
          kind={numbers.strength}
          entry={edit @rows[at].strength}
        />
        <EntryField
          required
          label="Size of {label}"
          kind={numbers.bottle_size}
          entry={edit @rows[at].size}
        />
        <EntryField
          required
          label="Price of {label}"
          kind={numbers.price}
          entry={edit @rows[at].price}
        />
        <EntryField
          placeholder="0"
          label="Amount in store of {label}"
          kind={numbers.stored_volume}
          entry={edit @rows[at].in_store}
        />
      </FormRow>
    }
  </FormRows>
}
