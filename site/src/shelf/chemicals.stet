// The shelf's chemicals, with a row for each stock bottle and each jar.
import fields
import icons { Icon }
import extra/data_table
import ../editor { EditButtons }
import ../ids
import ../notices
import ../number_fields { NumberField }
import ../numbers
import ../rules/shelf { Chemical, Jar, Stock }
import ../rules/tasks { ChemicalId }
import ../store
import ../words
import ./chemical_editor { ChemicalEditor }

// A chemical with no stock and no jar gets a row too, so that it can still be edited.
data Row { chemical: Text, name: Text, stock: Stock? = none, jar: Jar? = none }

Row is fields.Fields

fn rows_of(id: ChemicalId, chemical: Chemical) -> List<Row> {
  row = Row { chemical: Text(id), name: chemical.name }
  var rows = chemical.stocks.map(stock => Row { ..row, stock })
  if chemical.jar is not none or rows.is_empty() { rows.push(Row { ..row, jar: chemical.jar }) }
  rows
}

fn Row.id(self) -> Text { "{@chemical} {@stock?.strength.units else 0}" }

pub view Chemicals() {
  var editing: ChemicalId? = none

  live rows = store.lab.chemicals.keys().flat_map(id => rows_of(id, store.lab.chemicals[id]))
  live columns = [
    data_table.column("name", "Chemical", cell_class: "wrap"),
    data_table.column("strength", "Strength", numeric: true, has_data: false),
    data_table.column("size", "Size", numeric: true, has_data: false),
    data_table.column("price", "Price", numeric: true, has_data: false),
    data_table.column("in_store", "In store", numeric: true, has_data: false),
    data_table.actions_column("Actions", width: 96),
  ]
  live table =
    data_table.table(@rows, row => row.id(), @columns, default_sort: "name", is_paged: false)

  <section class="paper shelf chemicals">
    <header>
      <h2>"Stock solutions and solids"</h2>
      <button on.click={@editing = ids.new_chemical()}>
        <Icon name={icons.plus}/>"New chemical"
      </button>
    </header>
    <data_table.Table table={@table} label="Chemicals" empty="There are no chemicals yet.">
      view cell(row, field) {
        <Cell row={row} field={field} on.edit={@editing = ChemicalId(row.chemical)}/>
      }
    </data_table.Table>
  </section>
  if @editing is some(id) { <ChemicalEditor id={id} on.close={@editing = none}/> }
}

view Cell(row: Row, field: Str, on.edit) {
  id = ChemicalId(row.chemical)
  chemical = store.lab.chemicals.get(id) else return

  match field {
    "name" => <span><span class="drop" data-tint={chemical.tint.name}></span>{chemical.name}</span>
    "actions" => <EditButtons
      name={chemical.name}
      on.edit={on.edit()}
      on.delete={delete(id, chemical.name)}
    />
    else => if row.stock is some(stock) {
      <StockCell id={id} chemical={chemical} stock={stock} field={field}/>
    } else if row.jar is some(jar) {
      <JarCell id={id} chemical={chemical} jar={jar} field={field}/>
    } else if field == "strength" {
      <span class="muted">"no stock"</span>
    }
  }
}

view StockCell(id: ChemicalId, chemical: Chemical, stock: Stock, field: Str) {
  fn save(changed: Stock) { save_in_place(id, chemical.with_stock(changed), chemical) }

  name = words.solution(stock.strength, chemical)

  match field {
    "strength" => "{words.strength(stock.strength, chemical)}"
    "size" => "{words.volume(stock.size)}"
    "price" => <NumberField
      label="Price of {name}"
      kind={numbers.price}
      number={stock.price}
      on.enter={save(Stock { ..stock, price: value })}
    />
    else => <InStore unit="mL">
      <NumberField
        label="{name} in store"
        kind={numbers.stored_volume}
        number={stock.in_store}
        on.enter={save(Stock { ..stock, in_store: value })}
      />
    </InStore>
  }
}

view JarCell(id: ChemicalId, chemical: Chemical, jar: Jar, field: Str) {
  fn save(changed: Jar) {
    save_in_place(id, Chemical { ..chemical, jar: changed }, chemical)
  }

  name = words.solid(chemical)

  match field {
    "strength" => "{words.number(jar.purity)}% solid"
    "size" => "{words.mass(jar.size)}"
    "price" => <NumberField
      label="Price of {name}"
      kind={numbers.price}
      number={jar.price}
      on.enter={save(Jar { ..jar, price: value })}
    />
    else => <InStore unit="g">
      <NumberField
        label="{name} in store"
        kind={numbers.stored_mass}
        number={jar.in_store}
        on.enter={save(Jar { ..jar, in_store: value })}
      />
    </InStore>
  }
}

view InStore(unit: Str, children: view()) {
  <span class="in-store">children() <span class="muted">{unit}</span></span>
}

fn save_in_place(id: ChemicalId, changed: Chemical, take seen: Chemical) {
  store.save_chemical(id, changed, replacing: seen) catch _ {
    notices.changed_meanwhile(changed.name)
  }
}

fn delete(id: ChemicalId, name: Text) {
  store.change(it => it.lab.remove_chemical(id)) catch _ {
    return notices.still_used(name, store.lab.tasks.values().filter(task => task.uses_chemical(id)))
  }

  notices.deleted(name)
}
