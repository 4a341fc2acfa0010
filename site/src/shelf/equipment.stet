// The shelf's glassware and consumables.
import fields
import icons { Icon }
import extra/data_table
import ../editor { EditButtons }
import ../ids
import ../number_fields { NumberField }
import ../numbers
import ../rules/shelf { Item }
import ../rules/tasks { ItemId }
import ../store
import ../words
import ./item_editor { ItemEditor }
import ../notices

data Row { id: Text, item: Item }

Row is fields.Fields

pub view Equipment() {
  var editing: ItemId? = none

  live rows = store.lab.items.keys().map(id => Row { id: Text(id), item: store.lab.items[id] })
  live columns = [
    data_table.column("item.name", "Item", cell_class: "wrap"),
    data_table.column("item.kind", "Kind"),
    data_table.column("item.pack", "Sold as"),
    data_table.column("item.price", "Price", sortable: false),
    data_table.column("item.in_store", "In store", sortable: false),
    data_table.actions_column("Actions", width: 96),
  ]
  live table =
    data_table.table(@rows, row => row.id, @columns, default_sort: "item.name", is_paged: false)

  <section class="paper shelf equipment">
    <header>
      <h2>"Glassware and consumables"</h2>
      <button on.click={@editing = ids.new_item()}>
        <Icon name={icons.plus}/>"New equipment"
      </button>
    </header>
    <data_table.Table table={@table} label="Equipment" empty="There's no equipment yet.">
      view cell(row, field) {
        <Cell
          id={ItemId(row.id)}
          item={row.item}
          field={field}
          on.edit={@editing = ItemId(row.id)}
        />
      }
    </data_table.Table>
  </section>
  if @editing is some(id) { <ItemEditor id={id} on.close={@editing = none}/> }
}

view Cell(id: ItemId, item: Item, field: Str, on.edit) {
  fn save(changed: Item) {
    store.save_item(id, changed, replacing: item) catch _ { notices.changed_meanwhile(item.name) }
  }

  match field {
    "item.name" => "{item.name}"
    "item.kind" => "{item.kind.label}"
    "item.pack" => "{words.pack(item.pack)}"
    "item.price" => <NumberField
      label="Price of {item.name}"
      kind={numbers.price}
      number={item.price}
      on.enter={save(Item { ..item, price: value })}
    />
    "item.in_store" => <NumberField
      label="{item.name} in store"
      kind={numbers.stored_count}
      number={item.in_store}
      on.enter={save(Item { ..item, in_store: value })}
    />
    else => <EditButtons name={item.name} on.edit={on.edit()} on.delete={delete(id, item.name)}/>
  }
}

fn delete(id: ItemId, name: Text) {
  store.change(it => it.lab.remove_item(id)) catch _ {
    return notices.still_used(name, store.lab.tasks.values().filter(task => task.uses_item(id)))
  }

  notices.deleted(name)
}
