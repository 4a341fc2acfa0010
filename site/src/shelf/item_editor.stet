// Adds or changes a kind of glassware or a consumable.
import ../editor { Editor }
import ../number_fields { EntryField }
import ../numbers { Entry }
import ../rules/shelf { Item, ItemKind }
import ../rules/tasks { ItemId }
import ../rules/units { Price }
import ../store

// If the shelf has no item with this id, saving adds one.
pub view ItemEditor(id: ItemId, on.saved, on.close) {
  live item = store.lab.items.get(id)

  var last_seen = @item
  var name: Text = @item?.name else ""
  var kind = @item?.kind else ItemKind.glassware
  var pack = numbers.pack_size.entry(@item?.pack else 1)
  var price: Entry<Price> = if @item is some(item) {
    numbers.price.entry(item.price)
  } else {
    Entry {}
  }

  var in_store = numbers.stored_count.entry(@item?.in_store else 0)
  var problem: Text? = none

  live entered = (@name, @kind, @pack, @price, @in_store)
  var at_first = @entered

  fn save() {
    @problem = editor.problem_with(@name)
    if @problem is not none { return }
    (some(size), some(cost)) = (@pack.number, @price.number) else {
      @problem = "Fill in the pieces in a pack, and its price."
      return
    }

    edited = Item {
      name: editor.tidy(@name),
      kind: @kind,
      pack: size,
      price: cost,
      in_store: @in_store.number else 0,
    }

    store.save_item(id, edited, replacing: @last_seen) catch refusal {
      @problem = editor.explain(refusal, @name)
      @last_seen = @item
      return
    }

    on.saved()
    on.close()
  }

  <Editor
    title={if @item is none { "New equipment" } else { "Edit equipment" }}
    problem={@problem}
    is_changed={@entered != @at_first}
    on.save={save()}
    on.close={on.close()}
  >
    <div class="fields">
      <label>"Name" <input placeholder="Burette, 50 mL" value={edit @name}/></label>
      <label>
        "Kind"
        <select value={edit @kind}>
          <option value={ItemKind.glassware.name}>"Glassware, washed between sittings"</option>
          <option value={ItemKind.consumable.name}>"Consumable, used once"</option>
        </select>
      </label>
    </div>
    <div class="fields">
      <label>
        "Pieces in a pack"
        <EntryField required label="Pieces in a pack" kind={numbers.pack_size} entry={edit @pack}/>
      </label>
      <label>
        "Price of a pack"
        <EntryField required label="Price of a pack" kind={numbers.price} entry={edit @price}/>
      </label>
      <label>
        "Pieces in store"
        <EntryField label="Pieces in store" kind={numbers.stored_count} entry={edit @in_store}/>
      </label>
    </div>
  </Editor>
}
