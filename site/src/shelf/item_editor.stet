// Adds or changes a kind of glassware or a consumable.
import ../editor { Editor }
import ../number_fields { EntryField }
import ../numbers
import ../rules/shelf { ItemKind }
import ../rules/tasks { ItemId }
import ../store
import ./item_draft { ItemDraft }

// If the shelf has no item with this id, saving adds one.
pub view ItemEditor(id: ItemId, on.saved, on.close) {
  live saved = store.lab.items.get(id)

  var draft = @saved.map(ItemDraft.of) else ItemDraft {}

  <Editor
    noun="equipment"
    name={@draft.name}
    draft={@draft}
    saved={() => @saved}
    save={seen => store.save_item(id, @draft.finish(), replacing: seen)}
    on.saved={on.saved()}
    on.close={on.close()}
  >
    <div class="fields">
      <label>"Name" <input placeholder="Burette, 50 mL" value={edit @draft.name}/></label>
      <label>
        "Kind"
        <select value={edit @draft.kind}>
          <option value={ItemKind.glassware.name}>"Glassware, washed between sittings"</option>
          <option value={ItemKind.consumable.name}>"Consumable, used once"</option>
        </select>
      </label>
    </div>
    <div class="fields">
      <label>
        "Pieces in a pack"
        <EntryField
          required
          label="Pieces in a pack"
          kind={numbers.pack_size}
          entry={edit @draft.pack}
        />
      </label>
      <label>
        "Price of a pack"
        <EntryField
          required
          label="Price of a pack"
          kind={numbers.price}
          entry={edit @draft.price}
        />
      </label>
      <label>
        "Pieces in store"
        <EntryField
          label="Pieces in store"
          kind={numbers.stored_count}
          entry={edit @draft.in_store}
        />
      </label>
    </div>
  </Editor>
}
