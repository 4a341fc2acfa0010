// An item while it's in the editor, where its numbers may be missing.
import ../drafts { Unfinished }
import ../numbers { Entry }
import ../rules/lab
import ../rules/shelf { Item, ItemKind, PackSize, StoredCount }
import ../rules/units { Price }

pub data ItemDraft {
  name: Text = "",
  kind: ItemKind = :glassware,
  pack: Entry<PackSize> = numbers.pack_size.entry(1),
  price: Entry<Price> = Entry {},
  in_store: Entry<StoredCount> = numbers.stored_count.entry(0),
}

pub fn ItemDraft.of(item: Item) -> ItemDraft {
  ItemDraft {
    name: item.name,
    kind: item.kind,
    pack: numbers.pack_size.entry(item.pack),
    price: numbers.price.entry(item.price),
    in_store: numbers.stored_count.entry(item.in_store),
  }
}

pub fn ItemDraft.finish(self) -> Item {
  drafts.check_name(@name)
  (some(pack), some(price)) = (@pack.number, @price.number)
    else fail Unfinished { problem: "Fill in the pieces in a pack, and its price." }

  Item { name: drafts.tidy(@name), kind: @kind, pack, price, in_store: @in_store.number else 0 }
}

test "any item comes back from the editor as it was, apart from its spacing" (item: Item) {
  if lab.name_key(item.name).is_empty() { return }
  expect ItemDraft.of(item).finish() == Item { ..item, name: drafts.tidy(item.name) }
}
