// The sample's equipment. The prices are made up.
import ../rules/shelf { Item, PackSize, StoredCount }
import ../rules/tasks { ItemId }
import ../rules/units { Name, Price }

pub const all: List<(ItemId, Item)> = [
  ("beaker", glassware("Beaker, 100 mL", pack: 10, price: 21.5, in_store: 20)),
  ("burette", glassware("Burette, 50 mL", price: 28, in_store: 10)),
  ("conical", glassware("Conical flask, 250 mL", pack: 6, price: 19.8, in_store: 12)),
  ("funnel", glassware("Funnel", price: 2.4, in_store: 8)),
  ("cylinder", glassware("Measuring cylinder, 25 mL", price: 5.6, in_store: 8)),
  ("pipette", glassware("Pipette, 10 mL", price: 6.3, in_store: 12)),
  ("tube", glassware("Test tube", pack: 50, price: 9.5, in_store: 40)),
  ("cuvette", consumable("Cuvette", pack: 100, price: 12.9)),
  ("dropper", consumable("Dropping pipette", pack: 100, price: 4.2, in_store: 30)),
  ("filter", consumable("Filter paper", pack: 100, price: 5.4)),
  ("gloves", consumable("Gloves, pair", pack: 50, price: 8.5)),
  ("strip", consumable("pH strip", pack: 80, price: 6.8)),
]

fn glassware(name: Name, pack: PackSize = 1, price: Price = 0, in_store: StoredCount = 0) -> Item {
  Item { name, kind: :glassware, pack, price, in_store }
}

fn consumable(name: Name, pack: PackSize = 1, price: Price = 0, in_store: StoredCount = 0) -> Item {
  Item { name, kind: :consumable, pack, price, in_store }
}
