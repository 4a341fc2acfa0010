// The plan as the lines of an order.
import csv
import fields
import ../rules/equipment { Supply }
import ../rules/plan { Plan }
import ../rules/preparation { Bottle, Preparation }
import ../rules/shelf { ItemKind }
import ../rules/units { Money }
import ../words

pub table Section | title: Str {
  stocks          | "Stock solutions"
  glassware       | "Glassware"
  consumables     | "Consumables"
}

// `price` is for one pack or bottle, and `cost` is for all those that are ordered.
pub data Line {
  id: Text,
  name: Text,
  needed: Text,
  in_store: Text,
  pack: Text,
  packs: Int,
  price: Money,
  cost: Money,
}

pub Line is fields.Fields

// Lists all that the exam needs, including what the store already has, so that it can be checked.
pub fn of(plan: Plan, section: Section) -> List<Line> {
  match section {
    :stocks => plan.preparations.flat_map(preparation => {
      preparation.opened().map(bottle => bottle_line(preparation, bottle))
    })
    :glassware => item_lines(plan, :glassware)
    :consumables => item_lines(plan, :consumable)
  }
}

fn bottle_line(preparation: Preparation, bottle: Bottle) -> Line {
  stock = bottle.stock
  Line {
    id: "{preparation.id} {stock.strength}",
    name: words.solution(stock.strength, preparation.chemical),
    needed: words.volume(bottle.drawn),
    in_store: words.volume(stock.in_store),
    pack: "{words.volume(stock.size)} bottle",
    packs: bottle.purchase.packs,
    price: stock.price,
    cost: bottle.purchase.cost,
  }
}

fn item_lines(plan: Plan, kind: ItemKind) -> List<Line> {
  plan.needed_supplies().filter(supply => supply.item.kind == kind).map(item_line)
}

fn item_line(supply: Supply) -> Line {
  item = supply.item
  Line {
    id: Text(supply.id),
    name: item.name,
    needed: "{supply.needed}",
    in_store: "{item.in_store}",
    pack: words.pack(item.pack),
    packs: supply.purchase.packs,
    price: item.price,
    cost: supply.purchase.cost,
  }
}

// The file is for the supplier, so it has only what's to be bought.
pub fn to_csv(plan: Plan, currency: Str) -> Text {
  var writer = csv.Writer.for_people(',')
  writer.write_row(["Item", "Sold as", "Quantity", "Price ({currency})", "Cost ({currency})"])
  for section in Section.all {
    for line in of(plan, section) {
      if line.packs == 0 { continue }
      writer.write_row([line.name, line.pack, "{line.packs}", "{line.price}", "{line.cost}"])
    }
  }

  writer.write_row(["Total", "", "", "", "{plan.cost()}"])

  // Without this mark, Excel doesn't read the file as UTF-8.
  "\u{feff}{writer.take_text()}"
}
