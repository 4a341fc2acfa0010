// The plan as the lines of an order.
import csv
import fields
import ../rules/equipment { Supply }
import ../rules/plan { Plan }
import ../rules/preparation { Bottle, Preparation, spent_on_jars }
import ../rules/shelf { ItemKind }
import ../rules/units { Money }
import ../words

pub table Section | title: Str {
  stocks          | "Stock solutions"
  solids          | "Solids"
  glassware       | "Glassware"
  consumables     | "Consumables"
}

// `price` is for one pack, bottle or jar, and `cost` is for all those that are ordered.
pub type Line {
  pub readonly id: Text,
  pub readonly name: Text,
  pub readonly needed: Text,
  pub readonly in_store: Text,
  pub readonly pack: Text,
  pub readonly packs: Int,
  pub readonly price: Money,
  pub readonly cost: Money,
}
  claim @packs >= 0 and @cost == @price * @packs

pub Line is fields.Fields

// Lists all that the exam needs, including what the store already has, so that it can be checked.
pub fn of(plan: Plan, section: Section) -> List<Line> {
  claim if section == :stocks { result == bottle_lines(plan) }
  claim if section == :solids { result == jar_lines(plan) }
  claim if section == :glassware { result == item_lines(plan, :glassware) }
  claim if section == :consumables { result == item_lines(plan, :consumable) }
  claim result.sum(line => line.cost) == spent_on(plan, section)

  match section {
    :stocks => bottle_lines(plan)
    :solids => jar_lines(plan)
    :glassware => item_lines(plan, :glassware)
    :consumables => item_lines(plan, :consumable)
  }
}

spec fn spent_on(plan: Plan, section: Section) -> Money {
  match section {
    :stocks =>
      plan.preparations.sum(preparation => preparation.bottles.sum(bottle => bottle.purchase.cost))
    :solids => plan.preparations.sum(spent_on_jars)
    :glassware => spent_on_items(plan, :glassware)
    :consumables => spent_on_items(plan, :consumable)
  }
}

spec fn spent_on_items(plan: Plan, kind: ItemKind) -> Money {
  plan.supplies.sum(supply => if supply.item.kind == kind { supply.purchase.cost } else { 0 })
}

pub fn subtotal(lines: [Line]) -> Money {
  claim result == lines.sum(line => line.price * line.packs)

  lines.sum(line => line.cost)
}

// The total charges for all that's on the order, and for nothing else.
pub proof fn adds_up(plan: Plan) {
  claim subtotal(of(plan, :stocks))
      + subtotal(of(plan, :solids))
      + subtotal(of(plan, :glassware))
      + subtotal(of(plan, :consumables))
    == plan.cost()

  sections_add_up(plan)
  prove subtotal(of(plan, :stocks)) == spent_on(plan, :stocks)
  prove subtotal(of(plan, :solids)) == spent_on(plan, :solids)
  prove subtotal(of(plan, :glassware)) == spent_on(plan, :glassware)
  prove subtotal(of(plan, :consumables)) == spent_on(plan, :consumables)
}

proof fn sections_add_up(plan: Plan) {
  claim spent_on(plan, :stocks)
      + spent_on(plan, :solids)
      + spent_on(plan, :glassware)
      + spent_on(plan, :consumables)
    == plan.cost()

  prove every preparation in plan.preparations {
    preparation.bottles.sum(bottle => bottle.purchase.cost)
      == preparation.bottles.sum(bottle => bottle.stock.price * bottle.purchase.packs)
  }
}

// There's one line for each bottle that's drawn from.
fn bottle_lines(plan: Plan) -> List<Line> {
  claim result == plan.preparations.flat_map(preparation => {
    preparation.bottles
      .filter(bottle => bottle.drawn > 0)
      .map(bottle => bottle_line(preparation, bottle))
  })

  claim result.sum(line => line.cost) == spent_on(plan, :stocks)

  var all = List<Line>()
  for preparation in plan.preparations {
    opened = preparation.opened()

    // Saying this here makes the proof much quicker.
    prove opened == preparation.bottles.filter(bottle => bottle.drawn > 0)

    all.append(opened.map(bottle => bottle_line(preparation, bottle)))
  }

  all
}

fn bottle_line(preparation: Preparation, bottle: Bottle) -> Line {
  claim result.name == words.solution(bottle.stock.strength, preparation.chemical)
  claim result.needed == words.volume(bottle.needed())
  claim result.packs == bottle.purchase.packs
    and result.price == bottle.stock.price
    and result.cost == bottle.purchase.cost

  stock = bottle.stock
  Line {
    id: "{preparation.id} {stock.strength}",
    name: words.solution(stock.strength, preparation.chemical),
    needed: words.volume(bottle.needed()),
    in_store: words.volume(stock.in_store),
    pack: "{words.volume(stock.size)} bottle",
    packs: bottle.purchase.packs,
    price: stock.price,
    cost: bottle.purchase.cost,
  }
}

// There's one line for each jar that's weighed from.
fn jar_lines(plan: Plan) -> List<Line> {
  claim result == plan.preparations.filter_map(jar_line)
  claim result.sum(line => line.cost) == spent_on(plan, :solids)

  var all = List<Line>()
  for preparation in plan.preparations {
    if jar_line(preparation) is some(line) { all.push(line) }
  }

  all
}

fn jar_line(preparation: Preparation) -> Line? {
  claim (result is none) == (preparation.jar_use is none)
  claim if result is some(line) and preparation.jar_use is some(used) {
    line.name == words.exact_solid(used.jar, preparation.chemical)
      and line.needed == words.mass(used.needed)
      and line.packs == used.purchase.packs
      and line.price == used.jar.price
      and line.cost == used.purchase.cost
  }

  used = try preparation.jar_use
  Line {
    id: Text(preparation.id),
    name: words.exact_solid(used.jar, preparation.chemical),
    needed: words.mass(used.needed),
    in_store: words.mass(used.jar.in_store),
    pack: "{words.mass(used.jar.size)} jar",
    packs: used.purchase.packs,
    price: used.jar.price,
    cost: used.purchase.cost,
  }
}

// There's one line for each item that's on a bench.
fn item_lines(plan: Plan, kind: ItemKind) -> List<Line> {
  claim result
    == plan.supplies
      .filter(supply => supply.per_student > 0)
      .filter(supply => supply.item.kind == kind)
      .map(item_line)
  claim result.sum(line => line.cost) == spent_on_items(plan, kind)

  needed = plan.needed_supplies()
  of_kind = needed.filter(supply => supply.item.kind == kind)
  prove every supply in plan.supplies { supply.per_student > 0 or supply.purchase.cost == 0 }
  prove needed.sum(supply => if supply.item.kind == kind { supply.purchase.cost } else { 0 })
    == spent_on_items(plan, kind)
  prove of_kind.sum(supply => supply.purchase.cost) == spent_on_items(plan, kind)
  of_kind.map(item_line)
}

fn item_line(supply: Supply) -> Line {
  claim result.name == supply.item.name
  claim result.packs == supply.purchase.packs
    and result.price == supply.item.price
    and result.cost == supply.purchase.cost

  item = supply.item
  Line {
    id: Text(supply.id),
    name: item.name,
    needed: "{supply.needed}",
    in_store: "{item.in_store}",
    pack: words.pack(item.pack),
    packs: supply.purchase.packs,
    price: item.price,
    cost: supply.purchase.cost,
  }
}

// The file is for the supplier, so it has only what's to be bought.
fn to_buy(plan: Plan) -> List<Line> {
  claim result
    == (
      of(plan, :stocks) + of(plan, :solids) + of(plan, :glassware) + of(plan, :consumables)
    ).filter(line => line.packs > 0)
  claim result.sum(line => line.cost) == plan.cost()

  all = Section.all.flat_map(section => of(plan, section))
  proof sections_add_up(plan)
  prove all == of(plan, :stocks) + of(plan, :solids) + of(plan, :glassware) + of(plan, :consumables)
  prove all.sum(line => line.cost) == plan.cost()
  prove every line in all { line.packs > 0 or line.cost == 0 }
  all.filter(line => line.packs > 0)
}

// An order that lacks a solution has no file, since the file wouldn't say so.
pub fn to_csv(plan: Plan, currency: Str) -> Text? {
  claim (result is not none) == plan.is_complete()

  if not plan.is_complete() { return none }
  var writer = csv.Writer.for_people(',')
  writer.write_row(["Item", "Sold as", "Quantity", "Price ({currency})", "Cost ({currency})"])
  for line in to_buy(plan) {
    writer.write_row([line.name, line.pack, "{line.packs}", "{line.price}", "{line.cost}"])
  }

  writer.write_row(["Total", "", "", "", "{plan.cost()}"])

  // Without this mark, Excel doesn't read the file as UTF-8.
  "\u{feff}{writer.take_text()}"
}
