import ./routes { Choice, Source }
import ./shelf { Chemical, Item, Stock }
import ./tasks { Pieces }
import ./units { Ml, Strength }

const ten_students = Settings { students: 10, sittings: 2, repeat_percent: 20 }

fn acid(strength: Strength, volume: tasks.PortionSize) -> Portion {
  Portion { chemical: "acid", strength, volume, dispenser: :burette }
}

fn small_lab() -> Lab {
  var lab = Lab()
  stock = Stock { strength: 1, size: 100, price: 7, in_store: 20 }
  lab.save_chemical("acid", Chemical { name: "Acid", stocks: [stock] })
  lab.save_chemical("base", Chemical { name: "Base", stocks: [stock] })
  lab.save_item("burette", Item { name: "Burette", kind: :glassware, price: 30, in_store: 2 })
  lab.save_task("a", Task {
    title: "A",
    portions: [acid(0.1, 50)],
    pieces: [Pieces { item: "burette", count: 1 }],
  })

  lab.save_task("b", Task {
    title: "B",
    portions: [acid(0.1, 25), Portion { ..acid(0.1, 5), chemical: "base" }],
  })

  lab
}

// The acid is 75 mL for 12 attempts and 20 mL for 10 rinses, which is 1100 mL. That goes in a
// 2000 mL flask, with 200 mL of stock. The base is 160 mL, made as 250 mL from 25 mL of stock.
test "tasks are pooled by chemical, and worked back to bottles and a cost" {
  plan = make(small_lab(), ten_students)
  bottles = plan.preparations.flat_map(preparation => preparation.bottles)
  expect bottles.map(bottle => (bottle.drawn, bottle.purchase.packs)) == [(200, 2), (25, 1)]
  expect plan.cost() == 14 + 7 + 90
}

test "a task that isn't picked adds nothing" {
  var lab = small_lab()
  lab.pick_task("a", false)
  lab.pick_task("b", false)
  plan = make(lab, ten_students)
  expect plan.cost() == 0 and plan.preparations.all(preparation => preparation.steps.is_empty())
}

// Returns what's needed of a stock that's sold by the 100 mL, and how many bottles that takes.
fn stock_for(poured: [(Strength, tasks.PortionSize)]) -> (Ml, Int) {
  chemical = Chemical { name: "Acid", stocks: [Stock { strength: 1, size: 100, price: 10 }] }
  portions = poured.map(((strength, volume)) => Portion { chemical: "acid", strength, volume })
  one_sitting = Settings { students: 10, sittings: 1, repeat_percent: 0 }
  bottle = prepare("acid", chemical, portions, one_sitting).bottles[0]
  (bottle.needed(), bottle.purchase.packs)
}

test "a stock has one rinse however many flasks it goes into, and none if it's only poured out" {
  expect stock_for([(1, 2), (0.1, 50), (0.05, 50)]) == (100, 1)
  expect stock_for([(1, 2.01), (0.1, 50), (0.05, 50)]) == (100.1, 2)
  expect stock_for([(1, 10)]) == (100, 1)
}

// There are only a few strengths, so that portions, stocks and choices often meet.
const strengths: List<Strength> = [0.00004, 0.001, 0.003, 0.02, 0.1, 0.15, 1, 2]
type Rung = Int where 0 <= it < 8

// This follows the plan as a technician would, pouring from one vessel into the next, and knows
// nothing of how it was worked out.
test "nothing runs dry when the plan is carried out" (
  wanted: List<(Rung, tasks.PortionSize, settings.Dispenser)>,
  stocked: Set<Rung>,
  chosen: List<(Rung, Rung)>,
  settings: Settings,
) {
  portions = wanted.map(((rung, volume, dispenser)) => Portion {
    ..acid(strengths[rung], volume),
    dispenser,
  })

  var stocks = List<Stock>()
  for rung in stocked {
    stocks.push(Stock { strength: strengths[rung], size: 250, price: 1, in_store: 30 })
  }

  choices = chosen.map(((to, from)) => Choice {
    strength: strengths[to],
    source: :solution(strengths[from]),
  })

  preparation = prepare("acid", Chemical { name: "Acid", stocks, choices }, portions, settings)

  var vessels = Map<Source, Ml>()
  for bottle in preparation.bottles {
    vessels[:stock(bottle.stock.strength)] = 30 + Ml(250) * bottle.purchase.packs
  }

  for step in reverse preparation.steps {
    source = step.source else continue
    vessels[source] -= step.taken
    vessels[:solution(step.strength)] = step.made
  }

  for portion in portions {
    if stocks.all(stock => stock.strength < portion.strength) { continue }
    vessels[:solution(portion.strength)] -= portion.volume
      * (settings.attempts() + settings.repeats())
    vessels[:solution(portion.strength)] -= settings.rinse_for(portion.dispenser)
      * settings.attempts()
  }

  expect vessels.all((_, left) => left >= 0)
}
