// Exams whose total is near the most that can be worked out, or past it.
import json
import test_tabs { css }
import ./helpers { enter, open_with, show, total }
import ./rules/exam { Exam }
import ./rules/lab { Lab }
import ./rules/settings { Settings }
import ./rules/shelf { Chemical, Item, Jar, Stock }
import ./rules/tasks { ChemicalId, Pieces, Portion, Task }

with test_tabs

const too_large: Str = "The figures are too large to work out."

// That's 10,000 attempts and 30,000 repeats.
const crowd = Settings {
  students: 500,
  sittings: 20,
  attendance: :everyone,
  repeat_percent: 300,
  burette_rinse: 100,
}

// A portion takes 41,000,000 bottles, and a row of vials 4,000,000 packs, at $10,000,000 each. The
// portions are dealt out between the chemicals and their stocks.
fn costly_exam(portions: Int, chemicals: Int = 1, stocks: Int = 1, vials: Int = 0) -> Text {
  var lab = Lab()
  ids = [ChemicalId("acid"), ChemicalId("base")]
  weak = Stock { strength: 1, size: 1, price: 10_000_000 }
  bottles: List<Stock> = [weak, Stock { ..weak, strength: 2 }]
  lab.save_chemical(ids[0], Chemical { name: "Acid", stocks: bottles })
  lab.save_chemical(ids[1], Chemical { name: "Base", stocks: bottles })
  lab.save_item("vial", Item { name: "Vial", kind: :consumable, price: 10_000_000 })
  lab.save_task("task", Task {
    title: "Titration",
    portions: List.filled_by(portions, at => Portion {
      chemical: ids[at % chemicals],
      strength: bottles[at % stocks].strength,
      volume: 1000,
      dispenser: :burette,
    }),
    pieces: List.filled(vials, Pieces { item: "vial", count: 100 }),
  })

  json.encode(Exam { title: "", currency: "USD", settings: crowd, lab })
}

test "a total that's too large is reported in place of the plan, until it fits" {
  set_time_limit(3m)
  expect total(open_with(costly_exam(200))) == "$82,000,000,000,000,000.00"

  tab = open_with(costly_exam(240))
  expect tab.is_visible(too_large) and total(tab) == ""
  tab.reload()
  expect tab.is_visible(too_large)

  enter(tab, "Students", "1")
  expect not tab.is_visible(too_large) and total(tab) == "$196,800,000,000,000.00"
  tab.click("Undo")
  expect tab.is_visible(too_large)
}

// The most is 2^63 - 1 cents, or about $92,233 trillion. 224 portions come to $91,840 trillion, and
// each row of vials to $40 trillion.
test "whichever sum is the first that's too large, no tab has a plan, and until then all do" {
  set_time_limit(5m)
  (chemicals, stocks) = each((1, 1), (1, 2), (2, 1))
  (portions, vials, fits) = each((224, 9, true), (224, 10, false), (225, 0, false))
  tab = open_with(costly_exam(portions, chemicals: chemicals, stocks: stocks, vials: vials))
  expect total(tab) == if fits { "$92,200,000,000,000,000.00" } else { "" }

  for shown in ["Dilutions", "Order", "Preparation"] {
    show(tab, shown)
    expect tab.is_visible(too_large) == not fits
    expect (tab.count(css(".family, .printout, [role=tabpanel] button")) > 0) == fits
  }
}

// A portion is 41,000 L, at 1,000,000,000 g to the liter, so 225 of them pass 2^63 mg. The jars are
// free, so it's only the mass that's too large.
test "a mass that's too large is reported in place of the plan, and one that fits is exact" {
  set_time_limit(3m)
  (count, fits) = each((224, true), (225, false))
  jar = Jar { size: 0.1, price: 0, purity: 1, molar_mass: 10_000, dissolves_to: 1000 }
  portion = Portion { chemical: "salt", strength: 1000, volume: 1000, dispenser: :burette }
  var lab = Lab()
  lab.save_chemical("salt", Chemical { name: "Salt", jar })
  lab.save_task("task", Task { title: "Brine", portions: List.filled(count, portion) })
  tab = open_with(json.encode(Exam { title: "", currency: "USD", settings: crowd, lab }))

  for shown in ["Dilutions", "Preparation", "Order"] {
    show(tab, shown)
    expect tab.is_visible(too_large) == not fits
  }

  expect tab.is_visible("9184000000000000 g") == fits
}
