// The recipes and reports for solutions that come from a jar.
import test_tabs { css }
import ../helpers { all_recipes, enter, open_carbonate, open_pouring, open_thiosulfate, total }
import ../rules/shelf { Chemical, Jar, Stock, Unit }
import ../rules/units { Strength }

with test_tabs

fn dye(dissolves_to: Strength, unit: Unit = :grams_per_liter) -> Chemical {
  Chemical { name: "Dye", unit, jar: Jar { size: 10, price: 3, dissolves_to } }
}

fn weigh(grams: Str, flask: Int) -> Text {
  "Weigh {grams} g of the solid into a {flask} mL flask, dissolve it, and add water to the mark."
}

fn measure(ml: Str, source: Str, flask: Int) -> Text {
  "Measure {ml} mL of the {source} into a {flask} mL flask, and add water to the mark."
}

fn only_for(ml: Str) -> Text {
  "This is only for the dilutions below, which take {ml} mL. That includes a pipette rinse of 5 mL."
}

test "each flask is weighed for separately, and counts as water in full" {
  tab = open_thiosulfate()
  expect all_recipes(tab)
    == [weigh("49.885", 2000), weigh("6.236", 250), "Combine the flasks, and mix well."]
  expect tab.texts(css(".gather dt")) == ["Solids", "Flasks to fill", "Deionized water"]
  expect tab.texts(css(".gather dd")) == [
    "Thiosulfate, solid (99.5% pure, 248.18 g/mol) 56.121 g",
    "1 × 250 mL, 1 × 2000 mL",
    "2.3 L, and more for washing",
  ]
}

test "what's gathered is the sum of the rounded masses, for every flask of a size" {
  tab = open_thiosulfate()
  for size in [100, 250, 500, 1000, 2000] { tab.click("{size} mL flask") }
  expect all_recipes(tab)[0]
    == "Weigh 1.247 g of the solid into each of 44 flasks of 50 mL, dissolve it, and add water to the mark."
  expect tab.texts(css(".gather li")) == ["Thiosulfate, solid (99.5% pure, 248.18 g/mol) 54.868 g"]
}

test "a larger flask is used if the mass, before rounding, would be under the smallest weighing" {
  tab = open_pouring(dye(10), [0.4])
  expect all_recipes(tab) == [weigh("0.1", 250)]
  enter(tab, "Smallest weighing", "0.01")
  expect all_recipes(tab) == [weigh("0.04", 100)]

  expect all_recipes(open_pouring(dye(10), [0.399])) == [weigh("0.2", 500)]
  expect all_recipes(open_pouring(dye(10, unit: :percent), [0.4])) == [weigh("0.4", 100)]
}

test "a solution that's too weak to weigh is diluted from an intermediate that isn't" {
  tab = open_pouring(dye(10), [0.002])
  expect all_recipes(tab) == [
    weigh("0.1", 500), only_for("10"),
    measure("5", "0.2 g/L solution", 50), only_for("15"),
    measure("10", "0.02 g/L solution", 100),
  ]

  enter(tab, "Steepest dilution", "100")
  expect all_recipes(tab)
    == [weigh("0.1", 500), only_for("6"), measure("1", "0.2 g/L solution", 100)]
}

test "an intermediate stops at what the jar dissolves to, and anything stronger is reported" {
  tab = open_pouring(dye(0.15), [0.002, 0.5])
  expect tab.texts(css(".shortfalls li")) == [
    "Dye, 0.5 g/L: it's stronger than the jar dissolves to (0.15 g/L), and there's no stock on the shelf.",
  ]
  expect all_recipes(tab) == [
    weigh("0.15", 1000), only_for("11.67"),
    measure("6.67", "0.15 g/L solution", 50), only_for("15"),
    measure("10", "0.02 g/L solution", 100),
  ]
}

test "a jar whose strongest solution can't be weighed is ignored, and the report says why" {
  tab = open_pouring(dye(0.04), [0.002, 0.5])
  expect all_recipes(tab).is_empty() and total(tab) == "$0.00"
  expect tab.texts(css(".shortfalls li")) == [
    "Dye, 0.002 g/L: there'd be too little to weigh, even for 0.04 g/L in the largest flask, and there's no stock on the shelf.",
    "Dye, 0.5 g/L: it's stronger than the jar dissolves to (0.04 g/L), and there's no stock on the shelf.",
  ]
}

test "a report gives the bottle's reason as well as the jar's" {
  stock = Stock { strength: 0.3, size: 100, price: 1 }
  tab = open_pouring(Chemical { ..dye(0.15), stocks: [stock] }, [0.5])
  expect tab.texts(css(".shortfalls li")) == [
    "Dye, 0.5 g/L: it's stronger than the jar dissolves to (0.15 g/L), and the strongest stock on the shelf is only 0.3 g/L.",
  ]
}

test "a bottle in reach comes before the jar, and the jar before another solution" {
  tab = open_carbonate()
  expect all_recipes(tab)
    == [weigh("5.3", 100), measure("10", "0.1 mol/L stock", 100), weigh("0.106", 1000)]
  expect tab.texts(css(".gather li"))
    == ["Carbonate, 0.1 mol/L 15 mL", "Carbonate, solid (100% pure, 105.99 g/mol) 5.406 g"]
}

test "with no jar too, no intermediate is made for a solution that has another in reach" {
  acid = Chemical { name: "Acid", stocks: [Stock { strength: 1, size: 100, price: 1 }] }
  tab = open_pouring(acid, [0.0005, 0.0002])
  enter(tab, "Steepest dilution", "100")
  expect all_recipes(tab) == [
    measure("2.5", "1 mol/L stock", 50),
    only_for("7.5"),
    measure("2.5", "0.05 mol/L solution", 250),
    "Keep back 45 mL for the dilutions below. That includes a pipette rinse of 5 mL.",
    measure("40", "0.0005 mol/L solution", 100),
  ]
}
