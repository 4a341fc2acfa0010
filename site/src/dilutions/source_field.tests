import random
import test_tabs { BrowserTab, open_tab }
import ../helpers {
  choose_source, edit_jar, enter, in_box, kept_in, open_pouring, pick_flask, recipe, total,
}
import ../rules/routes { Choice }
import ../rules/shelf { Chemical, Jar, Stock }

with test_tabs

const citric = "Citric acid, 0.1 mol/L"

const field = "[aria-label^='Source of']"

// What a solution's field shows, and then any note about its choice.
fn field_and_note(tab: BrowserTab, solution: Str) -> List<Text> {
  in_box(tab, solution, "{field} option:checked, .set-aside.source")
}

fn dissolve_to(tab: BrowserTab, strength: Str) {
  edit_jar(tab, "Citric acid")
  tab.type("Dissolves to", strength)
  tab.click("Save")
}

test "a choice shows even if Automatic would give the same, until Automatic forgets it" {
  set_time_limit(3m)
  tab = open_tab("/")
  expect field_and_note(tab, citric) == ["Automatic"]
  choose_source(tab, citric, "From the jar")
  choose_source(tab, citric, "From the 0.5 mol/L stock")
  expect field_and_note(tab, citric) == ["From the 0.5 mol/L stock"]
  tab.reload()
  expect field_and_note(tab, citric) == ["From the 0.5 mol/L stock"]

  edit_jar(tab, "Citric acid")
  tab.click("Add a bottle")
  tab.type("Strength of bottle 2", "0.1")
  tab.type("Size of bottle 2", "1000")
  tab.type("Price of bottle 2", "8.00")
  tab.type("Amount in store of bottle 2", "1000")
  tab.click("Save")
  expect total(tab) == "€289.50"

  choose_source(tab, citric, "Automatic")
  expect field_and_note(tab, citric) == ["Automatic"] and total(tab) == "€279.30"
  expect recipe(tab, citric)[0].ends_with("of the 0.1 mol/L stock, just as it comes.")
  tab.click("Undo")
  expect field_and_note(tab, citric) == ["From the 0.5 mol/L stock"] and total(tab) == "€289.50"
}

test "a choice that's set aside still shows, and forgetting it leaves the flask alone" {
  set_time_limit(3m)
  from_stock = "Measure 50 mL of the 0.5 mol/L stock into each of 4 flasks of 250 mL, and add water to the mark."
  tab = open_tab("/")
  choose_source(tab, citric, "From the jar")
  pick_flask(tab, citric, "250 mL")
  dissolve_to(tab, "0.05")
  expect recipe(tab, citric)[0] == from_stock and total(tab) == "€289.50"
  expect field_and_note(tab, citric)
    == ["From the jar", "Your choice of the jar is set aside while this can't be made from it."]

  choose_source(tab, citric, "Automatic")
  dissolve_to(tab, "2")
  expect recipe(tab, citric)[0] == from_stock and total(tab) == "€289.50"
  expect field_and_note(tab, citric) == ["Automatic"]
}

test "a choice and a pick that are both set aside each have a note, and both come back" {
  set_time_limit(3m)
  parts = ".flasks, option:checked, .set-aside"
  tab = open_tab("/")
  choose_source(tab, citric, "From the jar")
  pick_flask(tab, citric, "250 mL")
  dissolve_to(tab, "0.05")
  tab.click("250 mL flask")
  expect total(tab) == "€295.70"
  expect in_box(tab, citric, parts) == [
    "1 × 1000 mL",
    "From the jar",
    "Your choice of the jar is set aside while this can't be made from it.",
    "250 mL",
    "Your pick of 250 mL is set aside, because that size isn't on the shelf.",
  ]

  tab.click("250 mL flask")
  dissolve_to(tab, "2")
  expect in_box(tab, citric, parts) == ["4 × 250 mL", "From the jar", "250 mL"]
  expect recipe(tab, citric)[0].starts_with("Weigh 5.254 g") and total(tab) == "€283.90"
}

// Each of these has at least two sources, until the steepest dilution is lowered.
const series: List<Text> = ["Acid, 0.1 mol/L", "Acid, 0.02 mol/L", "Acid, 0.004 mol/L"]

fn open_series() -> BrowserTab {
  stocks = [Stock { strength: 0.1, size: 50, price: 2 }, Stock { strength: 1, size: 50, price: 3 }]
  jar = Jar { size: 10, price: 5, molar_mass: 60, dissolves_to: 0.1 }
  tab = open_pouring(Chemical { name: "Acid", stocks, jar }, [0.1, 0.02, 0.004])
  pick_flask(tab, series[2], "250 mL")
  tab
}

// `source` is in the field's words, as in "From the jar".
fn is_made_from(tab: BrowserTab, solution: Str, source: Str) -> Bool {
  named = if source == "From the jar" { "of the solid" } else { source.replace("From", "of") }
  recipe(tab, solution)[0].contains(named)
}

test "each field shows just what's been chosen, and Automatic leaves no trace of what was tried" {
  set_time_limit(5m)
  var rng = random.new(each(0..12)), chosen = Map<Text, Text>()
  tab = open_series()
  untouched = kept_in(tab).lab
  for _ in 0..8 {
    solution = series[rng.below(series.size)]
    options = in_box(tab, solution, "{field} option")
    if options.is_empty() or rng.below(4) == 0 {
      enter(tab, "Steepest dilution", ["10", "50"][rng.below(2)])
      enter(tab, "Smallest weighing", ["0.1", "5"][rng.below(2)])
    } else {
      chosen[solution] = options[rng.below(options.size)]
      choose_source(tab, solution, chosen[solution])
    }

    for other in series {
      shown = field_and_note(tab, other)
      if chosen.get(other) is some(source) and source != "Automatic" {
        expect shown[0] == source and (shown.size == 1) == is_made_from(tab, other, source)
      } else {
        expect shown == ["Automatic"] or shown.is_empty()
      }
    }
  }

  for solution, source in chosen {
    if source != "Automatic" { choose_source(tab, solution, "Automatic") }
  }

  expect kept_in(tab).lab == untouched
}

test "of a file's several choices for one solution, the field shows the one that's followed" {
  stocks = [Stock { strength: 0.5, size: 50, price: 2 }, Stock { strength: 1, size: 50, price: 3 }]
  choices = [Choice { strength: 0.1, source: :jar }, Choice { strength: 0.1, source: :stock(1) }]
  tab = open_pouring(Chemical { name: "Acid", stocks, choices }, [0.1])
  expect field_and_note(tab, series[0]) == ["From the 1 mol/L stock"]
  choose_source(tab, series[0], "Automatic")
  expect field_and_note(tab, series[0]) == ["Automatic"]
  expect is_made_from(tab, series[0], "From the 0.5 mol/L stock")
}
