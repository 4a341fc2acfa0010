import json
import random
import test_tabs { BrowserTab, css, open_tab }
import ../helpers { enter, open_pouring, show, total }
import ../rules/exam { Exam }
import ../rules/routes { Choice }
import ../rules/shelf { Chemical, Jar, Stock }

with test_tabs

const citric = "Citric acid, 0.1 mol/L"

fn choose(tab: BrowserTab, solution: Str, source: Str) {
  show(tab, "Dilutions")
  tab.type("Source of {solution}", source)
}

fn field_of(solution: Str) -> Text { "[aria-label='Source of {solution}']" }

// What a solution's field shows, and then any note about it.
fn shown(tab: BrowserTab, solution: Str) -> List<Text> {
  show(tab, "Dilutions")
  field = field_of(solution)
  tab.texts(css("{field} option:checked, .solution:has({field}) .unused-choice"))
}

fn recipe(tab: BrowserTab, solution: Str) -> Text {
  show(tab, "Preparation")
  at = tab.texts(css(".jobs h4")).find_where(it => it.starts_with(solution)) else panic("it's made")
  tab.texts(css(".jobs li:nth-child({at + 1}) p"))[0]
}

fn edit_citric(tab: BrowserTab) {
  show(tab, "Shelf")
  tab.click(css("tr:has([aria-label$='solid in store']) [aria-label='Edit Citric acid']"))
}

fn dissolve_to(tab: BrowserTab, strength: Str) {
  edit_citric(tab)
  tab.type("Dissolves to", strength)
  tab.click("Save")
}

test "a choice shows even if Automatic would give the same, until Automatic forgets it" {
  set_time_limit(3m)
  tab = open_tab("/")
  expect shown(tab, citric) == ["Automatic"]
  choose(tab, citric, "From the jar")
  choose(tab, citric, "From the 0.5 mol/L stock")
  expect shown(tab, citric) == ["From the 0.5 mol/L stock"]
  tab.reload()
  expect shown(tab, citric) == ["From the 0.5 mol/L stock"]

  edit_citric(tab)
  tab.click("Add a bottle")
  tab.type("Strength of bottle 2", "0.1")
  tab.type("Size of bottle 2", "1000")
  tab.type("Price of bottle 2", "8.00")
  tab.type("Amount in store of bottle 2", "1000")
  tab.click("Save")
  expect total(tab) == "€289.50"

  choose(tab, citric, "Automatic")
  expect shown(tab, citric) == ["Automatic"] and total(tab) == "€279.30"
  expect recipe(tab, citric).ends_with("of the 0.1 mol/L stock, just as it comes.")
  tab.click("Undo")
  expect shown(tab, citric) == ["From the 0.5 mol/L stock"] and total(tab) == "€289.50"
}

test "a choice that's set aside still shows, and forgetting it leaves the flask alone" {
  set_time_limit(3m)
  from_stock = "Measure 50 mL of the 0.5 mol/L stock into each of 4 flasks of 250 mL, and add water to the mark."
  tab = open_tab("/")
  choose(tab, citric, "From the jar")
  tab.type("Flask for {citric}", "250 mL")
  dissolve_to(tab, "0.05")
  expect recipe(tab, citric) == from_stock and total(tab) == "€289.50"
  expect shown(tab, citric)
    == ["From the jar", "Your choice of the jar is set aside while this can't be made from it."]

  choose(tab, citric, "Automatic")
  dissolve_to(tab, "2")
  expect recipe(tab, citric) == from_stock and total(tab) == "€289.50"
  expect shown(tab, citric) == ["Automatic"]
}

// Each of these has at least two sources, until the steepest dilution is lowered.
const series: List<Text> = ["Acid, 0.1 mol/L", "Acid, 0.02 mol/L", "Acid, 0.004 mol/L"]

fn open_series() -> BrowserTab {
  stocks = [Stock { strength: 0.1, size: 50, price: 2 }, Stock { strength: 1, size: 50, price: 3 }]
  jar = Jar { size: 10, price: 5, molar_mass: 60, dissolves_to: 0.1 }
  tab = open_pouring(Chemical { name: "Acid", stocks, jar }, [0.1, 0.02, 0.004])
  show(tab, "Dilutions")
  tab.type("Flask for {series[2]}", "250 mL")
  tab
}

// `source` is in the field's words, as in "From the jar".
fn is_made_from(tab: BrowserTab, solution: Str, source: Str) -> Bool {
  named = if source == "From the jar" { "of the solid" } else { source.replace("From", "of") }
  recipe(tab, solution).contains(named)
}

test "each field shows just what's been chosen, and Automatic leaves no trace of what was tried" {
  set_time_limit(5m)
  var rng = random.new(each(0..12)), chosen = Map<Text, Text>()
  tab = open_series()
  untouched = json.decode<Exam>(tab.stored(:local, "exam") else panic("it's kept")).lab
  for _ in 0..8 {
    solution = series[rng.below(series.size)]
    show(tab, "Dilutions")
    options = tab.texts(css("{field_of(solution)} option"))
    if options.is_empty() or rng.below(4) == 0 {
      enter(tab, "Steepest dilution", ["10", "50"][rng.below(2)])
      enter(tab, "Smallest weighing", ["0.1", "5"][rng.below(2)])
    } else {
      chosen[solution] = options[rng.below(options.size)]
      choose(tab, solution, chosen[solution])
    }

    for other in series {
      field = shown(tab, other)
      if chosen.get(other) is some(source) and source != "Automatic" {
        expect field[0] == source and (field.size == 1) == is_made_from(tab, other, source)
      } else {
        expect field == ["Automatic"] or field.is_empty()
      }
    }
  }

  for solution, source in chosen {
    if source != "Automatic" { choose(tab, solution, "Automatic") }
  }

  expect json.decode<Exam>(tab.stored(:local, "exam") else panic("it's kept")).lab == untouched
}

test "of a file's several choices for one solution, the field shows the one that's followed" {
  stocks = [Stock { strength: 0.5, size: 50, price: 2 }, Stock { strength: 1, size: 50, price: 3 }]
  choices = [Choice { strength: 0.1, source: :jar }, Choice { strength: 0.1, source: :stock(1) }]
  tab = open_pouring(Chemical { name: "Acid", stocks, choices }, [0.1])
  expect shown(tab, series[0]) == ["From the 1 mol/L stock"]
  choose(tab, series[0], "Automatic")
  expect shown(tab, series[0]) == ["Automatic"]
  expect is_made_from(tab, series[0], "From the 0.5 mol/L stock")
}
