import csv
import test_tabs { BrowserTab, css }
import ../helpers {
  edit_jar, enter, open_carbonate, open_page, open_pouring, open_small_exam, open_thiosulfate,
  open_with, order_cells, order_rows, show, small_exam, stocked_exam, total,
}
import ../rules/shelf { Chemical, Jar }

with test_tabs

test "the order has each line that was worked out by hand, and adds up" {
  tab = open_small_exam(at: "Order")
  expect order_cells(tab, "stocks")
    == "Acid, 2 mol/L | 57.5 mL | 10 mL | 2 × 25 mL bottle | $7.50 | $15.00 | "
      + "Dye, 1 % | 34 mL | 40 mL | none | $9.00 | $0.00"
  expect order_cells(tab, "glassware") == "Burette | 10 | 3 | 7 × single | $30.00 | $210.00"
  expect order_cells(tab, "consumables") == "Filter paper | 36 | 0 | 2 × pack of 25 | $4.25 | $8.50"
  expect tab.texts(css("h3"))
    == ["Stock solutions $15.00", "Glassware $210.00", "Consumables $8.50"]
  expect tab.texts(css(".grand-total")) == ["Total $233.50"]
  expect tab.texts(css(".printout header p"))
    == ["Mock exam · 10 students over 2 sittings", "Titration · Kinetics"]
}

test "every opened bottle is on the order, and so is all that the store covers" {
  tab = open_with(stocked_exam, at: "Order")
  expect order_cells(tab, "stocks")
    == "Acid, 0.1 mol/L | 340 mL | 50 mL | 2 × 250 mL bottle | €4.00 | €8.00 | "
      + "Acid, 2 mol/L | 67.5 mL | 0 mL | 1 × 100 mL bottle | €6.00 | €6.00 | "
      + "Base, 0.2 g/L | 130 mL | 0 mL | 2 × 100 mL bottle | €3.50 | €7.00 | "
      + "Base, 1 g/L | 40 mL | 500 mL | none | €9.00 | €0.00"
  expect order_cells(tab, "glassware")
    == "Beaker | 6 | 6 | none | €11.00 | €0.00 | "
      + "Pipette, 10 mL | 3 | 0 | 3 × single | €5.50 | €16.50"
  expect order_cells(tab, "consumables")
    == "Gloves | 16 | 100 | none | €8.00 | €0.00 | "
      + "Test strip | 16 | 1 | 3 × pack of 5 | €1.25 | €3.75"
  expect tab.texts(css("h3, .grand-total"))
    == ["Stock solutions €21.00", "Glassware €16.50", "Consumables €3.75", "Total €41.25"]
  expect tab.texts(css(".stocks th")) == ["Item", "Needed", "In store", "Order", "Price", "Cost"]
}

test "the file has every bottle that the total charges for, and no name runs as a formula" {
  tab = open_with(stocked_exam.replace(`"Test strip"`, `"=1+\"1\""`), at: "Order")
  tab.click("Download CSV")
  expect csv.rows(tab.downloads()[0].text(), ',').map(row => row.join(" | ")) == [
    "Item | Sold as | Quantity | Price (EUR) | Cost (EUR)",
    "Acid, 2 mol/L | 100 mL bottle | 1 | 6.00 | 6.00",
    "Acid, 0.1 mol/L | 250 mL bottle | 2 | 4.00 | 8.00",
    "Base, 0.2 g/L | 100 mL bottle | 2 | 3.50 | 7.00",
    "Pipette, 10 mL | single | 3 | 5.50 | 16.50",
    `'=1+"1" | pack of 5 | 3 | 1.25 | 3.75`,
    "Total |  |  |  | 41.25",
  ]
}

test "more sittings save glassware, but no consumables" {
  tab = open_small_exam(at: "Order")
  enter(tab, "Sittings", "5")
  expect tab.texts(css("h3")) == ["Stock solutions $15.00", "Glassware $30.00", "Consumables $8.50"]
}

test "the file has only what's to be bought" {
  tab = open_small_exam(at: "Order")
  tab.click("Download CSV")
  expect tab.downloads().map(file => file.name) == ["mock-exam-order.csv"]
  expect tab.downloads()[0].text().trim().lines()[1..] == [
    `"Acid, 2 mol/L",25 mL bottle,2,7.50,15.00`,
    "Burette,single,7,30.00,210.00",
    "Filter paper,pack of 25,2,4.25,8.50",
    "Total,,,,233.50",
  ]
}

test "an order that lacks a solution can't be downloaded, since the file wouldn't say so" {
  tab = open_small_exam()
  tab.click("Brine")
  show(tab, "Order")
  expect tab.is_disabled("Download CSV")
}

test "with no task picked, the order says what to do" {
  tab = open_small_exam()
  tab.click("Titration")
  tab.click("Kinetics")
  show(tab, "Order")
  expect tab.is_visible("Pick a task, and this will fill in.")
}

test "the sample orders a second bottle of peroxide, to rinse the pipette with" {
  tab = open_page(at: "Order")
  stocks = order_cells(tab, "stocks")
  expect stocks.contains("peroxide, 3 % | 255 mL | 0 mL | 2 × 250 mL bottle | €2.90 | €5.80")
  expect stocks.contains("Calcium chloride, 1 mol/L | 30 mL | 100 mL | none")
  expect total(tab) == "€289.50"

  show(tab, "Preparation")
  gathered = tab.texts(css(".gather li"))
  expect gathered.has("Hydrogen peroxide, 3 % 255 mL")
  expect gathered.has("Calcium chloride, 1 mol/L 30 mL")
  expect tab.is_visible(
    "Measure 250 mL of the 3 % stock into a 500 mL flask, and add water to the mark."
  )

  enter(tab, "Pipette rinse", "0")
  expect tab.texts(css(".gather li")).has("Hydrogen peroxide, 3 % 250 mL")
  expect total(tab) == "€286.60"
}

test "each printout says that its stocks include the rinse, but only if one does" {
  printout = each("Order", "Preparation")
  tab = open_small_exam(at: printout)
  expect tab.texts(css(".printout .rinse-note")) == [
    "The volumes needed include a pipette rinse of 5 mL for each stock that's measured into a flask.",
  ]

  enter(tab, "Pipette rinse", "0")
  expect not tab.has_text(css(".printout"), "pipette rinse")

  // That leaves only stocks that are poured out.
  poured = open_with(small_exam.replace(`"strength": 0.1,`, `"strength": 2,`))
  poured.click("Kinetics")
  show(poured, printout)
  expect poured.has_text(css(".printout"), "700 mL")
  expect not poured.has_text(css(".printout"), "pipette rinse")
}

test "whole jars are bought for the rounded masses, less what's in store" {
  (in_store, bought) = each(
    ("6.121", "2 × 25 g jar | $6.00 | $12.00"),
    ("6.12", "3 × 25 g jar | $6.00 | $18.00"),
    ("56.121", "none | $6.00 | $0.00"),
  )
  tab = open_thiosulfate()
  show(tab, "Shelf")
  enter(tab, "Thiosulfate, solid in store", in_store)
  expect order_cells(tab, "solids")
    == "Thiosulfate, solid (99.5% pure, 248.18 g/mol) | 56.121 g | {in_store} g | {bought}"
  expect bought.ends_with(" {total(tab)}") and tab.count(css(".stocks, .rinse-note")) == 0
}

test "a bottle and a jar of one chemical are both in the total and the file" {
  tab = open_carbonate()
  expect order_cells(tab, "stocks")
    == "Carbonate, 0.1 mol/L | 15 mL | 0 mL | 1 × 500 mL bottle | $12.00 | $12.00"
  expect order_cells(tab, "solids")
    == "Carbonate, solid (100% pure, 105.99 g/mol) | 5.406 g | 0 g | 1 × 100 g jar | $5.00 | $5.00"
  expect tab.texts(css("h3, .grand-total"))
    == ["Stock solutions $12.00", "Solids $5.00", "Total $17.00"]

  tab.click("Download CSV")
  expect csv.rows(tab.downloads()[0].text(), ',')[1..].map(row => row.join(" | ")) == [
    "Carbonate, 0.1 mol/L | 500 mL bottle | 1 | 12.00 | 12.00",
    "Carbonate, solid (100% pure, 105.99 g/mol) | 100 g jar | 1 | 5.00 | 5.00",
    "Total |  |  |  | 17.00",
  ]
}

// The exam's one jar has this name on the order, in its file and under Gather.
fn expect_jar(tab: BrowserTab, name: Str, needed: Str) {
  expect order_cells(tab, "solids").starts_with("{name} | {needed} | ")
  tab.click("Download CSV")
  file = tab.downloads().last() else panic("it's downloaded")
  expect csv.rows(file.text(), ',').any(row => row[0] == name)
  show(tab, "Preparation")
  expect tab.texts(css(".gather li")).has("{name} {needed}")
}

test "a jar is named with the purity and the molar mass that its weighings are for" {
  set_time_limit(3m)
  tab = open_page(at: "Dilutions")
  tab.type("Source of Citric acid, 0.1 mol/L", "From the jar")
  expect_jar(tab, "Citric acid, solid (100% pure, 210.14 g/mol)", "21.014 g")
  expect total(tab) == "€283.90"

  edit_jar(tab, "Citric acid")
  tab.type("Purity", "99.5")
  tab.type("Molar mass", "192.12")
  tab.click("Save")
  expect_jar(tab, "Citric acid, solid (99.5% pure, 192.12 g/mol)", "19.309 g")
}

test "a jar's name has no molar mass unless its chemical is in mol/L, even if it's been given one" {
  set_time_limit(3m)
  molar_mass: shelf.MolarMass? = if each(false, true) { 300 } else { none }
  jar = Jar { size: 10, price: 3, purity: 85.25, molar_mass, dissolves_to: 10 }
  (unit, needed) = each((shelf.Unit.grams_per_liter, "0.235 g"), (shelf.Unit.percent, "2.346 g"))
  tab = open_pouring(Chemical { name: "Dye", unit, jar }, [2])
  expect_jar(tab, "Dye, solid (85.25% pure)", needed)
}

test "pressing the heading Cost sorts a section by it, one way and then the other" {
  set_time_limit(3m)
  rising: List<Text> = [
    "€0.00", "€0.00", "€4.50", "€5.80", "€6.20", "€8.90", "€9.80", "€10.20", "€16.40", "€18.70",
  ]
  tab = open_page(at: "Order")
  tab.resize(1280, 900)
  for costs in [rising, rising.reversed()] {
    tab.click(css(".stocks th button", text: "Cost"))
    expect order_rows(tab, "stocks").map(row => row.cost) == costs and total(tab) == "€289.50"
  }
}

test "an exam with no title has none on its order, and its files are named for an exam" {
  tab = open_page(at: "Order")
  enter(tab, "Exam title", " ")
  expect tab.texts(css(".printout header p"))[0] == "12 students over 2 sittings"
  tab.click("Download CSV")
  tab.click("Save to a file")
  expect tab.downloads().map(file => file.name) == ["exam-order.csv", "exam.json"]
}
