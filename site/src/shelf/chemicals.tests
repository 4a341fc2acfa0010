import test_tabs { BrowserTab, css, open_tab, role }
import ../helpers {
  changed_elsewhere, enter, open_page, open_small_exam, open_with, order_rows, show, small_exam,
  stocked_exam, total,
}

with test_tabs

fn fill_bottle(tab: BrowserTab, number: Int, strength: Str, size: Str, price: Str) {
  tab.type("Strength of bottle {number}", strength)
  tab.type("Size of bottle {number}", size)
  tab.type("Price of bottle {number}", price)
}

test "a stock's price and what's in store go straight to the total" {
  tab = open_small_exam(at: "Shelf")
  expect tab.texts(css(".chemicals tbody tr:has(input) td"))[..3] == ["Acid", "2 mol/L", "25 mL"]
  enter(tab, "Price of Acid, 2 mol/L", "10")
  expect total(tab) == "$238.50"
  enter(tab, "Acid, 2 mol/L in store", "32.49")
  expect total(tab) == "$238.50"
  enter(tab, "Acid, 2 mol/L in store", "32.5")
  expect total(tab) == "$228.50"
}

test "a stronger bottle mends a shortfall" {
  tab = open_small_exam()
  tab.click("Brine")
  show(tab, "Shelf")
  tab.click("Edit Salt")
  expect tab.value("Strength of bottle 1") == "0.5"
  tab.click("Add a bottle")
  fill_bottle(tab, 2, "5", "100", "11")
  tab.click("Save")

  // 120 mL at 3 mol/L is made as 250 mL, from 150 mL of the new stock.
  expect tab.count(css(".shortfalls")) == 0 and total(tab) == "$255.50"
}

test "taking away the only bottle is reported, and doesn't fall back on anything else" {
  tab = open_small_exam(at: "Shelf")
  tab.click("Edit Acid")
  tab.click("Remove bottle 1")
  tab.click("Save")
  expect tab.is_visible("no stock") and total(tab) == "$218.50"
  expect tab.texts(css(".shortfalls li")) == [
    "Acid, 0.002 mol/L: there's no stock on the shelf.",
    "Acid, 0.1 mol/L: there's no stock on the shelf.",
  ]
}

test "a bottle that's half filled in, or has another's strength, isn't saved" {
  tab = open_small_exam(at: "Shelf")
  tab.click("New chemical")
  tab.type("Name", "Sugar")
  fill_bottle(tab, 1, "1", "100", "2")
  tab.click("Add a bottle")
  for strength in ["", "0", "strong", "1,000"] {
    fill_bottle(tab, 2, strength, "500", "3")
    tab.click("Save")
    expect tab.is_visible(role(:dialog))
  }

  tab.type("Strength of bottle 2", "1.0")
  tab.click("Save")
  expect tab.is_visible("Two bottles have the same strength. Keep the one that you'd order.")

  tab.click("Remove bottle 1")
  tab.click("Save")
  expect tab.value("Price of Sugar, 1 mol/L") == "3.00"
}

test "a chemical can't take another's name, and Cancel leaves it as it was" {
  tab = open_small_exam(at: "Shelf")
  tab.click("Edit Salt")
  enter(tab, "Name", "ACID")
  expect tab.is_visible("“ACID” is already on the shelf.")
  tab.click("Cancel")
  expect tab.is_disabled("Undo")
}

test "a chemical can't be deleted while even an unpicked task uses it" {
  tab = open_small_exam(at: "Shelf")
  tab.click("Delete Salt")
  expect tab.is_visible("“Salt” can't be deleted while it's used in “Brine”.")
}

test "saving a chemical as it stands keeps its store, its color and its chosen sources" {
  tab = open_page(at: "Dilutions")
  tab.type("Source of Brilliant Blue, 0.002 g/L", "From the 0.005 g/L solution")
  before = tab.stored(:local, "exam")

  show(tab, "Shelf")
  for name in ["Brilliant Blue", "Calcium chloride"] {
    tab.click("Edit {name}")
    tab.click("Save")
  }

  expect not tab.is_visible(role(:dialog)) and tab.stored(:local, "exam") == before
}

// The browser lets a space through a required field.
test "a bottle with only a space in a field isn't dropped from the shelf" {
  tab = open_small_exam(at: "Shelf")
  for field in ["Strength", "Size", "Price"] {
    tab.click("Edit Acid")
    tab.type("{field} of bottle 1", " ")
    tab.click("Save")
    expect tab.texts(css("dialog .alert")) == ["Fill in each bottle, or remove it."]
    tab.click("Cancel")
  }

  expect total(tab) == "$233.50" and tab.is_disabled("Undo")
}

test "a price that's changed in place goes to that bottle alone" {
  tab = open_with(stocked_exam, at: "Shelf")
  expect tab.count(css(".chemicals tbody tr:has(input)")) == 5
  enter(tab, "Price of Acid, 0.1 mol/L", "5")
  expect total(tab) == "€43.25" and tab.value("Price of Acid, 2 mol/L") == "6.00"
}

test "of two tabs that add one name at the same time, only the first does" {
  first = open_small_exam(at: "Shelf")
  second = open_page(at: "Shelf")
  for tab in [first, second] {
    tab.click("New chemical")
    tab.type("Name", "Sugar")
    fill_bottle(tab, 1, "1", "100", "2")
  }

  for tab in [first, second] { tab.click("Save") }
  expect second.texts(css("dialog .alert")) == ["“Sugar” is already on the shelf."]
  expect not first.is_visible(role(:dialog)) and first.count("Edit Sugar") == 1
}

test "an open editor doesn't put back a price that another tab has changed, until it's told to" {
  tab = open_small_exam(at: "Shelf")
  tab.click("Edit Acid")
  other = open_page(at: "Shelf")
  enter(other, "Price of Acid, 2 mol/L", "10")

  enter(tab, "Formula", "HCl")
  expect total(other) == "$238.50" and tab.texts(css("dialog .alert")) == [changed_elsewhere]
  tab.click("Save")
  expect total(other) == "$233.50" and not tab.is_visible(role(:dialog))
}

test "a price that's changed in place doesn't put back a store that this tab never saw change" {
  tab = open_small_exam(at: "Shelf")
  tab.store(:local, "exam", small_exam.replace(`"in_store": 10`, `"in_store": 30`), is_heard: false)
  enter(tab, "Price of Acid, 2 mol/L", "10")
  expect tab.value("Acid, 2 mol/L in store") == "30.00"
  expect tab.is_visible("Another tab has just changed “Acid”, so enter that again.")
}

test "a name that's pasted with characters that can't be seen is still taken" {
  tab = open_with(small_exam.replace(`"Acid"`, `"Citric acid"`), at: "Shelf")
  tab.click("Edit Salt")
  enter(tab, "Name", each("Citric\u{a0}acid", "Citric acid\u{200b}", "Cit\u{ad}ric acid"))
  expect tab.count(css("dialog .alert", showing: "is already on the shelf")) == 1
}

test "a name that can't be seen is no name" {
  tab = open_small_exam(at: "Shelf")
  tab.click("Edit Salt")
  enter(tab, "Name", "\u{200e}")
  expect tab.texts(css("dialog .alert")) == ["Give it a name."]
}

test "a change of unit converts nothing, and the editor says so" {
  set_time_limit(3m)
  caution = "The numbers aren't converted, here or in the tasks that use it."
  tab = open_page(at: "Shelf")
  tab.click("Edit Starch")
  expect not tab.is_visible(caution)
  tab.type("Strengths are in", "g/L")
  expect tab.is_visible(caution)
  tab.click("Save")

  expect order_rows(tab, "stocks").any(row => row.name == "Starch, 1 g/L")
  show(tab, "Preparation")
  expect tab.texts(css(".jobs h4")).has("Starch, 0.5 g/L 250 mL") and total(tab) == "€289.50"
}

test "a chemical that no task uses any more can be deleted, and Undo brings it back" {
  tab = open_tab("/")
  tab.click("Delete Hardness of tap water")
  show(tab, "Shelf")
  tab.click("Delete EDTA")
  expect tab.is_visible("Deleted “EDTA”. Undo brings it back.") and tab.count("Edit EDTA") == 0
  tab.click("Undo")
  expect tab.value("Price of EDTA, 0.1 mol/L") == "14.60" and total(tab) == "€289.50"
}
