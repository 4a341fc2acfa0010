import test_tabs { BrowserTab, css }
import ../helpers { enter, open_small_exam, open_with, show, small_exam_with_jar }

with test_tabs

fn entries(tab: BrowserTab) -> List<Text> {
  [
    "Size of the jar", "Price of the jar", "Solid in store", "Purity", "Molar mass", "Dissolves to",
  ].map(field => tab.value(field))
}

test "a jar with no molar mass isn't saved in mol/L, and is in g/L" {
  tab = open_small_exam(at: "Shelf")
  tab.click("New chemical")
  tab.type("Name", "Sugar")
  tab.click("Remove bottle 1")
  tab.click("Add a jar")
  tab.type("Size of the jar", "25")
  tab.type("Price of the jar", "6")
  enter(tab, "Dissolves to", "2")
  expect tab.texts(css("dialog .alert"))
    == ["Give the jar a molar mass. A strength in mol/L can't be weighed out without one."]

  tab.type("Strengths are in", "g/L")
  tab.click("Save")
  expect tab.texts(css(".chemicals tbody tr:has(input) td"))[18..21]
    == ["Sugar", "100% solid", "25 g"]
  expect not tab.is_visible("no stock")

  tab.click("Edit Sugar")
  expect entries(tab) == ["25", "6.00", "0", "100", "", "2"]
  tab.type("Strengths are in", "mol/L")
  tab.click("Save")
  expect tab.count(css("dialog .alert", showing: "Give the jar a molar mass")) == 1
}

test "a jar with only a space in a field isn't dropped from the shelf" {
  tab = open_with(small_exam_with_jar(), at: "Shelf")
  tab.click("Edit Salt")
  enter(tab, each("Size of the jar", "Price of the jar", "Purity", "Dissolves to"), " ")
  expect tab.texts(css("dialog .alert")) == ["Fill in the jar, or remove it."]
}

test "a jar is changed on the shelf and in the editor, and removed, and Undo brings it back" {
  tab = open_with(small_exam_with_jar(), at: "Shelf")
  enter(tab, "Price of Salt, solid", "4.5")
  enter(tab, "Salt, solid in store", "6.121")
  tab.click("Edit Salt")
  enter(tab, "Purity", "99,5")
  tab.click("Edit Salt")
  tab.click("Remove the jar")
  tab.click("Save")
  expect not tab.is_visible("Price of Salt, solid")

  tab.click("Undo")
  tab.reload()
  show(tab, "Shelf")
  tab.click("Edit Salt")
  expect entries(tab) == ["250", "4.50", "6.121", "99.5", "58.44", "5"]
}

test "a jar and a bottle each have a row, and a change to one leaves the other as it was" {
  tab = open_with(small_exam_with_jar(), at: "Shelf")
  tab.click("Edit Salt")
  tab.click("Add a bottle")
  for field in ["Strength", "Size", "Price"] { tab.type("{field} of bottle 1", "2") }
  tab.click("Save")
  enter(tab, "Price of Salt, 2 mol/L", "7")
  enter(tab, "Salt, solid in store", "8")
  expect [
    "Price of Salt, 2 mol/L",
    "Salt, 2 mol/L in store",
    "Price of Salt, solid",
    "Salt, solid in store",
  ].map(field => tab.value(field)) == ["7.00", "0.00", "4.00", "8"]
}

test "Escape asks before it drops a change to the jar" {
  tab = open_with(small_exam_with_jar(), at: "Shelf")
  tab.click("Edit Salt")
  tab.type("Molar mass", "58.5")
  tab.press("escape")
  expect tab.is_visible("Discard your changes?")
}
