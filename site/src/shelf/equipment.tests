import test_tabs { css, role }
import ../helpers { changed_elsewhere, enter, open_page, open_small_exam, small_exam, total }

with test_tabs

test "a price, a count in store and the currency go straight to the total" {
  tab = open_small_exam(at: "Shelf")
  enter(tab, "Price of Burette", "20")
  expect total(tab) == "$163.50"
  enter(tab, "Burette in store", "12")
  expect total(tab) == "$23.50"
  enter(tab, "Price of Filter paper", "-1")
  enter(tab, "Currency", "gbp")
  expect total(tab) == "£23.50"
}

test "an item that's made a consumable is counted for every attempt" {
  tab = open_small_exam(at: "Shelf")
  tab.click("Edit Burette")
  tab.type("Kind", "Consumable, used once")
  tab.type("Pieces in a pack", "10")
  tab.click("Save")

  // 24 are needed and 3 are in store, which takes 3 packs at 30.
  expect total(tab) == "$113.50"
  expect tab.texts(css(".equipment tbody tr:has(input) td"))[..3]
    == ["Burette", "Consumable", "pack of 10"]
}

test "new equipment needs a price, and a name of its own" {
  tab = open_small_exam(at: "Shelf")
  tab.click("New equipment")
  tab.type("Name", "Funnel")
  tab.click("Save")
  expect tab.is_visible(role(:dialog))

  tab.type("Price of a pack", "2")
  for (name, problem) in [
    ("  ", "Give it a name."),
    ("burette ", "“burette” is already on the shelf."),
    ("Filter  paper", "“Filter paper” is already on the shelf."),
  ] {
    tab.type("Name", name)
    tab.click("Save")
    expect tab.texts(css("dialog .alert")) == [problem]
  }

  enter(tab, "Name", "Funnel")
  expect not tab.is_visible(role(:dialog)) and tab.value("Price of Funnel") == "2.00"
}

test "only equipment that no task uses can be deleted" {
  tab = open_small_exam(at: "Shelf")
  tab.click("Delete Stand")
  expect tab.count("Edit Stand") == 0
  tab.click("Undo")
  expect tab.count("Edit Stand") == 1

  tab.click("Delete Burette")
  expect tab.is_visible("“Burette” can't be deleted while it's used in “Titration”, “Kinetics”.")
  expect total(tab) == "$233.50"
}

test "saving an item as it stands changes nothing" {
  tab = open_small_exam(at: "Shelf")
  for name in ["Burette", "Filter paper"] {
    tab.click("Edit {name}")
    tab.click("Save")
  }

  expect not tab.is_visible(role(:dialog)) and tab.is_disabled("Undo")
}

test "an open editor doesn't put back a count that another tab has changed, until it's told to" {
  tab = open_small_exam(at: "Shelf")
  tab.click("Edit Burette")
  other = open_page(at: "Shelf")
  enter(other, "Burette in store", "0")

  enter(tab, "Price of a pack", "20")
  expect total(other) == "$323.50" and tab.texts(css("dialog .alert")) == [changed_elsewhere]
  tab.click("Save")
  expect total(other) == "$163.50" and not tab.is_visible(role(:dialog))
}

test "a price that's changed in place doesn't put back a count that this tab never saw change" {
  tab = open_small_exam(at: "Shelf")
  tab.store(:local, "exam", small_exam.replace(`"in_store": 3`, `"in_store": 9`), is_heard: false)
  enter(tab, "Price of Burette", "20")
  expect tab.value("Burette in store") == "9"
  expect tab.is_visible("Another tab has just changed “Burette”, so enter that again.")
  enter(tab, "Price of Burette", "20")
  expect total(tab) == "$43.50"
}

// The browser lets a space through a required field.
test "an item with only a space for its price says why it isn't saved" {
  tab = open_small_exam(at: "Shelf")
  tab.click("Edit Burette")
  enter(tab, "Price of a pack", " ")
  expect tab.texts(css("dialog .alert")) == ["Fill in the pieces in a pack, and its price."]
}

test "a number in the editor is below its label's words, and as wide as the label" {
  tab = open_small_exam(at: "Shelf")
  tab.click("Edit Burette")
  label = tab.bounding_box(css("dialog label:has([inputmode=decimal])"))
  field = tab.bounding_box(css("dialog [inputmode=decimal]"))
  expect field.width == label.width and field.height < label.height
}
