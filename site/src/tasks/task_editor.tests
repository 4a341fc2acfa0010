import test_tabs { BrowserTab, css, open_tab, role }
import ../helpers { changed_elsewhere, open_page, open_small_exam, open_with, small_exam, total }

with test_tabs

fn fill_solution(tab: BrowserTab, number: Int, strength: Str, volume: Str) {
  tab.type("Strength of solution {number}", strength)
  tab.type("Volume of solution {number}", volume)
}

test "a new task's solution is pooled with the same one in other tasks" {
  tab = open_small_exam()
  tab.click("New task")
  tab.type("Title", "Buffers")
  tab.click("Add a solution")
  expect tab.is_focused("Chemical of solution 1")
  tab.type("Chemical of solution 1", "Acid")
  fill_solution(tab, 1, "0,10", "10")
  tab.type("Measure for solution 1", "Pipette")
  tab.click("Add equipment")
  tab.type("Kind of item 1", "Stand")
  tab.type("Number of item 1", "2")
  tab.click("Save")

  // The acid grows by 170 mL, to 1250 mL from 62.5 mL of stock. That's a third bottle, and there
  // are 10 stands to buy.
  expect tab.texts(css(".overview dd")) == ["5", "2.1 L", "$36.10", "$361.00"]
}

test "an exam can be built from nothing without leaving the task" {
  tab = open_small_exam()
  tab.click("Start over")
  tab.click("Start with nothing")
  tab.click("Replace")
  tab.click("New task")
  tab.type("Title", "Density")

  tab.click("New chemical…")
  tab.type("Name", "Sugar")
  tab.type("Strengths are in", "g/L")
  tab.type("Strength of bottle 1", "400")
  tab.type("Size of bottle 1", "100")
  tab.type("Price of bottle 1", "3")
  tab.press("enter")
  fill_solution(tab, 1, "100", "30")

  tab.click("New equipment…")
  tab.type("Name", "Cylinder")
  tab.type("Price of a pack", "5")
  tab.press("enter")
  tab.click("Save")

  // 15 portions are made as 500 mL, from 125 mL of stock, and each of 6 benches has a cylinder.
  expect tab.texts(css(".task li")) == ["Sugar, 100 g/L 30 mL", "1 × Cylinder"]
  expect total(tab) == "$36.00"
}

test "saving a task as it stands changes nothing, and doesn't pick it" {
  tab = open_small_exam()
  for title in ["Kinetics", "Brine"] {
    tab.click("Edit {title}")
    tab.click("Save")
  }

  expect not tab.is_visible(role(:dialog)) and tab.is_disabled("Undo")
}

test "removing a row leaves the others as they were typed" {
  tab = open_small_exam()
  tab.click("Edit Kinetics")
  fill_solution(tab, 3, "0.02", "11")
  tab.click("Remove solution 1")
  tab.click("Remove item 1")
  tab.click("Save")
  expect tab.texts(css(".task:nth-child(2) li"))
    == ["Acid, 0.002 mol/L pipette 20 mL", "Dye, 0.02 % 11 mL"]
}

test "a task with no title or an unfinished row isn't saved, and Escape drops it" {
  tab = open_small_exam()
  tab.click("New task")
  tab.click("Save")
  expect tab.is_visible("Give it a name.")

  tab.type("Title", "Buffers")
  tab.click("Add a solution")
  fill_solution(tab, 1, "0.1", "10")
  tab.click("Save")
  tab.type("Chemical of solution 1", "Acid")
  fill_solution(tab, 1, "0.1", "0")
  tab.click("Save")
  expect tab.is_visible(role(:dialog))

  tab.press("escape")
  tab.click("Discard")
  expect not tab.is_visible(role(:dialog)) and tab.is_disabled("Undo")
}

test "a task isn't saved with an item that another tab has just deleted" {
  tab = open_small_exam()
  tab.click("Edit Brine")
  tab.click("Add equipment")
  tab.type("Kind of item 1", "Stand")

  other = open_page(at: "Shelf")
  other.click("Delete Stand")
  tab.click("Save")
  expect tab.is_visible(role(:dialog)) and tab.count(css(".task:last-child .pieces li")) == 0
}

test "a deleted task leaves the order, and Undo brings it back" {
  tab = open_small_exam()
  tab.click("Delete Kinetics")
  expect tab.count(css(".task")) == 2 and total(tab) == "$83.50"
  tab.click("Undo")
  expect total(tab) == "$233.50"
}

test "backing out of a new chemical keeps the task that was being written" {
  tab = open_small_exam()
  tab.click("New task")
  tab.type("Title", "Buffers")
  tab.click("New chemical…")
  tab.press("escape")
  expect tab.count(role(:dialog)) == 1 and tab.value("Title") == "Buffers"
  expect tab.count("Chemical of solution 1") == 0
}

test "an open editor doesn't drop a row that another tab has added, until it's told to" {
  tab = open_small_exam()
  tab.click("Edit Brine")
  other = open_tab("/")
  other.click("Edit Brine")
  other.click("Add equipment")
  other.type("Kind of item 1", "Stand")
  other.click("Save")

  tab.type("Summary", "Float an egg.")
  tab.click("Save")
  expect other.texts(css(".task:last-child .pieces li")) == ["1 × Stand"]
  expect tab.texts(css("dialog .alert")) == [changed_elsewhere]
  tab.click("Save")
  expect other.is_visible("Float an egg.") and other.count(css(".task:last-child .pieces li")) == 0
}

test "a task is saved with a chemical whose id is empty" {
  tab = open_with(small_exam.replace(`"acid"`, `""`))
  tab.click("Edit Titration")
  tab.click("Save")
  expect not tab.is_visible(role(:dialog)) and total(tab) == "$233.50"
  expect tab.texts(css(".task:first-child li"))[0] == "Acid, 0.1 mol/L burette 50 mL"
}

test "whatever its id, a chemical or an item stays in a task, and can be chosen for a new row" {
  set_time_limit(3m)
  tab = open_with(
    small_exam.replace(
      each(`"acid"`, `"paper"`, `"a"`),
      each(`""`, `" "`, `"0"`, `"none"`, `" a\r\n"`, `"\u0000"`),
    )
  )
  tab.click("Edit Titration")
  tab.click("Add a solution")
  tab.type("Chemical of solution 3", "Acid")
  fill_solution(tab, 3, "2", "1")
  tab.click("Add equipment")
  tab.type("Kind of item 3", "Filter paper")
  tab.click("Save")
  expect tab.texts(css(".task:first-child .portions li"))
    == ["Acid, 0.1 mol/L burette 50 mL", "Dye, 1 % 2 mL", "Acid, 2 mol/L 1 mL"]
  expect tab.texts(css(".task:first-child .pieces li"))
    == ["1 × Burette", "3 × Filter paper", "1 × Filter paper"]
}
