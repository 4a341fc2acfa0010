import json
import test_tabs { css, open_tab }
import ./helpers { enter, open_small_exam, open_with, show, small_exam, total }
import ./rules/exam { Exam }
import ./rules/shelf { Item }
import ./rules/tasks { ItemId, Pieces, Task }

with test_tabs

test "every tab fits a phone, where the allowances unfold" {
  tab = open_tab("/")
  tab.resize(360, 800)
  expect not tab.is_visible("Burette rinse")
  tab.click("Allowances and flasks")
  expect tab.is_visible("Burette rinse")

  for shown_tab in Tab.all {
    show(tab, shown_tab.label)
    expect not tab.overflows_horizontally(css("html"))
  }
}

// There are 10,000 attempts and 30,000 repeats, which take 40,000,000 mL of the dye as it's sold.
test "the largest numbers that can be entered still add up to the cent" {
  tab = open_with(
    small_exam
      .replace(`"strength": 1, "volume": 2`, `"strength": 1, "volume": 1000`)
      .replace(`"size": 100, "price": 9`, `"size": 1, "price": 9999999.99`)
  )
  tab.click("Kinetics")
  tab.type("Who comes", "Everyone sits every time")
  enter(tab, "Students", "500")
  enter(tab, "Sittings", "20")
  enter(tab, "Repeat attempts", "300")

  // That's 39,999,960 bottles of dye, 4200 of acid, 497 burettes and 4800 packs of paper.
  expect total(tab) == "$399,999,599,666,810.40"
}

test "a long order prints every line" {
  var long = json.decode<Exam>(small_exam)
  var pieces = List<Pieces>()
  for number in 0..150 {
    long.lab.save_item(ItemId("{number}"), Item {
      name: "Vial {number}",
      kind: :consumable,
      price: 1,
    })

    pieces.push(Pieces { item: ItemId("{number}"), count: 1 })
  }

  long.lab.save_task("vials", Task { title: "Vials", pieces })
  tab = open_with(json.encode(long), at: "Order")
  tab.set_printing(true)
  expect tab.count(css(".consumables tbody tr:has(b)")) == 151
}

test "nothing panics under random use" {
  set_time_limit(5m)
  open_small_exam().run_random_steps(150)
}
