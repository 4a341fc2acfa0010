import test_tabs { css, role }
import ../helpers { enter, open_page, open_small_exam, open_with, show, stocked_exam }

with test_tabs

test "the sheet says what to gather" {
  tab = open_small_exam(at: "Preparation")
  expect tab.texts(css(".gather li")) == ["Dye, 1 % 34 mL", "Acid, 2 mol/L 57.5 mL"]

  // The water is 45 + 225 + 997.5 + 490 mL.
  expect tab.texts(css(".gather dd"))[1..]
    == ["2 × 50 mL, 1 × 250 mL, 1 × 500 mL, 1 × 1000 mL", "1.8 L, and more for washing"]
}

test "each solution comes after its source, with its recipe" {
  tab = open_small_exam(at: "Preparation")
  expect tab.texts(css(".jobs :is(h4, p)")) == [
    "Dye, 1 % 24 mL",
    "Pour out 24 mL of the 1 % stock, just as it comes.",
    "Dye, 0.1 % 50 mL",
    "Measure 5 mL of the 1 % stock into a 50 mL flask, and add water to the mark.",
    "This is only for the dilutions below, which take 30 mL. That includes a pipette rinse of 5 mL.",
    "Dye, 0.01 % 250 mL",
    "Measure 25 mL of the 0.1 % solution into a 250 mL flask, and add water to the mark.",
    "Acid, 0.1 mol/L 1050 mL",
    "Measure 50 mL of the 2 mol/L stock into a 1000 mL flask, and add water to the mark.",
    "Measure 2.5 mL of the 2 mol/L stock into a 50 mL flask, and add water to the mark.",
    "Combine the flasks, and mix well.",
    "Keep back 15 mL for the dilutions below. That includes a pipette rinse of 5 mL.",
    "Acid, 0.002 mol/L 500 mL",
    "Measure 10 mL of the 0.1 mol/L solution into a 500 mL flask, and add water to the mark.",
  ]
}

test "every opened bottle is gathered, and each solution names the one that it comes from" {
  tab = open_with(stocked_exam, at: "Preparation")
  expect tab.texts(css(".gather li")) == [
    "Acid, 2 mol/L 67.5 mL",
    "Acid, 0.1 mol/L 340 mL",
    "Base, 1 g/L 40 mL",
    "Base, 0.2 g/L 130 mL",
  ]

  // The water is 187.5 + 225 + 125 mL. Nothing is kept back of the acid that's poured out, since
  // its dilution goes back to the bottle.
  expect tab.texts(css(".gather dd"))[1..] == ["3 × 250 mL", "0.6 L, and more for washing"]
  expect tab.texts(css(".jobs :is(h4, p)")) == [
    "Acid, 0.5 mol/L 250 mL",
    "Measure 62.5 mL of the 2 mol/L stock into a 250 mL flask, and add water to the mark.",
    "Acid, 0.1 mol/L 310 mL",
    "Pour out 310 mL of the 0.1 mol/L stock, just as it comes.",
    "Acid, 0.01 mol/L 250 mL",
    "Measure 25 mL of the 0.1 mol/L stock into a 250 mL flask, and add water to the mark.",
    "Base, 1 g/L 40 mL",
    "Pour out 40 mL of the 1 g/L stock, just as it comes.",
    "Base, 0.1 g/L 250 mL",
    "Measure 125 mL of the 0.2 g/L stock into a 250 mL flask, and add water to the mark.",
  ]
}

test "with only tiny flasks, it fills many, and warns of an aliquot that's too small" {
  tab = open_small_exam(at: "Preparation")
  expect tab.count(css(".jobs .danger")) == 0
  for size in [25, 50, 250, 500, 1000] { tab.click("{size} mL flask") }
  expect tab.is_visible(
    "Measure 0.5 mL of the 0.1 mol/L solution into each of 12 flasks of 25 mL, and add water to the mark."
  )
  expect tab.count(css(".jobs .danger")) == 1

  // The dye takes 1 and 5 flasks, and the acid 41 and 12.
  expect tab.texts(css(".gather dd"))[1] == "59 × 25 mL"
  expect tab.count(css(".jobs p", text: "Combine the flasks, and mix well.")) == 3
}

test "a bench gets each task's portions with their rinses, and its pieces" {
  tab = open_small_exam(at: "Preparation")
  expect tab.is_visible("Set out 5 benches")
  expect tab.texts(css(".bench :is(h4, li)")) == [
    "Titration",
    "Acid, 0.1 mol/L 60 mL",
    "Dye, 1 % 2 mL",
    "Burette 1",
    "Filter paper (consumable) 3",
    "Kinetics",
    "Acid, 0.1 mol/L 25 mL",
    "Acid, 0.002 mol/L 25 mL",
    "Dye, 0.01 % 10 mL",
    "Burette 1",
  ]
  expect tab.has_text(css("#routine"), "covers 2 repeats of each task. Between sittings")

  enter(tab, "Sittings", "1")
  enter(tab, "Repeat attempts", "0")
  expect tab.texts(css("#routine"))
    == ["These amounts are for one student, and include the rinses."]
}

test "each rinse goes only to the solutions that are measured that way" {
  tab = open_small_exam(at: "Preparation")
  enter(tab, "Burette rinse", "20")
  enter(tab, "Pipette rinse", "1.5")
  expect tab.texts(css(".bench b")).filter(amount => amount.ends_with("mL"))
    == ["70 mL", "2 mL", "25 mL", "21.5 mL", "10 mL"]
}

test "the heading says who comes to the sittings" {
  tab = open_small_exam(at: "Preparation")
  tab.type("Who comes", "Everyone sits every time")
  expect tab.is_visible("Mock exam · 10 students at each of 2 sittings")
  enter(tab, "Sittings", "1")
  expect tab.is_visible("Mock exam · 10 students in one sitting")
}

test "a printout has the sheet and any shortfall, but none of the controls" {
  tab = open_small_exam()
  tab.click("Brine")
  show(tab, "Preparation")
  controls = ["Students", "Exam title", "Print", role(:tab, "Order")]
  expect controls.all(control => tab.is_visible(control))

  tab.set_printing(true)
  expect tab.is_visible("Preparation sheet") and tab.is_visible(css(".shortfalls"))
  expect not controls.any(control => tab.is_visible(control))
}

test "what's kept back includes the pipette's rinse, and says so if there is one" {
  tab = open_page(at: "Preparation")
  expect tab.is_visible(
    "Keep back 42.5 mL for the dilutions below. That includes a pipette rinse of 5 mL."
  )
  expect tab.is_visible(
    "This is only for the dilutions below, which take 105 mL. That includes a pipette rinse of 5 mL."
  )

  enter(tab, "Pipette rinse", "0")
  expect tab.is_visible("Keep back 37.5 mL for the dilutions below.")

  // Without the students' rinses, their ascorbic acid fits in a flask of half the size.
  expect tab.is_visible("This is only for the dilutions below, which take 50 mL.")
}
