import test_tabs { css, role }
import ./helpers { enter, open_small_exam, open_with, stocked_exam }

with test_tabs

test "the main figures are those worked out by hand" {
  tab = open_small_exam()
  expect tab.texts(css(".overview dd")) == ["5", "1.9 L", "$23.35", "$233.50"]
}

test "the cost per student is for all their sittings" {
  tab = open_small_exam()
  tab.click("Kinetics")
  tab.type("Who comes", "Everyone sits every time")

  // It takes 3 bottles of acid for 80 mL, 1 of dye for 48 mL, 7 burettes and 3 packs of paper.
  expect tab.texts(css(".overview dd")) == ["2", "1.6 L", "$25.43", "$254.25"]
}

test "a solution that's stronger than any stock is reported" {
  tab = open_small_exam()
  expect tab.count(role(:alert)) == 0
  tab.click("Brine")
  expect tab.texts(css(".shortfalls li"))
    == ["Salt, 3 mol/L: the strongest stock on the shelf is only 0.5 mol/L."]
  expect tab.count(role(:alert)) == 1
}

test "the title is kept" {
  tab = open_small_exam()
  enter(tab, "Exam title", " Final round ")
  tab.reload()
  expect tab.value("Exam title") == "Final round"
}

test "every solution that can't be made is reported, for every chemical" {
  tab = open_with(
    stocked_exam
      .replace(`"strength": 0.1, "volume"`, `"strength": 6, "volume"`)
      .replace(`"strength": 0.5`, `"strength": 5.000001`)
  )
  expect tab.texts(css(".shortfalls li")) == [
    "Acid, 5.000001 mol/L: the strongest stock on the shelf is only 5 mol/L.",
    "Acid, 6 mol/L: the strongest stock on the shelf is only 5 mol/L.",
    "Base, 6 g/L: the strongest stock on the shelf is only 1 g/L.",
  ]
}
