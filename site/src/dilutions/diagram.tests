import json
import test_tabs { BrowserTab, css }
import ../helpers {
  choose_source, edit_jar, enter, in_box, open_carbonate, open_page, open_small_exam,
  open_thiosulfate, open_with, show, stocked_exam, total,
}
import ../rules/exam { Exam }
import ../rules/lab { Lab }
import ../rules/routes { Choice }
import ../rules/settings { Settings }
import ../rules/shelf { Chemical, Jar, Stock }
import ../rules/tasks { Portion, Task }
import ../rules/units { Concentration }

with test_tabs

test "each solution branches from its source, with what it draws and the flasks it fills" {
  tab = open_small_exam(at: "Dilutions")
  expect tab.texts(css(".family h2")) == ["Dye", "Acid"]
  expect tab.texts(css(".stock :is(b, small)"))
    == ["1 %", "from the store", "2 mol/L", "buy 2 × 25 mL"]
  expect tab.texts(css(".solution h3")) == ["1 %", "0.1 %", "0.01 %", "0.1 mol/L", "0.002 mol/L"]
  expect tab.texts(css(".branches .branches h3")) == ["0.01 %", "0.002 mol/L"]
  expect tab.texts(css(".intermediate h3")) == ["0.1 %"]
  expect tab.texts(css(".pipe")) == ["24", "5", "25", "52.5", "10"]
  expect tab.texts(css(".flasks"))
    == ["As supplied", "1 × 50 mL", "1 × 250 mL", "1 × 1000 mL + 1 × 50 mL", "1 × 500 mL"]
}

test "each opened bottle has a tree of its own" {
  tab = open_with(stocked_exam, at: "Dilutions")
  expect tab.texts(css(".stock :is(b, small), .pipe, .solution h3")).join(" | ")
    == "2 mol/L | buy 1 × 100 mL | 62.5 | 0.5 mol/L | "
      + "0.1 mol/L | buy 2 × 250 mL | 310 | 0.1 mol/L | 25 | 0.01 mol/L | "
      + "1 g/L | from the store | 40 | 1 g/L | "
      + "0.2 g/L | buy 2 × 100 mL | 125 | 0.1 g/L"
}

test "the shares of a solution add up to its flasks, and the bar is drawn to match" {
  tab = open_small_exam(at: "Dilutions")
  acid = ".family:last-child .tree > .branches > li > .solution"
  expect tab.texts(css("{acid} .shares li"))
    == ["Attempts 750", "Rinsing 100", "Repeats 150", "Dilutions 15", "Left over 35"]
  expect tab.attribute(css("{acid} .bar .attempts"), "style")?.contains("71.4%") == true
  expect tab.attribute(css("{acid} .bar .left_over"), "style")?.contains("3.3%") == true
}

test "the pipette's rinse is in the dilutions' share, and isn't left over or on a branch" {
  tab = open_page(at: "Dilutions")
  intermediate = "Ascorbic acid, 0.05 mol/L"
  expect in_box(tab, intermediate, ".shares li") == ["Dilutions 105", "Left over 145"]
  expect tab.attribute(css(".intermediate .bar .dilutions"), "style")?.contains("42%") == true
  expect tab.texts(css(".family:has(.intermediate) .pipe")) == ["25", "100"]
  expect in_box(tab, "Brilliant Blue, 0.1 g/L", ".shares li")
    == ["Attempts 24", "Rinsing 60", "Repeats 6", "Dilutions 42.5", "Left over 117.5"]

  tab.type("Flask for Ascorbic acid, 0.005 mol/L", "250 mL")
  expect in_box(tab, intermediate, ".shares li") == ["Dilutions 80", "Left over 20"]
  enter(tab, "Pipette rinse", "0")
  expect in_box(tab, intermediate, ".shares li") == ["Dilutions 50"]
  expect tab.texts(css(".intermediate .flasks")) == ["1 × 50 mL"]
}

test "allowing a steeper step does away with the intermediate" {
  tab = open_small_exam(at: "Dilutions")
  enter(tab, "Steepest dilution", "100")
  expect tab.count(css(".intermediate")) == 0
  expect tab.texts(css(".pipe")) == ["52.5", "10", "24", "2.5"]
}

test "a solution can be made from another, which then grows to cover it" {
  tab = open_page(at: "Dilutions")
  field = "Source of Brilliant Blue, 0.002 g/L"
  expect tab.texts(css(".family:first-child .pipe")) == ["5", "20", "12.5", "5"]

  // 250 mL at 0.002 takes 100 mL at 0.005. With the students' 150 mL and a rinse, that needs 500.
  tab.focus(field)
  tab.type(field, "From the 0.005 g/L solution")
  expect tab.texts(css(".family:first-child .pipe")) == ["5", "20", "25", "100"]
  expect tab.is_focused(field)

  tab.click("One student more")
  expect tab.texts(css(".family:first-child .branches .branches .branches h3")) == ["0.002 g/L"]
}

test "a long chain of dilutions isn't cut off" {
  tab = open_small_exam()
  tab.click("Edit Kinetics")
  tab.type("Strength of solution 2", "0.000002")
  tab.click("Save")
  show(tab, "Dilutions")
  for width in [390, 900, 1280, 1700] {
    tab.resize(width, 900)
    expect not tab.overflows_horizontally(css(".family:first-child"))
    expect not tab.overflows_horizontally(css(".family:last-child"))
  }
}

fn trees(tab: BrowserTab) -> Text {
  show(tab, "Dilutions")
  tab.texts(css(".stock :is(b, small), .pipe, .solution h3")).join(" | ")
}

test "a jar is drawn with its solutions, and with the grams for all their flasks" {
  expect trees(open_thiosulfate()) == "Solid | buy 3 × 25 g | 56.121 g | 0.1 mol/L"
  expect trees(open_carbonate())
    == "0.1 mol/L | buy 1 × 500 mL | 10 | 0.01 mol/L | "
      + "Solid | buy 1 × 100 g | 5.3 g | 0.5 mol/L | 0.106 g | 0.001 mol/L"
}

test "a weighed solution can be chosen as a source, for as long as there's a jar" {
  tab = open_carbonate()
  choose_source(tab, "Carbonate, 0.01 mol/L", "From the 0.5 mol/L solution")
  expect trees(tab)
    == "Solid | buy 1 × 100 g | 13.249 g | 0.5 mol/L | 2 | 0.01 mol/L | 0.106 g | 0.001 mol/L"
  show(tab, "Preparation")
  expect tab.texts(css(".gather li")) == ["Carbonate, solid (100% pure, 105.99 g/mol) 13.355 g"]
    and total(tab) == "$5.00"
  expect tab.texts(css(".jobs li:first-child p")) == [
    "Weigh 13.249 g of the solid into a 250 mL flask, dissolve it, and add water to the mark.",
    "Keep back 7 mL for the dilutions below. That includes a pipette rinse of 5 mL.",
  ]

  edit_jar(tab, "Carbonate")
  tab.click("Remove the jar")
  tab.click("Save")
  expect tab.texts(css(".shortfalls li"))
    == ["Carbonate, 0.5 mol/L: the strongest stock on the shelf is only 0.1 mol/L."]
  expect trees(tab) == "0.1 mol/L | buy 1 × 500 mL | 25 | 0.01 mol/L | 10 | 0.001 mol/L"

  tab.click("Undo")
  expect total(tab) == "$5.00"
}

test "the jar holds as a choice only while the balance can weigh the solution" {
  tab = open_carbonate()
  choose_source(tab, "Carbonate, 0.01 mol/L", "From the jar")
  expect total(tab) == "$5.00"

  // The largest flask would take 2.12 g.
  enter(tab, "Smallest weighing", "2.12")
  expect total(tab) == "$17.00"
  enter(tab, "Smallest weighing", "2.119")
  expect total(tab) == "$5.00"
}

// Each solution is made from the one before, which is 0.001 mol/L stronger.
fn open_chain(length: Int, is_weighed: Bool = false) -> BrowserTab {
  strengths: List<Strength> = List.filled_by(length, at => Concentration.units(999_000 - 1000 * at))
  choices = List.filled_by(length - 1, at => {
    Choice { strength: strengths[at + 1], source: :solution(strengths[at]) }
  })

  var lab = Lab()
  stock = Stock { strength: 1, size: 100, price: 1 }
  jar = Jar { size: 100, price: 1, molar_mass: 100, dissolves_to: 1 }
  acid = Chemical { name: "Acid", choices }
  lab.save_chemical(
    "acid",
    if is_weighed { Chemical { ..acid, jar } } else { Chemical { ..acid, stocks: [stock] } },
  )
  portions = strengths.map(strength => Portion { chemical: "acid", strength, volume: 1 })
  lab.save_task("series", Task { title: "Series", portions })
  tab = open_with(json.encode(Exam { title: "", currency: "USD", settings: Settings {}, lab }))

  // Asking about layout moves the test to Chromium, whose stack is the one that matters.
  expect not tab.overflows_horizontally(css("html"))
  show(tab, "Dilutions")
  tab
}

test "a chain of hundreds of dilutions is drawn" {
  set_time_limit(3m)
  expect open_chain(400).count(css(".solution")) == 400
}

test "however long a chain is, each solution is drawn once, in order, and at most 20 levels deep" {
  set_time_limit(3m)
  length = each(1, 20, 21, 40, 45)
  tab = open_chain(length)
  expect tab.texts(css(".solution h3")).map(heading => Concentration.read(heading.cut(' ').0))
    == List.filled_by(length, at => some(Concentration.units(999_000 - 1000 * at)))
  expect tab.count(css(".branches ".repeat(21))) == 0

  roots: List<Text> = ["1 mol/L", "0.98 mol/L", "0.96 mol/L"]
  expect tab.texts(css(".tree > .stock b")) == roots[..length.ceil_div(20)]
}

test "a long chain that starts from a jar goes on in another tree too" {
  set_time_limit(3m)
  tab = open_chain(21, is_weighed: true)
  expect tab.count(css(".solution")) == 21
  expect tab.texts(css(".tree > .stock b")) == ["Solid", "0.98 mol/L"]
}
