import test_tabs { BrowserTab, css, open_blank_tab, open_tab }
import ../helpers {
  choose_source, enter, in_box, open_carbonate, open_file, open_pouring, open_small_exam, order_row,
  pick_flask, recipe, show, total,
}
import ../rules/shelf { Chemical, Stock }

with test_tabs

const iodine = "Iodine, 0.005 mol/L"

fn sample_with(solution: Str, size: Str) -> BrowserTab {
  tab = open_tab("/")
  pick_flask(tab, solution, size)
  tab
}

// The flasks that a solution fills, and then any note about its pick.
fn flasks_and_note(tab: BrowserTab, solution: Str) -> List<Text> {
  in_box(tab, solution, ".flasks, .set-aside.flask")
}

fn expect_iodine_in_500s(tab: BrowserTab) {
  expect in_box(tab, iodine, ".flasks, .set-aside.flask, li.left_over, option:checked")
    == ["3 × 500 mL", "Left over 30", "500 mL"]
  expect recipe(tab, iodine) == [
    "Measure 50 mL of the 0.05 mol/L stock into each of 3 flasks of 500 mL, and add water to the mark.",
    "Combine the flasks, and mix well.",
  ]
  expect tab.is_visible("8 × 250 mL, 4 × 500 mL, 4 × 1000 mL")
  expect tab.texts(css(".gather li")).has("Iodine, 0.05 mol/L 155 mL")

  // The flasks hold 8000 mL, of which 1217.5 mL is aliquots.
  expect tab.is_visible("6.8 L, and more for washing")
  expect order_row(tab, "stocks", "Iodine, 0.05 mol/L").needed == "155 mL"
    and total(tab) == "€289.50"
}

test "each solution that's made in flasks has a field, with Automatic and the shelf's sizes" {
  tab = open_small_exam()
  expect in_box(tab, "Dye, 0.1 %", "option")
    == ["Automatic", "50 mL", "250 mL", "500 mL", "1000 mL"]
  expect tab.texts(css(".solution:has([aria-label^='Flask for']) h3"))
    == ["0.1 %", "0.01 %", "0.1 mol/L", "0.002 mol/L"]
  expect tab.texts(css(".solution option:checked")) == List.filled(4, Text("Automatic"))
}

test "a pick is followed, after a reload, after its chemical is saved and in another browser" {
  set_time_limit(3m)
  tab = sample_with(iodine, "500 mL")
  expect_iodine_in_500s(tab)
  tab.reload()
  expect_iodine_in_500s(tab)

  show(tab, "Shelf")
  tab.click("Edit Iodine")
  tab.click("Save")
  expect_iodine_in_500s(tab)

  tab.click("Save to a file")
  other = open_tab("/", browser: "colleague")
  open_file(other, tab.downloads()[0].text())
  other.click("Replace")
  expect_iodine_in_500s(other)
}

test "a pick stays when the students change, until Automatic forgets it, which can be undone" {
  set_time_limit(3m)
  tab = sample_with(iodine, "500 mL")
  tab.click("One student more")
  expect flasks_and_note(tab, iodine) == ["4 × 500 mL"]
  tab.click("One student fewer")
  pick_flask(tab, iodine, "Automatic")
  expect flasks_and_note(tab, iodine) == ["1 × 2000 mL"]
  tab.click("Undo")
  expect_iodine_in_500s(tab)
}

test "a pick is set aside while its size is off the shelf" {
  set_time_limit(3m)
  tab = sample_with(iodine, "500 mL")
  tab.click("500 mL flask")
  expect in_box(tab, iodine, ".flasks, .set-aside.flask, option:checked") == [
    "1 × 2000 mL",
    "500 mL",
    "Your pick of 500 mL is set aside, because that size isn't on the shelf.",
  ]
  expect total(tab) == "€292.40"
  tab.click("500 mL flask")
  expect_iodine_in_500s(tab)
}

test "a pick that's set aside can be forgotten" {
  tab = open_small_exam()
  pick_flask(tab, "Acid, 0.002 mol/L", "250 mL")
  tab.click("250 mL flask")
  pick_flask(tab, "Acid, 0.002 mol/L", "Automatic")
  expect in_box(tab, "Acid, 0.002 mol/L", "option, .set-aside.flask")
    == ["Automatic", "50 mL", "500 mL", "1000 mL"]
  tab.click("250 mL flask")
  expect flasks_and_note(tab, "Acid, 0.002 mol/L") == ["1 × 500 mL"]
}

test "the intermediate that a picked solution comes from follows it" {
  tab = sample_with("Ascorbic acid, 0.005 mol/L", "250 mL")
  expect recipe(tab, "Ascorbic acid, 0.005 mol/L")[0]
    == "Measure 25 mL of the 0.05 mol/L solution into each of 3 flasks of 250 mL, and add water to the mark."
  expect recipe(tab, "Ascorbic acid, 0.05 mol/L") == [
    "Measure 10 mL of the 0.5 mol/L stock into a 100 mL flask, and add water to the mark.",
    "This is only for the dilutions below, which take 80 mL. That includes a pipette rinse of 5 mL.",
  ]
  expect order_row(tab, "stocks", "Ascorbic acid, 0.5 mol/L").needed == "15 mL"
}

test "an intermediate's picked flasks cover the pipette's rinse" {
  tab = sample_with("Ascorbic acid, 0.05 mol/L", "100 mL")
  expect recipe(tab, "Ascorbic acid, 0.05 mol/L") == [
    "Measure 10 mL of the 0.5 mol/L stock into each of 2 flasks of 100 mL, and add water to the mark.",
    "Combine the flasks, and mix well.",
    "This is only for the dilutions below, which take 105 mL. That includes a pipette rinse of 5 mL.",
  ]
  expect order_row(tab, "stocks", "Ascorbic acid, 0.5 mol/L").needed == "25 mL"
}

test "a flask that's larger than it need be can take another bottle" {
  tab = sample_with("Potassium iodide, 0.1 mol/L", "2000 mL")
  expect recipe(tab, "Potassium iodide, 0.1 mol/L")
    == ["Measure 400 mL of the 0.5 mol/L stock into a 2000 mL flask, and add water to the mark."]
  iodide = order_row(tab, "stocks", "Potassium iodide, 0.5 mol/L")
  expect (iodide.needed, iodide.order) == ("405 mL", "2 × 250 mL bottle")
  expect total(tab) == "€308.20"
}

test "a pick stays when the source changes" {
  citric = "Citric acid, 0.1 mol/L"
  tab = sample_with(citric, "250 mL")
  expect recipe(tab, citric)[0]
    == "Measure 50 mL of the 0.5 mol/L stock into each of 4 flasks of 250 mL, and add water to the mark."
  choose_source(tab, citric, "From the jar")
  expect recipe(tab, citric)[0]
    == "Weigh 5.254 g of the solid into each of 4 flasks of 250 mL, dissolve it, and add water to the mark."
  row = order_row(tab, "solids", "Citric acid, solid (100% pure, 210.14 g/mol)")
  expect row.needed == "21.016 g" and total(tab) == "€283.90"
}

test "a pick is set aside while there'd be too little to weigh, and the jar is still the source" {
  weak = "Carbonate, 0.001 mol/L"
  tab = open_carbonate()
  pick_flask(tab, weak, "100 mL")
  expect in_box(tab, weak, ".flasks, .set-aside.flask, option:checked") == [
    "1 × 1000 mL",
    "Automatic",
    "100 mL",
    "Your pick of 100 mL is set aside, because each flask would take less than the smallest weighing.",
  ]
  expect recipe(tab, weak)[0].starts_with("Weigh 0.106 g of the solid")
  enter(tab, "Smallest weighing", "0.01")
  expect flasks_and_note(tab, weak) == ["1 × 100 mL"]
}

test "a pick is set aside while its aliquot is under 1 mL, unless there's no larger flask" {
  acid = Chemical { name: "Acid", stocks: [Stock { strength: 1, size: 100, price: 1 }] }
  tab = open_pouring(acid, [0.02])
  tab.click("25 mL flask")
  pick_flask(tab, "Acid, 0.02 mol/L", "25 mL")
  expect flasks_and_note(tab, "Acid, 0.02 mol/L") == [
    "1 × 100 mL",
    "Your pick of 25 mL is set aside, because each flask would take under 1 mL, which is too little to measure well.",
  ]

  for size in [50, 100, 250, 500, 1000, 2000] { tab.click("{size} mL flask") }
  expect flasks_and_note(tab, "Acid, 0.02 mol/L") == ["4 × 25 mL"]
  expect recipe(tab, "Acid, 0.02 mol/L").last()?.starts_with("That's too little") == true
}

test "a pick is set aside while the stock is poured out as supplied" {
  stocks = [
    Stock { strength: 0.1, size: 100, price: 1 },
    Stock { strength: 1, size: 100, price: 1 },
  ]
  solution = "Acid, 0.1 mol/L"
  tab = open_pouring(Chemical { name: "Acid", stocks }, [0.1])
  choose_source(tab, solution, "From the 1 mol/L stock")
  pick_flask(tab, solution, "50 mL")
  choose_source(tab, solution, "From the 0.1 mol/L stock")
  expect not tab.is_visible("Flask for {solution}")
  expect flasks_and_note(tab, solution) == [
    "As supplied",
    "Your pick of 50 mL is set aside, because the stock is poured out as supplied.",
  ]

  choose_source(tab, solution, "From the 1 mol/L stock")
  expect flasks_and_note(tab, solution) == ["2 × 50 mL"]
}

test "two tabs' picks are both kept" {
  tab = open_small_exam()
  other = open_tab("/")
  pick_flask(tab, "Acid, 0.1 mol/L", "500 mL")
  pick_flask(other, "Acid, 0.002 mol/L", "50 mL")
  expect flasks_and_note(tab, "Acid, 0.1 mol/L") + flasks_and_note(tab, "Acid, 0.002 mol/L")
    == ["3 × 500 mL", "6 × 50 mL"]
}

test "a size is picked in a language whose decimal mark is a comma" {
  tab = open_blank_tab()
  tab.set_language("de")
  tab.visit("/")
  pick_flask(tab, iodine, "250 mL")
  expect flasks_and_note(tab, iodine) == ["6 × 250 mL"]
}
