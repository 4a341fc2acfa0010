// What the page tests share: first the steps, then what they read back, and then the exams.
import json
import test_tabs { BrowserTab, css, open_blank_tab, open_tab, role }
import ./rules/exam { Exam }
import ./rules/lab { Lab }
import ./rules/settings { Settings }
import ./rules/shelf { Chemical, Jar, Stock }
import ./rules/tasks { Portion, PortionSize, Task }
import ./rules/units { Strength }

// Goes to one of the page's tabs, such as "Order".
pub fn show(tab: BrowserTab, label: Str) { tab.click(role(:tab, label)) }

// Types in a field that acts only once its entry is finished.
pub fn enter(tab: BrowserTab, field: Str, text: Str) {
  tab.type(field, text)
  tab.press("enter")
}

pub fn open_file(tab: BrowserTab, text: Str) {
  tab.add_file("exam.json", "application/json", text.bytes)
  tab.type(css("input[type=file]"), "exam.json")
}

pub fn choose_source(tab: BrowserTab, solution: Str, source: Str) {
  show(tab, "Dilutions")
  tab.type("Source of {solution}", source)
}

pub fn pick_flask(tab: BrowserTab, solution: Str, size: Str) {
  show(tab, "Dilutions")
  tab.type("Flask for {solution}", size)
}

// Opens a chemical's editor from its jar's row. Each of its bottles has a button of the same name.
pub fn edit_jar(tab: BrowserTab, chemical: Str) {
  show(tab, "Shelf")
  tab.click(css("tr:has([aria-label$='solid in store']) [aria-label='Edit {chemical}']"))
}

// Tabs as far as the control `last`, and names every text field in the element `within`.
pub fn text_fields(tab: BrowserTab, within: Str, last: Str) -> List<Text> {
  fields = "{within} input:not([type])"
  var names = List<Text>()
  while not tab.is_focused(last) {
    if tab.count(css("{fields}:focus")) == 1 { names.push(tab.name_of(css(":focus"))) }
    tab.press("tab")
  }

  expect names.size == tab.count(css(fields))
  names
}

pub fn total(tab: BrowserTab) -> Text { tab.texts(css("#total")).join("") }

// The text of some parts of a solution's box on Dilutions. The box is found by its fields' labels.
pub fn in_box(tab: BrowserTab, solution: Str, parts: Str) -> List<Text> {
  show(tab, "Dilutions")
  tab.texts(css(".solution:has([aria-label$=' {solution}']) :is({parts})"))
}

// The sentences of one solution's recipe.
pub fn recipe(tab: BrowserTab, solution: Str) -> List<Text> {
  show(tab, "Preparation")
  at = tab.texts(css(".jobs h4")).find_where(it => it.starts_with(solution)) else panic("it's made")
  tab.texts(css(".jobs li:nth-child({at + 1}) p"))
}

// The sentences of every recipe, from the top of the sheet.
pub fn all_recipes(tab: BrowserTab) -> List<Text> {
  show(tab, "Preparation")
  tab.texts(css(".jobs p"))
}

// A line of the order, as it's shown.
pub data OrderRow { name: Text, needed: Text, in_store: Text, order: Text, price: Text, cost: Text }

// `section` is "stocks", "solids", "glassware" or "consumables".
pub fn order_rows(tab: BrowserTab, section: Str) -> List<OrderRow> {
  // On paper there are no tabs to press.
  if tab.is_visible(role(:tab, "Order")) { show(tab, "Order") }
  cells = tab.texts(css(".order.{section} td")).filter(cell => cell != "")
  cells.chunks(6).map(row => {
    [name, needed, in_store, order, price, cost] = row else panic("a row has six cells")
    OrderRow { name, needed, in_store, order, price, cost }
  })
}

pub fn order_row(tab: BrowserTab, section: Str, name: Str) -> OrderRow {
  order_rows(tab, section).first_where(row => row.name == name) else panic("“{name}” isn't ordered")
}

// All of a section's cells, with a bar between each and the next.
pub fn order_cells(tab: BrowserTab, section: Str) -> Text {
  order_rows(tab, section)
    .map(row => [row.name, row.needed, row.in_store, row.order, row.price, row.cost].join(" | "))
    .join(" | ")
}

pub fn kept_in(tab: BrowserTab) -> Exam {
  json.decode<Exam>(tab.stored(:local, "exam") else panic("an exam is kept"))
}

// Opens the page on the sample, or on whatever another tab has saved, and goes to the tab `at`.
pub fn open_page(at: Str) -> BrowserTab {
  tab = open_tab("/")
  show(tab, at)
  tab
}

// Opens the page on an exam that's small enough to work out by hand. It has 10 attempts, 2 repeats
// and 5 benches, and its rinses are 10 mL for a burette and 5 mL for a pipette.
//
//   Solution      Students             Dilutions   Made         From
//   Acid 0.002    240 + 50 = 290       0           500          10 mL of the 0.1
//   Acid 0.1      900 + 100 = 1000     10          1000 + 50    52.5 mL of the stock of 2
//   Dye 0.01      120                  0           250          25 mL of the 0.1
//   Dye 0.1       0                    25          50           5 mL of the stock of 1
//   Dye 1         24                   0           as supplied  24 mL of the stock of 1
//
// Each stock needs 5 mL more to rinse with. The order is 2 bottles of acid at 7.50, none of the
// dye, 7 burettes at 30, and 2 packs of filter paper at 4.25, which comes to 233.50.
pub fn open_small_exam(at: Str? = none) -> BrowserTab { open_with(small_exam, at: at) }

pub fn open_with(saved: Str, at: Str? = none) -> BrowserTab {
  tab = open_blank_tab()
  tab.store(:local, "exam", saved)
  tab.visit("/")
  if at is some(label) { show(tab, label) }
  tab
}

// The small exam's salt has a jar in place of its bottle. Only "Brine" uses it, which isn't picked.
pub fn small_exam_with_jar() -> Text {
  jar = `{"size": 250, "price": 4, "in_store": 20, "purity": 98, "molar_mass": 58.44, "dissolves_to": 5}`
  small_exam.replace(`"stocks": [{"strength": 0.5, "size": 500, "price": 3}]`, `"jar": ` + jar)
}

pub const small_exam: Str = embed "small_exam.json"

// An exam that opens two bottles of each chemical, and whose store covers some of each section. It
// has 7 attempts, 1 repeat and 3 benches.
//
//   Solution      Students           Made         From
//   Acid 0.5      160                250          62.5 mL of the stock of 2
//   Acid 0.1      240 + 70 = 310     as supplied  310 mL of the stock of 0.1
//   Acid 0.01     80 + 35 = 115      250          25 mL of the stock of 0.1
//   Base 1        40                 as supplied  40 mL of the stock of 1
//   Base 0.1      200                250          125 mL of the stock of 0.2
//
// Each stock but the base of 1 needs 5 mL more to rinse with. The order is 1 bottle of acid at 6
// and 2 at 4, 2 of the base at 3.50, 3 pipettes at 5.50, and 3 packs of strips at 1.25, which comes
// to 41.25.
pub const stocked_exam: Str = embed "stocked_exam.json"

// Opens an exam in which 10 students, in one sitting and with no repeats, are each poured `volume`
// of every one of the strengths.
pub fn open_pouring(
  chemical: Chemical,
  strengths: [Strength],
  volume: PortionSize = 10,
) -> BrowserTab {
  var lab = Lab()
  lab.save_chemical("it", chemical)
  portions = strengths.map(strength => Portion { chemical: "it", strength, volume })
  lab.save_task("task", Task { title: "Task", portions })
  settings = Settings { students: 10, sittings: 1, repeat_percent: 0 }
  open_with(json.encode(Exam { title: "", currency: "USD", settings, lab }))
}

// It takes 49.885 g in a 2000 mL flask, and 6.236 g in a 250 mL flask.
pub fn open_thiosulfate() -> BrowserTab {
  jar = Jar { size: 25, price: 6, purity: 99.5, molar_mass: 248.18, dissolves_to: 2 }
  open_pouring(Chemical { name: "Thiosulfate", jar }, [0.1], volume: 220)
}

// The 0.5 mol/L takes 5.3 g, the 0.01 takes 10 mL of the bottle, and the 0.001 takes 0.106 g.
pub fn open_carbonate() -> BrowserTab {
  stock = Stock { strength: 0.1, size: 500, price: 12 }
  jar = Jar { size: 100, price: 5, molar_mass: 105.99, dissolves_to: 1 }
  open_pouring(Chemical { name: "Carbonate", stocks: [stock], jar }, [0.5, 0.01, 0.001])
}

pub const changed_elsewhere: Str =
  "Another tab has changed this. Save again to keep your version, or cancel to keep that one."
