// What the number fields accept, and what they say when they refuse an entry.
import test_tabs { BrowserTab, css, open_tab, role }
import ./helpers { enter, open_page, open_small_exam, open_with, small_exam_with_jar, total }

with test_tabs

fn says(tab: BrowserTab, words: Str) -> Bool { tab.has_text(css("body"), words) }

test "a number that's refused is told what's accepted" {
  tab = open_tab("/")
  enter(tab, "Students", "501")
  expect says(tab, "Students: Enter a whole number from 1 to 500.")
  enter(tab, "Steepest dilution", "200")
  expect says(tab, "Steepest dilution: Enter a whole number from 10 to 100.")
  expect total(tab) == "€289.50"
}

test "a comma in a price or a volume is a decimal mark, unless it could be read both ways" {
  tab = open_page(at: "Shelf")
  enter(tab, "Price of Starch, 1 %", "1,250")
  expect total(tab) == "€289.50" and tab.value("Price of Starch, 1 %") == "6.20"
  enter(tab, "Price of Starch, 1 %", "2,50")
  expect total(tab) == "€285.80"
  enter(tab, "Burette rinse", "2,5")
  tab.reload()
  expect tab.value("Burette rinse") == "2.50"
}

// `button` opens the field's editor, if it's in one.
data Field { label: Text, least: Text, most: Text, places: Int, button: Text }

fn field(label: Str, least: Str, most: Str, places: Int, button: Str = "") -> Field {
  Field { label, least, most, places, button }
}

const number_fields: List<Field> = [
  field("Students", "1", "500", 0),
  field("Sittings", "1", "20", 0),
  field("Repeat attempts", "0", "300", 0),
  field("Burette rinse", "0", "100", 2),
  field("Pipette rinse", "0", "100", 2),
  field("Steepest dilution", "10", "100", 0),
  field("Smallest weighing", "0.01", "10", 3),
  field("Price of Salt, solid", "0", "10000000", 2),
  field("Salt, solid in store", "0", "1000000", 3),
  field("Price of Acid, 2 mol/L", "0", "10000000", 2),
  field("Acid, 2 mol/L in store", "0", "1000000", 2),
  field("Price of Burette", "0", "10000000", 2),
  field("Burette in store", "0", "1000000", 0),
  field("Strength of bottle 1", "0.000001", "1000", 6, button: "Edit Acid"),
  field("Size of bottle 1", "1", "25000", 2, button: "Edit Acid"),
  field("Price of bottle 1", "0", "10000000", 2, button: "Edit Acid"),
  field("Amount in store of bottle 1", "0", "1000000", 2, button: "Edit Acid"),
  field("Size of the jar", "0.1", "25000", 3, button: "Edit Salt"),
  field("Price of the jar", "0", "10000000", 2, button: "Edit Salt"),
  field("Solid in store", "0", "1000000", 3, button: "Edit Salt"),
  field("Purity", "1", "100", 2, button: "Edit Salt"),
  field("Molar mass", "1", "10000", 3, button: "Edit Salt"),
  field("Dissolves to", "0.000001", "1000", 6, button: "Edit Salt"),
  field("Pieces in a pack", "1", "10000", 0, button: "Edit Filter paper"),
  field("Price of a pack", "0", "10000000", 2, button: "Edit Filter paper"),
  field("Pieces in store", "0", "1000000", 0, button: "Edit Filter paper"),
  field("Strength of solution 1", "0.000001", "1000", 6, button: "Edit Titration"),
  field("Volume of solution 1", "0.01", "1000", 2, button: "Edit Titration"),
  field("Number of item 1", "1", "100", 0, button: "Edit Titration"),
]

// Returns what the browser has saved afterward.
fn Field.enter(self, tab: BrowserTab, text: Str) -> Text? {
  if @button != "" and not tab.is_visible(role(:dialog)) { tab.click(@button) }
  enter(tab, @label, text)
  tab.stored(:local, "exam")
}

fn Field.open(self) -> BrowserTab {
  if @button == "Edit Titration" { return open_small_exam() }
  tab = open_with(small_exam_with_jar(), at: "Shelf")
  tab
}

fn Field.message(self) -> Text {
  range = "from {@least} to {@most}"
  if @places == 0 { return "{@label}: Enter a whole number {range}." }
  "{@label}: Enter a number {range}, with up to {@places} decimal places and no thousands mark."
}

test "every number field says what it accepts, and does accept both ends of that" {
  set_time_limit(5m)
  tried = number_fields[each(0..number_fields.size)]
  tab = tried.open()
  before = tab.stored(:local, "exam")
  expect not says(tab, tried.message())
  expect tried.enter(tab, "{tried.most}1") == before and says(tab, tried.message())

  at_most = tried.enter(tab, tried.most)
  expect at_most != before and tried.enter(tab, tried.least) != at_most
}

test "every field that takes decimals reads a comma as a strength does" {
  set_time_limit(5m)
  decimal_fields = number_fields.filter(other => other.places > 0)
  tried = decimal_fields[each(0..decimal_fields.size)]
  tab = tried.open()
  with_point = tried.enter(tab, "2.75")
  before = tried.enter(tab, "3")
  expect before != with_point
  expect tried.enter(tab, "1,000") == before and says(tab, tried.message())
  expect tried.enter(tab, "2,75") == with_point
}
