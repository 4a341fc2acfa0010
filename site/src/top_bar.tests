import test_tabs { BrowserTab, css, open_blank_tab, open_tab }
import ./helpers { choose_source, enter, open_file, open_page, open_small_exam, open_with, order_cells, show, small_exam, total }

with test_tabs

test "changes are undone and redone in turn, by button or by key" {
  tab = open_small_exam()
  expect tab.is_disabled("Undo")
  enter(tab, "Sittings", "5")
  tab.click("Titration")
  tab.press("control+z")
  expect tab.is_checked("Titration") and total(tab) == "$53.50"
  tab.click("Undo")
  expect tab.value("Sittings") == "2" and tab.is_disabled("Undo")
  tab.click("Redo")
  tab.press("control+shift+z")
  expect not tab.is_checked("Titration") and tab.is_disabled("Redo")
}

test "Undo can't erase what another tab did" {
  tab = open_small_exam()
  other = open_tab("/")
  tab.click("One student more")
  other.click("One student more")
  expect tab.value("Students") == "12" and tab.is_disabled("Undo")
}

test "a saved file opens in another browser, with its choices" {
  tab = open_page(at: "Dilutions")
  tab.type("Source of Brilliant Blue, 0.002 g/L", "From the 0.005 g/L solution")
  tab.click("Save to a file")
  expect tab.downloads()[0].name == "practice-practical.json"

  other = open_tab("/", browser: "colleague")
  open_file(other, tab.downloads()[0].text())
  other.click("Replace")
  expect other.stored(:local, "exam") == tab.stored(:local, "exam")
}

fn printouts(tab: BrowserTab) -> Text {
  ["Order", "Preparation"]
    .map(shown => {
      show(tab, shown)
      tab.texts(css(".printout")).join("")
    })
    .join("")
}

test "the sample's jar is used once it's chosen, after a reload and in another browser too" {
  set_time_limit(3m)
  tab = open_tab("/")
  expect total(tab) == "€289.50" and not printouts(tab).contains("solid")
  choose_source(tab, "Citric acid, 0.1 mol/L", "From the jar")
  tab.click("Save to a file")

  other = open_tab("/", browser: "colleague")
  open_file(other, tab.downloads()[0].text())
  other.click("Replace")
  tab.reload()
  for browser in [tab, other] {
    expect total(browser) == "€283.90" and not printouts(browser).contains("Citric acid, 0.5")
    expect browser.is_visible(
      "Weigh 21.014 g of the solid into a 1000 mL flask, dissolve it, and add water to the mark."
    )
    expect browser.is_visible("7.5 L, and more for washing")
    expect order_cells(browser, "solids")
      == "Citric acid, solid (100% pure, 210.14 g/mol) | 21.014 g | 0 g | 1 × 100 g jar | €4.60 | €4.60"
  }
}

test "a file that's damaged or breaks a rule changes nothing" {
  texts: List<Text> = [
    "hello",
    "\{}",
    small_exam.replace(`"item": "paper"`, `"item": "missing"`),
    small_exam.replace(`"students": 10`, `"students": 0`),
    small_exam.replace(`"size": 25`, `"size": 0`),
    small_exam.replace("[50, 250, 500, 1000]", "[]"),
  ]
  tab = open_small_exam()
  for text in texts {
    open_file(tab, text)
    expect tab.is_visible("That file isn't an exam that was saved from this page.")
    expect total(tab) == "$233.50" and tab.is_disabled("Undo")
    tab.reload()
  }
}

test "a file's jar needs a purity, and a molar mass if its chemical is in mol/L" {
  (name, fields, is_read) = each(
    ("Acid", `"molar_mass": 90`, true),
    ("Acid", `"molar_mass": 90, "purity": 0`, false),
    ("Acid", `"purity": 99`, false),
    ("Dye", `"purity": 99`, true),
  )
  jar = `"jar": {"size": 25, "price": 6, "dissolves_to": 2, ` + fields + "}"
  tab = open_small_exam()
  open_file(tab, small_exam.replace("\"{name}\"", "\"{name}\", {jar}"))
  expect tab.is_visible("Open this file?") == is_read
  expect tab.is_visible("That file isn't an exam that was saved from this page.") == not is_read
}

test "starting over asks first, and can be undone" {
  tab = open_small_exam()
  tab.click("Start over")
  tab.click("Start with nothing")
  tab.click("Cancel")
  expect total(tab) == "$233.50"

  tab.click("Start over")
  tab.click("Start with nothing")
  tab.click("Replace")
  expect total(tab) == "$0.00" and tab.count(css(".task")) == 0

  tab.click("Start over")
  tab.click("Start from the sample")
  tab.click("Replace")
  expect tab.is_checked("The iodine clock")

  tab.click("Undo")
  tab.click("Undo")
  expect total(tab) == "$233.50"
}

test "a saved exam that can't be read is reported" {
  tab = open_blank_tab()
  tab.store(:local, "exam", "\{")
  tab.visit("/")
  expect tab.is_visible("The exam that was saved here couldn't be read, so this is the sample.")
}

test "the warning about an unreadable exam says that it goes at the first change, and does" {
  tab = open_with("\{")
  expect tab.is_visible("This warning goes at your first change, so download the text before that.")
  tab.click("One student more")
  expect tab.count(css(".unreadable")) == 0 and tab.stored(:local, "exam.unread") == "\{"
}

test "an exam that was kept with a repeated name isn't lost, and the name gets a number" {
  tab = open_with(
    small_exam.replace(`"name": "Dye"`, `"name": "Acid"`).replace(`"Filter paper"`, `"burette"`)
  )
  expect tab.texts(css(".task:first-child li"))
    == ["Acid, 0.1 mol/L burette 50 mL", "Acid (2), 1 % 2 mL", "1 × Burette", "3 × burette (2)"]
  expect total(tab) == "$233.50" and tab.value("Exam title") == "Mock exam"

  enter(tab, "Sittings", "5")
  tab.reload()
  expect total(tab) == "$53.50" and tab.count(css("[role=alert]")) == 0
}

test "a kept exam whose task isn't on the shelf is still reported, and not mended" {
  tab = open_with(small_exam.replace(`"item": "paper"`, `"item": "missing"`))
  expect tab.is_visible("The exam that was saved here couldn't be read, so this is the sample.")
}

test "a file that an earlier release saved with a repeated name opens, and says what's renamed" {
  tab = open_tab("/")
  caution = "the later ones get a number, and aren't pooled"
  open_file(tab, small_exam)
  expect not tab.has_text(css("dialog"), caution)
  tab.click("Cancel")

  open_file(tab, small_exam.replace(`"Dye"`, `"Acid"`).replace(`"Stand"`, `"burette "`))
  expect tab.has_text(css("dialog"), caution)
  tab.click("Replace")
  expect tab.texts(css(".task:first-child .portions li"))
    == ["Acid, 0.1 mol/L burette 50 mL", "Acid (2), 1 % 2 mL"]
  expect total(tab) == "$233.50"
  show(tab, "Shelf")
  expect tab.is_visible("burette (2)")
}

test "an exam opens from a file just as it loads from the browser, or from neither" {
  set_time_limit(3m)
  text = small_exam.replace(
    each(`"Dye"`, `"Stand"`, `"Kinetics"`, `"paper"`, `"USD"`, `"pipette"`),
    each(`"Acid"`, `"burette "`, `""`),
  )
  loaded = open_with(text)
  loaded.click("Save to a file")
  is_readable = loaded.count(css(".alert.warning")) == 0

  opened = open_tab("/", browser: "colleague")
  open_file(opened, text)
  expect opened.is_visible("Replace") == is_readable
  if is_readable { opened.click("Replace") }
  opened.click("Save to a file")
  expect opened.downloads()[0].text() == loaded.downloads()[0].text()
}

test "every tab is drawn again without a fault when the whole exam is replaced under it" {
  tab = open_small_exam(at: each("Tasks", "Dilutions", "Order", "Preparation", "Shelf"))
  before = tab.texts(css("main"))
  tab.click("Start over")
  tab.click("Start from the sample")
  tab.click("Replace")
  expect tab.texts(css("main")) != before
  tab.click("Undo")
  expect tab.texts(css("main")) == before
}

test "the warning about an exam that can't be read downloads its text" {
  held = small_exam.replace(`"students": 10`, `"students": 0`)
  tab = open_with(held)
  expect total(tab) == "€289.50"
  tab.click("Download its text")
  expect tab.downloads().map(file => file.name) == ["unreadable-exam.json"]
  expect tab.downloads()[0].text() == held
}

test "any text that can't be read downloads as it was kept, even after a save that this tab missed" {
  set_time_limit(3m)
  held = each("", " \{\r\n\t", "\u{feff}H₂O 🧪\u{0}\n", `{"title": "\u00e9",  "n": 1.50}`)
  tab = open_with(held)
  if each(false, true) {
    // A save in another tab does this.
    tab.store(:local, "exam.unread", held, is_heard: false)
    tab.store(:local, "exam", small_exam, is_heard: false)
  }

  tab.click("Download its text")
  expect tab.downloads()[0].body == held.bytes
}
