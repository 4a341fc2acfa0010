import test_tabs { css, open_tab }
import ./helpers { open_file, open_page, open_small_exam, open_with, show, small_exam, total }

with test_tabs

test "a saved file opens in another browser, with its choices" {
  tab = open_page(at: "Dilutions")
  tab.type("Source of Brilliant Blue, 0.002 g/L", "From the 0.005 g/L solution")
  tab.click("Save to a file")
  expect tab.downloads()[0].name == "practice-practical.json"

  other = open_tab("/", browser: "colleague")
  open_file(other, tab.downloads()[0].text())
  other.click("Replace")
  expect other.stored(:local, "exam") == tab.stored(:local, "exam")
}

test "a file that's damaged or breaks a rule changes nothing" {
  texts: List<Text> = [
    "hello",
    "\{}",
    small_exam.replace(`"item": "paper"`, `"item": "missing"`),
    small_exam.replace(`"students": 10`, `"students": 0`),
    small_exam.replace(`"size": 25`, `"size": 0`),
    small_exam.replace("[50, 250, 500, 1000]", "[]"),
  ]
  tab = open_small_exam()
  for text in texts {
    open_file(tab, text)
    expect tab.is_visible("That file isn't an exam that was saved from this page.")
    expect total(tab) == "$233.50" and tab.is_disabled("Undo")
    tab.reload()
  }
}

test "a file's jar needs a purity, and a molar mass if its chemical is in mol/L" {
  (name, fields, is_read) = each(
    ("Acid", `"molar_mass": 90`, true),
    ("Acid", `"molar_mass": 90, "purity": 0`, false),
    ("Acid", `"purity": 99`, false),
    ("Dye", `"purity": 99`, true),
  )
  jar = `"jar": {"size": 25, "price": 6, "dissolves_to": 2, ` + fields + "}"
  tab = open_small_exam()
  open_file(tab, small_exam.replace("\"{name}\"", "\"{name}\", {jar}"))
  expect tab.is_visible("Open this file?") == is_read
  expect tab.is_visible("That file isn't an exam that was saved from this page.") == not is_read
}

test "a file that an earlier release saved with a repeated name opens, and says what's renamed" {
  tab = open_tab("/")
  caution = "the later ones get a number, and aren't pooled"
  open_file(tab, small_exam)
  expect not tab.has_text(css("dialog"), caution)
  tab.click("Cancel")

  open_file(tab, small_exam.replace(`"Dye"`, `"Acid"`).replace(`"Stand"`, `"burette "`))
  expect tab.has_text(css("dialog"), caution)
  tab.click("Replace")
  expect tab.texts(css(".task:first-child .portions li"))
    == ["Acid, 0.1 mol/L burette 50 mL", "Acid (2), 1 % 2 mL"]
  expect total(tab) == "$233.50"
  show(tab, "Shelf")
  expect tab.is_visible("burette (2)")
}

test "an exam opens from a file just as it loads from the browser, or from neither" {
  set_time_limit(3m)
  text = small_exam.replace(
    each(`"Dye"`, `"Stand"`, `"Kinetics"`, `"paper"`, `"USD"`, `"pipette"`),
    each(`"Acid"`, `"burette "`, `""`),
  )
  loaded = open_with(text)
  loaded.click("Save to a file")
  is_readable = loaded.count(css(".alert.warning")) == 0

  opened = open_tab("/", browser: "colleague")
  open_file(opened, text)
  expect opened.is_visible("Replace") == is_readable
  if is_readable { opened.click("Replace") }
  opened.click("Save to a file")
  expect opened.downloads()[0].text() == loaded.downloads()[0].text()
}

test "starting over asks first, and can be undone" {
  tab = open_small_exam()
  tab.click("Start over")
  tab.click("Start with nothing")
  tab.click("Cancel")
  expect total(tab) == "$233.50"

  tab.click("Start over")
  tab.click("Start with nothing")
  tab.click("Replace")
  expect total(tab) == "$0.00" and tab.count(css(".task")) == 0

  tab.click("Start over")
  tab.click("Start from the sample")
  tab.click("Replace")
  expect tab.is_checked("The iodine clock")

  tab.click("Undo")
  tab.click("Undo")
  expect total(tab) == "$233.50"
}

test "every tab is drawn again without a fault when the whole exam is replaced under it" {
  tab = open_small_exam(at: each("Tasks", "Dilutions", "Order", "Preparation", "Shelf"))
  before = tab.texts(css("main"))
  tab.click("Start over")
  tab.click("Start from the sample")
  tab.click("Replace")
  expect tab.texts(css("main")) != before
  tab.click("Undo")
  expect tab.texts(css("main")) == before
}
