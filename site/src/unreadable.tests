// What the page does when the exam that's kept in the browser is damaged, or breaks a rule.
import test_tabs { css, open_blank_tab }
import ./helpers { enter, open_with, small_exam, total }

with test_tabs

test "a saved exam that can't be read is reported" {
  tab = open_blank_tab()
  tab.store(:local, "exam", "\{")
  tab.visit("/")
  expect tab.is_visible("The exam that was saved here couldn't be read, so this is the sample.")
}

test "the warning about an unreadable exam says that it goes at the first change, and does" {
  tab = open_with("\{")
  expect tab.is_visible("This warning goes at your first change, so download the text before that.")
  tab.click("One student more")
  expect tab.count(css(".unreadable")) == 0 and tab.stored(:local, "exam.unread") == "\{"
}

test "a kept exam whose task isn't on the shelf is still reported, and not mended" {
  tab = open_with(small_exam.replace(`"item": "paper"`, `"item": "missing"`))
  expect tab.is_visible("The exam that was saved here couldn't be read, so this is the sample.")
}

test "the warning about an exam that can't be read downloads its text" {
  held = small_exam.replace(`"students": 10`, `"students": 0`)
  tab = open_with(held)
  expect total(tab) == "€289.50"
  tab.click("Download its text")
  expect tab.downloads().map(file => file.name) == ["unreadable-exam.json"]
  expect tab.downloads()[0].text() == held
}

test "any text that can't be read downloads as it was kept, even after a save that this tab missed" {
  set_time_limit(3m)
  held = each("", " \{\r\n\t", "\u{feff}H₂O 🧪\u{0}\n", `{"title": "\u00e9",  "n": 1.50}`)
  tab = open_with(held)
  if each(false, true) {
    // A save in another tab does this.
    tab.store(:local, "exam.unread", held, is_heard: false)
    tab.store(:local, "exam", small_exam, is_heard: false)
  }

  tab.click("Download its text")
  expect tab.downloads()[0].body == held.bytes
}

test "an exam that was kept with a repeated name isn't lost, and the name gets a number" {
  tab = open_with(
    small_exam.replace(`"name": "Dye"`, `"name": "Acid"`).replace(`"Filter paper"`, `"burette"`)
  )
  expect tab.texts(css(".task:first-child li"))
    == ["Acid, 0.1 mol/L burette 50 mL", "Acid (2), 1 % 2 mL", "1 × Burette", "3 × burette (2)"]
  expect total(tab) == "$233.50" and tab.value("Exam title") == "Mock exam"

  enter(tab, "Sittings", "5")
  tab.reload()
  expect total(tab) == "$53.50" and tab.count(css("[role=alert]")) == 0
}
