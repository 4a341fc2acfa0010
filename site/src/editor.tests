import json
import test_tabs { BrowserTab, css, open_tab, role }
import ./helpers {
  changed_elsewhere, kept_in, open_small_exam, pick_flask, show, small_exam, text_fields,
}
import ./rules/exam { Exam }

with test_tabs

// There's one for each editor: the tab that it's on, and an entry to edit there.
const entries: List<(Text, Text)> = [
  ("Tasks", "Titration"), ("Shelf", "Acid"), ("Shelf", "Burette"),
]

const question: Str = "Discard your changes?"

fn open_editor(entry: Int) -> BrowserTab {
  (shown, name) = entries[entry]
  tab = open_small_exam(at: shown)
  tab.click("Edit {name}")
  tab
}

test "whichever field is left with only a space, Save either saves or says why not" {
  set_time_limit(3m)
  entry = each(0..entries.size)
  for field in text_fields(open_editor(entry), "dialog", "Save") {
    tab = open_editor(entry)
    tab.type(field, " ")
    tab.click("Save")
    expect tab.count(role(:dialog)) == tab.count(css("dialog .alert"))
  }
}

test "a save over a change that this tab never heard of is refused once, and then goes through" {
  set_time_limit(3m)
  (entry, before, after) = each(
    (0, `"volume": 50`, `"volume": 51`),
    (1, `"in_store": 10`, `"in_store": 30`),
    (2, `"in_store": 3`, `"in_store": 9`),
  )
  tab = open_editor(entry)
  tab.store(:local, "exam", small_exam.replace(before, after), is_heard: false)
  tab.click("Save")
  expect tab.texts(css("dialog .alert")) == [changed_elsewhere]
  tab.click("Save")
  expect tab.count(css("dialog")) == 0 and kept_in(tab) == json.decode<Exam>(small_exam)
}

test "a second Save keeps what another tab has changed that the editor doesn't show" {
  set_time_limit(3m)
  tab = open_editor(each(0, 1))
  other = open_tab("/")
  pick_flask(other, "Acid, 0.1 mol/L", "500 mL")
  show(other, "Tasks")
  other.click("Titration")
  theirs = kept_in(other)

  tab.click("Save")
  expect tab.texts(css("dialog .alert")) == [changed_elsewhere]
  tab.click("Save")
  expect tab.count(css("dialog")) == 0 and kept_in(tab) == theirs
}

test "a task that's being written isn't lost to a reload without a question" {
  tab = open_small_exam()
  tab.click("New task")
  tab.type("Title", "Buffers")
  tab.click("Add a solution")
  tab.reload()
  expect tab.browser_messages() == ["Leave site?"]
}

test "leaving asks first while any editor is open, and not once it's closed" {
  set_time_limit(3m)
  entry = each(0..entries.size)
  open = open_editor(entry)
  open.reload()
  expect open.browser_messages() == ["Leave site?"]

  closed = open_editor(entry)
  field = text_fields(closed, "dialog", "Save")[0]
  closed.type(field, "Renamed")
  key = each("enter", "escape")
  closed.press(key)
  if key == "escape" { closed.click("Discard") }
  asked = closed.browser_messages()
  closed.reload()
  expect closed.browser_messages() == asked
}

test "Escape asks before it drops a changed title, and not if nothing has changed" {
  tab = open_editor(0)
  tab.type("Title", "Buffers")
  tab.press("escape")
  expect tab.is_visible(question)
  tab.click("Keep editing")
  expect tab.value("Title") == "Buffers"

  tab.press("escape")
  tab.click("Discard")
  expect tab.count(css("dialog")) == 0 and tab.is_disabled("Undo")

  tab.click("Edit Titration")
  tab.press("escape")
  expect tab.count(css("dialog")) == 0
}

// A number field refuses this text, so it's only there to be lost.
test "Escape asks after a change to any field, keeps it if declined, and not once it's put back" {
  set_time_limit(5m)
  tab = open_editor(each(0..entries.size))
  for field in text_fields(tab, "dialog", "Save") {
    before = tab.value(field)
    tab.type(field, "x")
    tab.press("escape")
    tab.click("Keep editing")
    expect tab.value(field) == "x"
    tab.type(field, before)
  }

  tab.press("escape")
  expect tab.count(css("dialog")) == 0
}

test "a choice, a row or a refused number in a blank field is a change too, but Cancel never asks" {
  set_time_limit(5m)
  (shown, button, control, text) = each(
    ("Tasks", "New task", "Add a solution", ""),
    ("Tasks", "Edit Titration", "Remove item 2", ""),
    ("Tasks", "Edit Titration", "Chemical of solution 1", "Salt"),
    ("Tasks", "Edit Titration", "Measure for solution 1", "Pipette"),
    ("Shelf", "Edit Acid", "Color", "red"),
    ("Shelf", "Edit Acid", "Add a jar", ""),
    ("Shelf", "Edit Acid", "Strengths are in", "g/L"),
    ("Shelf", "Edit Burette", "Kind", "Consumable, used once"),
    ("Shelf", "New chemical", "Price of bottle 1", "1,250"),
    ("Shelf", "New equipment", "Price of a pack", "1,250"),
  )
  tab = open_small_exam(at: shown)
  tab.click(button)
  if text == "" { tab.click(control) } else { tab.type(control, text) }

  // A second Escape declines, however often that's done.
  for _ in 0..3 {
    tab.press("escape")
    expect tab.is_visible(question)
    tab.press("escape")
    expect not tab.is_visible(question) and tab.is_visible("Save")
  }

  tab.click("Cancel")
  expect tab.count(css("dialog")) == 0 and tab.is_disabled("Undo")
}

test "discarding a new chemical keeps the task that was being written" {
  tab = open_editor(0)
  tab.type("Title", "Buffers")
  tab.click("New chemical…")
  tab.type("Name", "Sugar")
  tab.press("escape")
  tab.click("Discard")
  expect tab.count(css("dialog")) == 1 and tab.value("Title") == "Buffers"
}
