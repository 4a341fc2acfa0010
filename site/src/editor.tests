import test_tabs { BrowserTab, css, role }
import ./helpers { open_small_exam, text_fields }

with test_tabs

// There's one for each editor: the tab that it's on, and an entry to edit there.
const entries: List<(Text, Text)> = [
  ("Tasks", "Titration"), ("Shelf", "Acid"), ("Shelf", "Burette"),
]

const question: Str = "Discard your changes?"

fn open_editor(entry: Int) -> BrowserTab {
  (shown, name) = entries[entry]
  tab = open_small_exam()
  tab.click(role(:tab, shown))
  tab.click("Edit {name}")
  tab
}

test "whichever field is left with only a space, Save either saves or says why not" {
  set_time_limit(3m)
  entry = each(0..entries.size)
  for field in text_fields(open_editor(entry), "dialog", "Save") {
    tab = open_editor(entry)
    tab.type(field, " ")
    tab.click("Save")
    expect tab.count(role(:dialog)) == tab.count(css("dialog .alert"))
  }
}

test "a task that's being written isn't lost to a reload without a question" {
  tab = open_small_exam()
  tab.click("New task")
  tab.type("Title", "Buffers")
  tab.click("Add a solution")
  tab.reload()
  expect tab.browser_messages() == ["Leave site?"]
}

test "leaving asks first while any editor is open, and not once it's closed" {
  set_time_limit(3m)
  entry = each(0..entries.size)
  open = open_editor(entry)
  open.reload()
  expect open.browser_messages() == ["Leave site?"]

  closed = open_editor(entry)
  field = text_fields(closed, "dialog", "Save")[0]
  closed.type(field, "Renamed")
  closed.press(each("enter", "escape"))
  asked = closed.browser_messages()
  closed.reload()
  expect closed.browser_messages() == asked
}

test "Escape asks before it drops a changed title, and not if nothing has changed" {
  tab = open_editor(0)
  tab.type("Title", "Buffers")
  tab.press("escape")
  expect tab.is_visible(question)
  tab.click("Keep editing")
  expect tab.value("Title") == "Buffers"

  tab.press("escape")
  tab.click("Discard")
  expect tab.count(css("dialog")) == 0 and tab.is_disabled("Undo")

  tab.click("Edit Titration")
  tab.press("escape")
  expect tab.count(css("dialog")) == 0
}
