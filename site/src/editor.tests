import test_tabs { BrowserTab, css, role }
import ./helpers { open_small_exam, text_fields }

with test_tabs

// There's one for each editor: the tab that it's on, and an entry to edit there.
const entries: List<(Text, Text)> = [
  ("Tasks", "Titration"), ("Shelf", "Acid"), ("Shelf", "Burette"),
]

fn open_editor(entry: Int) -> BrowserTab {
  (shown, name) = entries[entry]
  tab = open_small_exam()
  tab.click(role(:tab, shown))
  tab.click("Edit {name}")
  tab
}

test "whichever field is left with only a space, Save either saves or says why not" {
  set_time_limit(3m)
  entry = each(0..entries.size)
  for field in text_fields(open_editor(entry), "dialog", "Save") {
    tab = open_editor(entry)
    tab.type(field, " ")
    tab.click("Save")
    expect tab.count(role(:dialog)) == tab.count(css("dialog .alert"))
  }
}

test "a task that's being written isn't lost to a reload without a question" {
  tab = open_small_exam()
  tab.click("New task")
  tab.type("Title", "Buffers")
  tab.click("Add a solution")
  tab.reload()
  expect tab.browser_messages() == ["Leave site?"]
}

test "leaving asks first while any editor is open, and not once it's closed" {
  set_time_limit(3m)
  entry = each(0..entries.size)
  open = open_editor(entry)
  open.reload()
  expect open.browser_messages() == ["Leave site?"]

  closed = open_editor(entry)
  field = text_fields(closed, "dialog", "Save")[0]
  closed.type(field, "Renamed")
  closed.press(each("enter", "escape"))
  asked = closed.browser_messages()
  closed.reload()
  expect closed.browser_messages() == asked
}
