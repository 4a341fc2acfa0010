import test_tabs { BrowserTab, css, role }
import ./helpers { open_small_exam }

with test_tabs

// There's one for each editor: the tab that it's on, and an entry to edit there.
const entries: List<(Text, Text)> = [
  ("Tasks", "Titration"), ("Shelf", "Acid"), ("Shelf", "Burette"),
]

fn open_editor(entry: Int) -> BrowserTab {
  (shown, name) = entries[entry]
  tab = open_small_exam()
  tab.click(role(:tab, shown))
  tab.click("Edit {name}")
  tab
}

fn text_fields(tab: BrowserTab) -> List<Text> {
  var names = List<Text>()
  while not tab.is_focused("Save") {
    if tab.count(css("input:focus")) == 1 { names.push(tab.name_of(css("input:focus"))) }
    tab.press("tab")
  }

  expect names.size == tab.count(css("dialog input"))
  names
}

test "whichever field is left with only a space, Save either saves or says why not" {
  set_time_limit(3m)
  entry = each(0..entries.size)
  for field in text_fields(open_editor(entry)) {
    tab = open_editor(entry)
    tab.type(field, " ")
    tab.click("Save")
    expect tab.count(role(:dialog)) == tab.count(css("dialog .alert"))
  }
}

test "a task that's being written isn't lost to a reload without a question" {
  tab = open_small_exam()
  tab.click("New task")
  tab.type("Title", "Buffers")
  tab.click("Add a solution")
  tab.reload()
  expect tab.browser_messages() == ["Leave site?"]
}
