import test_tabs { open_tab }
import ./helpers { enter, open_small_exam, total }

with test_tabs

test "changes are undone and redone in turn, by button or by key" {
  tab = open_small_exam()
  expect tab.is_disabled("Undo")
  enter(tab, "Sittings", "5")
  tab.click("Titration")
  tab.press("control+z")
  expect tab.is_checked("Titration") and total(tab) == "$53.50"
  tab.click("Undo")
  expect tab.value("Sittings") == "2" and tab.is_disabled("Undo")
  tab.click("Redo")
  tab.press("control+shift+z")
  expect not tab.is_checked("Titration") and tab.is_disabled("Redo")
}

test "Undo goes back 100 changes, and no further" {
  set_time_limit(3m)
  tab = open_tab("/")
  for _ in 0..101 { tab.click("One student more") }
  expect tab.value("Students") == "113"
  for _ in 0..100 {
    expect tab.is_enabled("Undo")
    tab.click("Undo")
  }

  expect tab.is_disabled("Undo") and tab.value("Students") == "13"
}
