import test_tabs
import ./helpers { enter, open_small_exam, total }

with test_tabs

test "changes are undone and redone in turn, by button or by key" {
  tab = open_small_exam()
  expect tab.is_disabled("Undo")
  enter(tab, "Sittings", "5")
  tab.click("Titration")
  tab.press("control+z")
  expect tab.is_checked("Titration") and total(tab) == "$53.50"
  tab.click("Undo")
  expect tab.value("Sittings") == "2" and tab.is_disabled("Undo")
  tab.click("Redo")
  tab.press("control+shift+z")
  expect not tab.is_checked("Titration") and tab.is_disabled("Redo")
}
