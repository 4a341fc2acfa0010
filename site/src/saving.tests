import json
import test_tabs { BrowserTab, css, open_tab }
import ./helpers {
  enter, kept_in, open_file, open_small_exam, show, small_exam, text_fields, total,
}

with test_tabs

// Saves a new title as another tab would. A tab that's frozen at the time doesn't hear of it.
fn retitle_elsewhere(tab: BrowserTab, title: Str, is_heard: Bool) {
  tab.store(:local, "exam", json.encode(Exam { ..kept_in(tab), title }), is_heard: is_heard)
}

test "Undo can't erase what another tab did" {
  tab = open_small_exam()
  other = open_tab("/")
  tab.click("One student more")
  other.click("One student more")
  expect tab.value("Students") == "12" and tab.is_disabled("Undo")
}

test "Undo can't erase a change that this tab was never told of" {
  tab = open_small_exam()
  tab.click("One student more")
  retitle_elsewhere(tab, "Final", is_heard: false)
  tab.click("Undo")
  expect tab.value("Exam title") == "Final" and tab.value("Students") == "11"
}

test "Undo takes back only this tab's change, even if it was made on top of one that it missed" {
  tab = open_small_exam()
  retitle_elsewhere(tab, "Final", is_heard: false)
  tab.click("One student more")
  tab.click("Undo")
  expect tab.value("Exam title") == "Final" and tab.value("Students") == "10"
}

fn shown_in(tab: BrowserTab) -> List<Text> {
  ["Exam title", "Students", "Sittings"].map(field => tab.value(field))
}

fn tells_of_another_tab(tab: BrowserTab) -> Bool {
  tab.has_text(css("body"), "Another tab has saved")
}

test "a tab that couldn't save keeps its own version, and never replaces what another has saved" {
  set_time_limit(3m)
  (tab, other) = (open_tab("/"), open_tab("/"))
  enter(tab, "Students", "11")
  tab.set_storage_full(true)
  enter(tab, "Exam title", "Second round")
  tab.set_storage_full(false)
  enter(other, "Students", "30")
  expect shown_in(tab) == ["Second round", "11", "2"]
  is_told = tells_of_another_tab(tab)

  tab.set_storage_full(each(false, true))
  tab.click("Undo")
  expect shown_in(tab) == ["Practice practical", "11", "2"]
  tab.click("Redo")
  enter(tab, "Sittings", "3")
  for saved_in in [other, open_tab("/")] {
    expect shown_in(saved_in) == ["Practice practical", "30", "2"]
    expect not tells_of_another_tab(saved_in)
  }

  expect shown_in(tab) == ["Second round", "11", "3"] and is_told and tells_of_another_tab(tab)
  tab.click("Save to a file")
  file = json.decode<Exam>(tab.downloads()[0].text())
  expect (file.title, file.settings.students, file.settings.sittings) == ("Second round", 11, 3)

  tab.set_storage_full(false)
  tab.reload()
  expect tab.browser_messages() == ["Leave site?"] and not tells_of_another_tab(tab)
  tab.click("One student more")
  expect shown_in(other) == ["Practice practical", "31", "2"]
}

test "a tab that's been overtaken can start over and open a file, and still stores nothing" {
  set_time_limit(3m)
  (tab, other) = (open_tab("/"), open_tab("/"))
  tab.set_storage_full(true)
  enter(tab, "Exam title", "Second round")
  tab.set_storage_full(false)
  enter(other, "Students", "30")
  expect tells_of_another_tab(tab)

  tab.click("Start over")
  tab.click("Start with nothing")
  tab.click("Replace")
  expect total(tab) == "€0.00" and tells_of_another_tab(tab)
  open_file(tab, small_exam)
  tab.click("Replace")
  expect shown_in(tab) == ["Mock exam", "10", "2"] and total(tab) == "$233.50"
  expect tells_of_another_tab(tab)

  tab.reload()
  for saved_in in [tab, other] {
    expect saved_in.value("Students") == "30" and total(saved_in) == "€1,423.30"
  }
}

test "a tab on its own says nothing of another, and saves again once there's room" {
  tab = open_tab("/")
  tab.set_storage_full(true)
  for _ in 0..3 { tab.click("One student more") }
  tab.click("Undo")
  expect tab.value("Students") == "14" and not tells_of_another_tab(tab)

  tab.set_storage_full(false)
  tab.click("One student more")
  tab.reload()
  expect tab.value("Students") == "15"
}

test "an Undo that couldn't be saved is an unsaved change too" {
  tab = open_small_exam()
  tab.click("One student more")
  tab.set_storage_full(true)
  tab.click("Undo")
  tab.set_storage_full(false)
  retitle_elsewhere(tab, "Final", is_heard: each(true, false))
  tab.click("Redo")
  expect shown_in(tab) == ["Mock exam", "11", "2"] and tells_of_another_tab(tab)
  expect kept_in(tab).title == "Final"
}

test "making room by clearing all the storage isn't taken for another tab's save" {
  tab = open_small_exam()
  tab.set_storage_full(true)
  tab.click("One student more")
  tab.store(:local, "exam", none)
  tab.set_storage_full(false)
  tab.click("One student more")
  expect kept_in(tab).settings.students == 12 and not tells_of_another_tab(tab)
}

type Move = change | undo | redo | heard_elsewhere | missed_elsewhere

// This tab changes only the students, and the other only the title. Each move comes with whether
// the storage is full.
test "whatever this tab does, and whichever saves fail, another tab's latest work is still saved" (
  moves: [(Move, Bool); 10],
) {
  set_time_limit(3m)
  tab = open_small_exam()
  tab.click("One student more")
  var title: Text = "Mock exam"

  // This is what the other tab last saved, if it has saved while this one had unsaved changes.
  var untouchable: Text? = none
  for at, (move, is_full) in moves {
    tab.set_storage_full(is_full)
    was_unsaved = tab.value("Students") != "{kept_in(tab).settings.students}"
    shown = shown_in(tab)
    match move {
      :change => tab.click("One student more")
      :undo => tab.press("control+z")
      :redo => tab.press("control+shift+z")
      :heard_elsewhere | :missed_elsewhere => {
        title = "Round {at}"
        retitle_elsewhere(tab, title, is_heard: move == :heard_elsewhere)
        if was_unsaved or untouchable is not none {
          untouchable = tab.stored(:local, "exam")
          expect shown_in(tab) == shown
        }
      }
    }

    expect kept_in(tab).title == title
    if untouchable is some(text) {
      expect tab.stored(:local, "exam") == text and tab.value("Exam title") == shown[0]
      expect tells_of_another_tab(tab) or move == :missed_elsewhere
    } else {
      expect not tells_of_another_tab(tab)
      if move == :change and not is_full {
        expect tab.value("Students") == "{kept_in(tab).settings.students}"
      }
    }
  }
}

test "changes that the browser has no room for can still be made and undone" {
  tab = open_small_exam()
  tab.set_storage_full(true)
  for _ in 0..3 { tab.click("One student more") }
  tab.click("Undo")
  expect tab.value("Students") == "12" and kept_in(tab).settings.students == 10
}

test "an entry that isn't finished isn't lost to a reload without a question" {
  tab = open_small_exam()
  tab.type("Exam title", "Final round")
  tab.reload()
  expect tab.browser_messages() == ["Leave site?"]
}

test "a change that the browser had no room for isn't lost to a reload without a question" {
  tab = open_small_exam()
  tab.set_storage_full(true)
  tab.click("One student more")
  tab.reload()
  expect tab.browser_messages() == ["Leave site?"]
}

test "leaving asks first while any field has an entry that isn't finished, and not once it's saved" {
  set_time_limit(3m)
  tab = open_small_exam(at: "Shelf")
  tab.focus("Save to a file")
  for asked, field in text_fields(tab, "body", "Delete Stand") {
    text = if field == "Smallest weighing" { "7" } else { "17" }  // That one stops at 10.
    tab.type(field, text)
    tab.reload()
    expect tab.browser_messages().size == asked + 1

    show(tab, "Shelf")
    enter(tab, field, text)
    tab.reload()
    show(tab, "Shelf")
    expect tab.browser_messages().size == asked + 1 and tab.value(field).starts_with(text)
  }
}
