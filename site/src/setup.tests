import test_tabs { css, open_tab }
import ./helpers { enter, open_with, small_exam }

with test_tabs

test "the turnout follows the students, the sittings and who comes" {
  tab = open_tab("/")
  expect tab.texts(css("#turnout"))
    == ["6 benches at once. Each task has 12 attempts and 3 repeats."]
  tab.click("One student more")
  enter(tab, "Sittings", "3")
  expect tab.texts(css("#turnout"))
    == ["5 benches at once. Each task has 13 attempts and 4 repeats."]
  tab.type("Who comes", "Everyone sits every time")
  enter(tab, "Repeat attempts", "10")
  expect tab.texts(css("#turnout"))
    == ["13 benches at once. Each task has 39 attempts and 4 repeats."]
}

test "there can't be fewer than one sitting, or a number of students that makes no sense" {
  tab = open_tab("/")
  tab.click("One sitting fewer")
  tab.click("One sitting fewer")
  for mistake in ["0", "501", "2.5", "many", ""] { enter(tab, "Students", mistake) }
  expect tab.texts(css("#turnout"))
    == ["12 benches at once. Each task has 12 attempts and 3 repeats."]
}

test "the last size of flask can't be taken off the shelf" {
  tab = open_tab("/")
  for size in [50, 100, 250, 500, 1000] { tab.click("{size} mL flask") }
  expect tab.is_disabled("2000 mL flask")
  tab.click("25 mL flask")
  expect tab.texts(css(".sizes [aria-pressed=true]")) == ["25", "2000"]
}

test "the settings outlast a reload, and reach another tab" {
  tab = open_tab("/")
  other = open_tab("/")
  enter(tab, "Students", "30")
  enter(other, "Burette rinse", "12.5")
  tab.reload()
  expect (tab.value("Students"), tab.value("Burette rinse")) == ("30", "12.50")
}

test "a size of flask that came from a file is shown, and can be taken off the shelf" {
  tab = open_with(small_exam.replace("[50, 250,", "[75, 75, 250,"))
  expect tab.texts(css(".sizes [aria-pressed=true]")) == ["75", "250", "500", "1000"]
  tab.click("75 mL flask")
  expect tab.texts(css(".sizes [aria-pressed=true]")) == ["250", "500", "1000"]
}

test "an older exam has a smallest weighing of 0.1 g, and a change to it is undone and kept" {
  tab = open_with(small_exam)
  expect tab.value("Smallest weighing") == "0.1" and helpers.total(tab) == "$233.50"
  enter(tab, "Smallest weighing", "0.025")
  enter(tab, "Smallest weighing", "1")
  tab.click("Undo")
  tab.reload()
  expect tab.value("Smallest weighing") == "0.025"
}
