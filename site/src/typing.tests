// What the number fields accept, and what they say when they refuse an entry.
import test_tabs { BrowserTab, css, open_tab, role }
import ./helpers { enter, total }

with test_tabs

fn says(tab: BrowserTab, words: Str) -> Bool { tab.has_text(css("body"), words) }

test "a number that's refused is told what's accepted" {
  tab = open_tab("/")
  enter(tab, "Students", "501")
  expect says(tab, "Students: Enter a whole number from 1 to 500.")
  enter(tab, "Steepest dilution", "200")
  expect says(tab, "Steepest dilution: Enter a whole number from 10 to 100.")
  expect total(tab) == "€289.50"
}

test "a comma in a price or a volume is a decimal mark, unless it could be read both ways" {
  tab = open_tab("/")
  tab.click(role(:tab, "Shelf"))
  enter(tab, "Price of Starch, 1 %", "1,250")
  expect total(tab) == "€289.50" and tab.value("Price of Starch, 1 %") == "6.20"
  enter(tab, "Price of Starch, 1 %", "2,50")
  expect total(tab) == "€285.80"
  enter(tab, "Burette rinse", "2,5")
  tab.reload()
  expect tab.value("Burette rinse") == "2.50"
}
