import test_tabs { BrowserTab, css, role }
import ../helpers { enter, open_small_exam }

with test_tabs

fn open_order() -> BrowserTab {
  tab = open_small_exam()
  tab.click(role(:tab, "Order"))
  tab
}

fn cells(tab: BrowserTab, section: Str) -> Text {
  tab.texts(css(".{section} td")).filter(cell => cell != "").join(" | ")
}

test "the order has each line that was worked out by hand, and adds up" {
  tab = open_order()
  expect cells(tab, "stocks")
    == "Acid, 2 mol/L | 52.5 mL | 10 mL | 2 × 25 mL bottle | $7.50 | $15.00 | "
      + "Dye, 1 % | 29 mL | 40 mL | none | $9.00 | $0.00"
  expect cells(tab, "glassware") == "Burette | 10 | 3 | 7 × single | $30.00 | $210.00"
  expect cells(tab, "consumables") == "Filter paper | 36 | 0 | 2 × pack of 25 | $4.25 | $8.50"
  expect tab.texts(css("h3"))
    == ["Stock solutions $15.00", "Glassware $210.00", "Consumables $8.50"]
  expect tab.texts(css(".grand-total")) == ["Total $233.50"]
  expect tab.texts(css(".printout header p"))
    == ["Mock exam · 10 students over 2 sittings", "Titration · Kinetics"]
}

test "more sittings save glassware, but no consumables" {
  tab = open_order()
  enter(tab, "Sittings", "5")
  expect tab.texts(css("h3")) == ["Stock solutions $15.00", "Glassware $30.00", "Consumables $8.50"]
}

test "the file has only what's to be bought" {
  tab = open_order()
  tab.click("Download CSV")
  expect tab.downloads().map(file => file.name) == ["mock-exam-order.csv"]
  expect tab.downloads()[0].text().trim().lines()[1..] == [
    `"Acid, 2 mol/L",25 mL bottle,2,7.50,15.00`,
    "Burette,single,7,30.00,210.00",
    "Filter paper,pack of 25,2,4.25,8.50",
    "Total,,,,233.50",
  ]
}

test "an order that lacks a solution can't be downloaded, since the file wouldn't say so" {
  tab = open_small_exam()
  tab.click("Brine")
  tab.click(role(:tab, "Order"))
  expect tab.is_disabled("Download CSV")
}

test "with no task picked, the order says what to do" {
  tab = open_small_exam()
  tab.click("Titration")
  tab.click("Kinetics")
  tab.click(role(:tab, "Order"))
  expect tab.is_visible("Pick a task, and this will fill in.")
}
