import csv
import test_tabs { BrowserTab, css, open_tab }
import ../helpers { choose_source, enter, open_file, order_cells, order_row, show, total }

with test_tabs

test "every task of the sample can be made" {
  tab = open_tab("/")
  tab.click("Hardness of tap water")
  tab.click("Acid in lemonade")
  expect tab.count(css(".task.picked")) == 6 and tab.count(css(".shortfalls")) == 0
}

fn printouts(tab: BrowserTab) -> Text {
  ["Order", "Preparation"]
    .map(shown => {
      show(tab, shown)
      tab.texts(css(".printout")).join("")
    })
    .join("")
}

test "the sample's jar is used once it's chosen, after a reload and in another browser too" {
  set_time_limit(3m)
  tab = open_tab("/")
  expect total(tab) == "€289.50" and not printouts(tab).contains("solid")
  choose_source(tab, "Citric acid, 0.1 mol/L", "From the jar")
  tab.click("Save to a file")

  other = open_tab("/", browser: "colleague")
  open_file(other, tab.downloads()[0].text())
  other.click("Replace")
  tab.reload()
  for browser in [tab, other] {
    expect total(browser) == "€283.90" and not printouts(browser).contains("Citric acid, 0.5")
    expect browser.is_visible(
      "Weigh 21.014 g of the solid into a 1000 mL flask, dissolve it, and add water to the mark."
    )
    expect browser.is_visible("7.5 L, and more for washing")
    expect order_cells(browser, "solids")
      == "Citric acid, solid (100% pure, 210.14 g/mol) | 21.014 g | 0 g | 1 × 100 g jar | €4.60 | €4.60"
  }
}

test "a jar that the store covers stays on the order and under Gather, but isn't bought" {
  set_time_limit(3m)
  (in_store, under_jar, order, cost, in_all) = each(
    ("21.014", "from the store", "none", "€0.00", "€279.30"),
    ("21.013", "buy 1 × 100 g", "1 × 100 g jar", "€4.60", "€283.90"),
  )
  jar = "Citric acid, solid (100% pure, 210.14 g/mol)"
  tab = open_tab("/")
  choose_source(tab, "Citric acid, 0.1 mol/L", "From the jar")
  show(tab, "Shelf")
  enter(tab, "Citric acid, solid in store", in_store)

  show(tab, "Dilutions")
  expect tab.texts(css(".family:has([aria-label*='Citric acid']) .stock :is(b, small)"))
    == ["Solid", under_jar]
  row = order_row(tab, "solids", jar)
  expect (row.order, row.cost, total(tab)) == (order, cost, in_all)

  tab.click("Download CSV")
  names = csv.rows(tab.downloads()[0].text(), ',').map(line => line[0])
  expect names.filter(name => name.contains("Citric")) == if order == "none" { [] } else { [jar] }
  show(tab, "Preparation")
  expect tab.texts(css(".gather li")).has("{jar} 21.014 g")
}
