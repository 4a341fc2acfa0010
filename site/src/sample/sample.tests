import csv
import test_tabs { BrowserTab, css, open_tab }
import ../helpers {
  choose_source, enter, in_box, open_file, order_cells, order_row, recipe, show, total,
}

with test_tabs

test "the example in README.md goes just as it says" {
  set_time_limit(3m)
  tab = open_tab("/")
  expect (tab.value("Students"), tab.value("Sittings"), total(tab)) == ("12", "2", "€289.50")
  tab.click("Hardness of tap water")
  enter(tab, "Students", "16")
  expect total(tab) == "€968.20"
  enter(tab, "Sittings", "4")
  expect tab.is_visible("4 benches at once. Each task has 16 attempts and 4 repeats.")
  expect total(tab) == "€332.50"
  show(tab, "Shelf")
  enter(tab, "Price of EDTA, 0.1 mol/L", "12")
  expect total(tab) == "€329.90"

  expect in_box(tab, "EDTA, 0.01 mol/L", ".flasks, .shares li")
    == ["1 × 2000 mL + 1 × 250 mL", "Attempts 1600", "Rinsing 160", "Repeats 400", "Left over 90"]
  row = order_row(tab, "stocks", "EDTA, 0.1 mol/L")
  expect (row.needed, row.order, row.cost) == ("230 mL", "1 × 500 mL bottle", "€12.00")
  expect tab.is_enabled("Print") and tab.is_enabled("Download CSV")
  expect recipe(tab, "EDTA, 0.01 mol/L")[0]
    == "Measure 200 mL of the 0.1 mol/L stock into a 2000 mL flask, and add water to the mark."
  expect tab.texts(css(".printout h3")).last() == "Set out 4 benches" and tab.is_enabled("Print")
}

test "every task of the sample can be made" {
  tab = open_tab("/")
  tab.click("Hardness of tap water")
  tab.click("Acid in lemonade")
  expect tab.count(css(".task.picked")) == 6 and tab.count(css(".shortfalls")) == 0
}

fn printouts(tab: BrowserTab) -> Text {
  ["Order", "Preparation"]
    .map(shown => {
      show(tab, shown)
      tab.texts(css(".printout")).join("")
    })
    .join("")
}

test "the sample's jar is used once it's chosen, after a reload and in another browser too" {
  set_time_limit(3m)
  tab = open_tab("/")
  expect total(tab) == "€289.50" and not printouts(tab).contains("solid")
  choose_source(tab, "Citric acid, 0.1 mol/L", "From the jar")
  tab.click("Save to a file")

  other = open_tab("/", browser: "colleague")
  open_file(other, tab.downloads()[0].text())
  other.click("Replace")
  tab.reload()
  for browser in [tab, other] {
    expect total(browser) == "€283.90" and not printouts(browser).contains("Citric acid, 0.5")
    expect browser.is_visible(
      "Weigh 21.014 g of the solid into a 1000 mL flask, dissolve it, and add water to the mark."
    )
    expect browser.is_visible("7.5 L, and more for washing")
    expect order_cells(browser, "solids")
      == "Citric acid, solid (100% pure, 210.14 g/mol) | 21.014 g | 0 g | 1 × 100 g jar | €4.60 | €4.60"
  }
}

test "a jar that the store covers stays on the order and under Gather, but isn't bought" {
  set_time_limit(3m)
  (in_store, under_jar, order, cost, in_all) = each(
    ("21.014", "from the store", "none", "€0.00", "€279.30"),
    ("21.013", "buy 1 × 100 g", "1 × 100 g jar", "€4.60", "€283.90"),
  )
  jar_name = "Citric acid, solid (100% pure, 210.14 g/mol)"
  tab = open_tab("/")
  choose_source(tab, "Citric acid, 0.1 mol/L", "From the jar")
  show(tab, "Shelf")
  enter(tab, "Citric acid, solid in store", in_store)

  show(tab, "Dilutions")
  expect tab.texts(css(".family:has([aria-label*='Citric acid']) .stock :is(b, small)"))
    == ["Solid", under_jar]
  row = order_row(tab, "solids", jar_name)
  expect (row.order, row.cost, total(tab)) == (order, cost, in_all)

  tab.click("Download CSV")
  names = csv.rows(tab.downloads()[0].text(), ',').map(line => line[0])
  expect names.filter(name => name.contains("Citric"))
    == if order == "none" { [] } else { [jar_name] }
  show(tab, "Preparation")
  expect tab.texts(css(".gather li")).has("{jar_name} 21.014 g")
}
