// That the order hides nothing, in any window and on paper.
import test_tabs { BrowserTab, css, open_tab, role }
import ../helpers { enter }

with test_tabs

const boxes = "html, .printout, .printout :is(header, p, h3, [role=region], td)"

// At 904 the side panel leaves the least room. A4 paper has about 718 between its margins.
fn expect_all_shown(tab: BrowserTab) {
  tab.click(role(:tab, "Order"))
  for width in [360, 820, 904, 1024, 1180, 1240, 1280, 1920] {
    tab.resize(width, 900)
    expect not tab.overflows_horizontally(css(boxes))
  }

  tab.resize(718, 900)
  tab.set_printing(true)
  expect not tab.overflows_horizontally(css(boxes))
}

fn sample_in(currency: Str) -> BrowserTab {
  tab = open_tab("/")
  tab.click(role(:tab, "Shelf"))
  enter(tab, "Currency", currency)
  tab
}

test "a price and a cost in rupiah show whole" {
  set_time_limit(3m)
  tab = sample_in("IDR")
  enter(tab, "Price of Hydrogen peroxide, 3 %", "149300")
  expect_all_shown(tab)
  expect tab.texts(css(".stocks tr:nth-of-type(5) td"))[4..] == ["IDR 149,300.00", "IDR 298,600.00"]
}

test "so do the sample's own lines, and its jar's" {
  set_time_limit(3m)
  tab = sample_in(each("EUR", "CHF"))
  if each(false, true) {
    tab.click(role(:tab, "Dilutions"))
    tab.type("Source of Citric acid, 0.1 mol/L", "From the jar")
  }

  expect_all_shown(tab)
}
