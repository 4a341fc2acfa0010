// That the order hides nothing, in any window and on paper.
import json
import random { Rng }
import test_tabs { BrowserTab, css }
import ../helpers { choose_source, enter, open_page, open_with, order_row, show }
import ../rules/exam { Exam }
import ../rules/lab { Lab }
import ../rules/plan
import ../rules/settings { Settings }
import ../rules/shelf { Chemical, Item, Jar, Stock }
import ../rules/tasks { Pieces, Portion, Task }
import ../rules/units { Grams, Ml, Money }

with test_tabs

const boxes = "html, .printout, .printout :is(header, p, h3, [role=region], td)"

// At 904 the side panel leaves the least room. A4 paper has about 718 between its margins.
fn expect_all_shown(tab: BrowserTab) {
  show(tab, "Order")
  for width in [360, 820, 904, 1024, 1180, 1240, 1280, 1920] {
    tab.resize(width, 900)
    expect not tab.overflows_horizontally(css(boxes))
  }

  tab.resize(718, 900)
  tab.set_printing(true)
  expect not tab.overflows_horizontally(css(boxes))
}

fn sample_in(currency: Str) -> BrowserTab {
  tab = open_page(at: "Shelf")
  enter(tab, "Currency", currency)
  tab
}

test "a price and a cost in rupiah show whole" {
  set_time_limit(3m)
  tab = sample_in("IDR")
  enter(tab, "Price of Hydrogen peroxide, 3 %", "149300")
  expect_all_shown(tab)
  peroxide = order_row(tab, "stocks", "Hydrogen peroxide, 3 %")
  expect (peroxide.price, peroxide.cost) == ("IDR 149,300.00", "IDR 298,600.00")
}

test "so do the sample's own lines, and its jar's" {
  set_time_limit(3m)
  tab = sample_in(each("EUR", "CHF"))
  if each(false, true) { choose_source(tab, "Citric acid, 0.1 mol/L", "From the jar") }

  expect_all_shown(tab)
}

test "so does any order under a billion, however long its names and figures are" {
  set_time_limit(5m)
  seed = each(0..10)
  currency = ["EUR", "IDR", "MWK", "WWWWW", ""][seed % 5]
  expect_all_shown(open_with(json.encode(wide_exam(seed, currency))))
}

// Its total is from a hundred million up to a billion.
fn wide_exam(seed: Int, currency: Str) -> Exam {
  var rng = random.new(seed)
  loop {
    students = 1 + up_to(edit rng, 499)
    settings = Settings { students, sittings: 1 + up_to(edit rng, 19), attendance: :everyone }
    lab = wide_lab(edit rng)
    if 100_000_000 <= plan.make(lab, settings).cost() < 1_000_000_000 {
      return Exam { title: long_name(edit rng), currency, settings, lab }
    }
  }
}

// It has a bottle, a jar and an item, and now and then a solution that can't be made.
fn wide_lab(edit rng: Rng) -> Lab {
  stock = Stock {
    strength: 1,
    size: Ml.units(100 + up_to(edit rng, 2_499_900)),
    price: any_price(edit rng),
    in_store: Ml.units(up_to(edit rng, 100_000_000)),
  }

  jar = Jar {
    size: Grams.units(100 + up_to(edit rng, 24_999_900)),
    price: any_price(edit rng),
    in_store: Grams.units(up_to(edit rng, 1_000_000_000)),
    purity: 99.95,
    molar_mass: 1234.567,
    dissolves_to: 2,
  }

  var lab = Lab()
  lab.save_chemical("it", Chemical { name: long_name(edit rng), stocks: [stock], jar })
  lab.save_item("item", Item {
    name: long_name(edit rng),
    kind: :consumable,
    pack: 1 + up_to(edit rng, 9999),
    price: any_price(edit rng),
    in_store: up_to(edit rng, 1_000_000),
  })

  strengths: List<units.Strength> = if rng.below(4) == 0 { [1, 2, 3] } else { [1, 2] }
  lab.save_task("task", Task {
    title: long_name(edit rng),
    portions: strengths.map(strength => Portion { chemical: "it", strength, volume: 999.99 }),
    pieces: [Pieces { item: "item", count: 100 }],
  })

  lab
}

fn any_price(edit rng: Rng) -> Money { Money.units(up_to(edit rng, 1_000_000_000)) }

// Half are at or just under the limit, and the rest have any number of digits.
fn up_to(edit rng: Rng, limit: Int) -> Int {
  if rng.below(2) == 0 {
    limit - rng.below(2)
  } else {
    rng.below(min(10.pow(rng.below(10)), limit))
  }
}

fn long_name(edit rng: Rng) -> Text {
  ["Ethylenediaminetetraacetate", "Buffer with indicator "][rng.below(2)].repeat(1 + rng.below(6))
}
