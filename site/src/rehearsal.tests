// Rehearses random exams from the printed words alone. It buys what the order lists, follows the
// sheet's sentences and serves the students. It works out what they need by itself, and calls
// none of the rules.
import csv
import json
import random { Rng }
import test_tabs { BrowserTab, css }
import ./helpers { in_box, open_with, order_rows, show, total }
import ./rules/exam { Exam }
import ./rules/lab { Lab }
import ./rules/settings { Dispenser, Settings }
import ./rules/shelf { Chemical, Item, ItemKind, Jar, Percentage, Stock }
import ./rules/tasks { ChemicalId, ItemId, Pieces, Portion, Task, TaskId }
import ./rules/units { Concentration, Grams, Ml, Money, Strength }
import ./rules/routes
import ./rules/flasks
import ./words

with test_tabs

test "an exam that's run from its printed order and sheet lacks nothing, and costs its total" {
  set_time_limit(5m)
  rehearse(random_exam(each(0..24)))
}

test "so does an exam whose chemicals have jars" {
  set_time_limit(5m)
  rehearse(with_jars(random_exam(each(24..48))))
}

test "so does an exam with picked flasks, in which no flask could be spared" {
  set_time_limit(5m)
  seed = each(48..64)
  rehearse(with_picks(if seed % 2 == 0 { random_exam(seed) } else { with_jars(random_exam(seed)) }))
}

fn rehearse(exam: Exam) {
  tab = open_with(json.encode(exam))

  show(tab, "Preparation")
  gathered = gather(tab)
  solids = gather_solids(tab)
  made = follow_recipes(tab, exam, gathered, solids)
  left = serve_students(tab, exam, made)

  bought = buy_bottles(tab, exam, gathered) + buy_jars(tab, exam, solids) + buy_equipment(tab, exam)
  check_total(tab, bought)
  check_picks(tab, exam, left)
}

// A chemical's name, and a strength of it.
type Label = (Text, Concentration)

fn label_in(text: Str) -> Label { (text.cut(',').0, number_after<Concentration>(text, ", ")) }

fn number_after<D: Decimal>(text: Str, mark: Str) -> D {
  rest = text.cut_text(mark).1 else panic("“{text}” has no “{mark}”")
  D.read(rest.cut(' ').0) else panic("“{text}” has no number after “{mark}”")
}

fn count_in(text: Str) -> Int {
  text.cut(' ').0.to_int() else panic("“{text}” isn't a count")
}

fn money_in(text: Str) -> Money { number_after<Money>(text.replace(",", ""), "$") }

fn gather(tab: BrowserTab) -> Map<Label, Ml> {
  rows = tab.texts(css(".gather li")).filter(row => not row.contains("solid"))
  gathered = Map.of(rows, row => (label_in(row), number_after<Ml>(row, "mol/L ")))
  expect gathered.size == rows.size
  gathered
}

// What a colleague would fetch, going by its name on the sheet.
data GatheredSolid { name: Text, purity: Percentage, molar_mass: Grams, needed: Grams }

fn solid_in(row: Str) -> GatheredSolid {
  GatheredSolid {
    purity: number_after<Percentage>(row.replace("%", ""), "solid ("),
    molar_mass: number_after<Grams>(row, "pure, "),
    needed: number_after<Grams>(row, "g/mol) "),
    name: "{row.cut(')').0})",
  }
}

fn gather_solids(tab: BrowserTab) -> Map<Text, GatheredSolid> {
  rows = tab.texts(css(".gather li")).filter(row => row.contains("solid"))
  solids = Map.of(rows, row => (Text(row.cut(',').0), solid_in(row)))
  expect solids.size == rows.size
  solids
}

// This is in floating point, which is near enough to tell one milligram from the next.
fn grams_for(molar_mass: Grams, purity: Percentage, strength: Concentration, flask: Ml) -> F64 {
  moles = F64(strength) * F64(flask) / 1000.0
  moles * F64(molar_mass) / (F64(purity) / 100.0)
}

fn can_come_from_jar(chemical: Chemical, strength: Concentration, settings: Settings) -> Bool {
  jar = chemical.jar else return false
  molar_mass = jar.molar_mass else panic("it's in mol/L")
  strength <= jar.dissolves_to and settings.flasks.any(flask => {
    grams_for(molar_mass, jar.purity, jar.dissolves_to, flask) >= F64(settings.smallest_weighing)
  })
}

// What a technician has in front of them as they work down the sheet, and what they've used.
data Worktop {
  stocks: Map<Label, Ml>,
  solids: Map<Text, GatheredSolid>,
  for_students: Map<Label, Ml> = Map(),
  kept_back: Map<Label, Ml> = Map(),
  rinsed: Set<(Label, Bool)> = Set(),  // A stock and a solution can have the same label.
  flasks: Map<Ml, Int> = Map(),
  water: Ml = 0,
}

// Returns what's left of each solution for the students.
fn follow_recipes(
  tab: BrowserTab,
  exam: Exam,
  gathered: Map<Label, Ml>,
  solids: Map<Text, GatheredSolid>,
) -> Map<Label, Ml> {
  var worktop = Worktop { stocks: gathered, solids }
  for at, heading in tab.texts(css(".jobs h4")) {
    worktop.follow(heading, tab.texts(css(".jobs li:nth-child({at + 1}) p")), exam)
  }

  expect worktop.stocks.all((_, left) => left == 0)
  expect worktop.solids.all((_, left) => left.needed == 0)
  expect worktop.kept_back.all((_, left) => left == 0)
  check_flasks(tab, worktop.flasks, worktop.water)
  worktop.for_students
}

fn Worktop.follow(edit self, heading: Str, sentences: [Text], exam: Exam) {
  label = label_in(heading)
  var made = Ml(0), flask_count = 0, is_mixed = false, is_warned = false, is_hard = false
  for sentence in sentences {
    if sentence.starts_with("Pour out") {
      expect number_after<Concentration>(sentence, "of the ") == label.1
      made += number_after<Ml>(sentence, "Pour out ")
      @stocks[label] -= made
    } else if sentence.starts_with("Measure") or sentence.starts_with("Weigh") {
      filled = @fill_flasks(label, sentence, exam)
      made += filled.size * filled.count
      flask_count += filled.count
      is_hard = is_hard or (filled.aliquot is some(aliquot) and aliquot < 1)
    } else if sentence.starts_with("Keep back") {
      @kept_back[label] = number_after<Ml>(sentence, "Keep back ")
    } else if sentence.starts_with("This is only for the dilutions") {
      @kept_back[label] = number_after<Ml>(sentence, "which take ")
      expect made >= @kept_back[label]
    } else if sentence.starts_with("Combine") {
      is_mixed = true
    } else {
      expect sentence.starts_with("That's too little")
      is_warned = true
    }
  }

  expect is_mixed == (flask_count > 1) and is_warned == is_hard
  expect made > 0 and made == number_after<Ml>(heading, "mol/L ")
  expect not @for_students.has(label)
  @for_students[label] = made - (@kept_back.get(label) else 0)
}

// Flasks of one size. They have no aliquot if a solid was weighed into them.
data Filled { size: Ml, count: Int, aliquot: Ml? = none }

fn Worktop.fill_flasks(edit self, label: Label, sentence: Str, exam: Exam) -> Filled {
  (size, count) = flasks_in(sentence)
  expect exam.settings.flasks.any(flask => flask == size)
  var filled = Filled { size, count }
  if sentence.starts_with("Weigh") {
    @weigh(label, sentence, size, count, exam)
  } else {
    filled.aliquot = @measure(label, sentence, size, count, exam.settings)
  }

  @flasks.get_or_insert(size, 0) += count
  @water += (size - (filled.aliquot else 0)) * count
  filled
}

// Returns the aliquot. The pipette is rinsed the first time that it goes into each source.
fn Worktop.measure(
  edit self,
  label: Label,
  sentence: Str,
  size: Ml,
  count: Int,
  settings: Settings,
) -> Ml {
  aliquot = number_after<Ml>(sentence, "Measure ")
  from = number_after<Concentration>(sentence, "of the ")
  expect label.1 < from <= label.1 * settings.dilution_limit
  expect (aliquot.units * from.units - size.units * label.1.units).abs() * 2 <= from.units

  source: Label = (label.0, from)
  is_stock = sentence.contains("stock")
  rinse: Ml = if @rinsed.has((source, is_stock)) { 0 } else { settings.pipette_rinse }
  @rinsed.add((source, is_stock))
  edit vessels = if is_stock { @stocks } else { @kept_back }
  vessels[source] -= rinse + aliquot * count
  aliquot
}

fn Worktop.weigh(edit self, label: Label, sentence: Str, size: Ml, count: Int, exam: Exam) {
  mass = number_after<Grams>(sentence, "Weigh ")
  jar = exam.lab.chemicals[ChemicalId(label.0)].jar else panic("there's no jar")
  expect mass >= exam.settings.smallest_weighing and label.1 <= jar.dissolves_to

  edit solid = @solids[label.0]
  expect (solid.purity, solid.molar_mass) == (jar.purity, jar.molar_mass else 0)
  exact = grams_for(solid.molar_mass, solid.purity, label.1, size)
  expect (F64(mass) - exact).abs() < 0.0005001
  solid.needed -= mass * count
}

fn flasks_in(sentence: Str) -> (Ml, Int) {
  several = sentence.cut_text("each of ").1
  size = number_after<Ml>(sentence, if several is none { "into a " } else { "flasks of " })
  (size, several.map(count_in) else 1)
}

fn check_flasks(tab: BrowserTab, flasks: Map<Ml, Int>, water: Ml) {
  if flasks.is_empty() { return }
  listed = tab.texts(css(".gather dd:not(:has(ul))"))
  expect Map.of(
    listed[0].split_text(", ").list(),
    fill => (number_after<Ml>(fill, "× "), count_in(fill)),
  ) == flasks
  spare = number_after<Ml>(" {listed[1]}", " ") * 1000 - water
  expect 0 <= spare < 100
}

data Turnout { attempts: Int, repeats: Int, benches: Int }

fn turnout(settings: Settings) -> Turnout {
  var seated = List.filled(settings.sittings, 0)
  for student in 0..settings.students {
    for sitting, edit count in seated {
      if settings.attendance == :everyone or student % settings.sittings == sitting { count += 1 }
    }
  }

  attempts = seated.sum()
  Turnout {
    attempts,
    repeats: (attempts * settings.repeat_percent + 99) / 100,
    benches: seated.max() else 0,
  }
}

fn picked_tasks(exam: Exam) -> List<Task> { exam.lab.tasks.values().filter(task => task.is_picked) }

// Returns what's left over of each solution.
fn serve_students(tab: BrowserTab, exam: Exam, made: Map<Label, Ml>) -> Map<Label, Ml> {
  Turnout { attempts, repeats, benches } = turnout(exam.settings)
  expect tab.count(css("h3", text: "Set out {benches.with_noun("bench", "benches")}")) == 1

  var left = copy made, missing = Set<Label>()
  for at, task in picked_tasks(exam) {
    rows = tab.texts(css(".bench:nth-child({at + 1}) li"))
    expect rows.size == task.portions.size + task.pieces.size
    for row, portion in task.portions {
      chemical = exam.lab.chemicals[portion.chemical]
      label: Label = (chemical.name, portion.strength)
      rinse: Ml = match portion.dispenser {
        :burette => exam.settings.burette_rinse
        :pipette => exam.settings.pipette_rinse
        :poured => 0
      }

      expect label_in(rows[row]) == label
      expect number_after<Ml>(rows[row], "mol/L ") == portion.volume + rinse
      if chemical.stocks.all(stock => stock.strength < portion.strength)
          and not can_come_from_jar(chemical, portion.strength, exam.settings) {
        missing.add(label)
      } else {
        left[label] -= (portion.volume + rinse) * attempts + portion.volume * repeats
      }
    }

    for row, pieces in task.pieces {
      text = rows[task.portions.size + row]
      expect text.starts_with(exam.lab.items[pieces.item].name)
        and text.ends_with(" {pieces.count}")
    }
  }

  expect left.all((_, volume) => volume >= 0)
  expect tab.texts(css(".shortfalls li")).map(label_in).sorted() == missing.keys().sorted()
  left
}

// Unless it says that its pick is set aside, a solution fills that size alone, and has less than
// one flask left over.
fn check_picks(tab: BrowserTab, exam: Exam, left: Map<Label, Ml>) {
  for label, spare in left {
    strength = Strength.of(label.1) else panic("it's a strength")
    size = exam.lab.chemicals[ChemicalId(label.0)].flask_picks.get(strength) else continue
    solution = "{label.0}, {words.number(strength)} mol/L"
    [fills] = in_box(tab, solution, ".flasks, .set-aside.flask") else continue
    expect not fills.contains("+") and number_after<Ml>(fills, "× ") == size and spare < size
  }
}

data Row { name: Text, needed: Text, packs: Int, price: Money, cost: Money }

fn rows_in(tab: BrowserTab, section: Str) -> List<Row> {
  rows = order_rows(tab, section).map(row => Row {
    name: row.name,
    needed: row.needed,
    packs: if row.order == "none" { 0 } else { count_in(row.order) },
    price: money_in(row.price),
    cost: money_in(row.cost),
  })

  expect tab.texts(css(".order.{section} h3")).sum(money_in) == rows.sum(row => row.cost)
  rows
}

fn fewest_packs(needed: Int, in_store: Int, pack: Int) -> Int {
  var packs = 0
  while in_store + packs * pack < needed { packs += 1 }
  packs
}

fn buy_bottles(tab: BrowserTab, exam: Exam, gathered: Map<Label, Ml>) -> List<Row> {
  rows = rows_in(tab, "stocks")
  expect rows.size == gathered.size
  for _, chemical in exam.lab.chemicals {
    for stock in chemical.stocks {
      label: Label = (chemical.name, stock.strength)
      needed = gathered.get(label) else continue
      row = rows.first_where(other => label_in(other.name) == label) else panic("it isn't ordered")
      expect number_after<Ml>(" {row.needed}", " ") == needed and row.price == stock.price
      expect row.packs == fewest_packs(needed.units, stock.in_store.units, stock.size.units)
    }
  }

  rows
}

fn buy_jars(tab: BrowserTab, exam: Exam, solids: Map<Text, GatheredSolid>) -> List<Row> {
  rows = rows_in(tab, "solids")
  expect rows.size == solids.size
  for name, solid in solids {
    needed = solid.needed
    jar = exam.lab.chemicals[ChemicalId(name)].jar else panic("there's no jar")
    row = rows.first_where(other => other.name == solid.name) else panic("it isn't ordered")
    expect needed > 0 and number_after<Grams>(" {row.needed}", " ") == needed
    expect row.price == jar.price
    expect row.packs == fewest_packs(needed.units, jar.in_store.units, jar.size.units)
  }

  rows
}

fn buy_equipment(tab: BrowserTab, exam: Exam) -> List<Row> {
  Turnout { attempts, repeats, benches } = turnout(exam.settings)
  var needs = Map<ItemId, Int>()
  for pieces in picked_tasks(exam).flat_map(task => task.pieces) {
    is_washed = exam.lab.items[pieces.item].kind == :glassware
    needs.get_or_insert(pieces.item, 0) += pieces.count
      * if is_washed { benches } else { attempts + repeats }
  }

  (glassware, consumables) = (rows_in(tab, "glassware"), rows_in(tab, "consumables"))
  expect glassware.size + consumables.size == needs.size
  for id, needed in needs {
    item = exam.lab.items[id]
    rows = if item.kind == :glassware { glassware } else { consumables }
    row = rows.first_where(other => other.name == item.name) else panic("it isn't ordered")
    expect count_in(row.needed) == needed and row.price == item.price
    expect row.packs == fewest_packs(needed, item.in_store, item.pack)
  }

  glassware + consumables
}

fn check_total(tab: BrowserTab, rows: [Row]) {
  expect rows.all(row => row.cost == row.price * row.packs)
  cost = rows.sum(row => row.cost)
  expect money_in(total(tab)) == cost and tab.texts(css(".grand-total")).map(money_in) == [cost]

  expect tab.is_disabled("Download CSV") == (tab.count(css(".shortfalls")) > 0)
  if tab.is_disabled("Download CSV") { return }
  tab.click("Download CSV")
  file = csv.rows(tab.downloads()[0].text(), ',')
  expect file[1..file.size - 1].map(row => [row[0], row[2], row[3], row[4]].join(" ")).sorted()
    == rows
      .filter(row => row.packs > 0)
      .map(row => "{row.name} {row.packs} {row.price} {row.cost}")
      .sorted()
  expect file[file.size - 1] == ["Total", "", "", "", "{cost}"]
}

// There are only a few strengths, so that portions, stocks and choices often meet.
const strengths: List<Strength> = [0.00004, 0.001, 0.003, 0.02, 0.1, 0.15, 1, 2]

fn random_exam(seed: Int) -> Exam {
  var rng = random.new(seed), lab = Lab()
  for name in ["Acid", "Base", "Dye"] {
    lab.save_chemical(ChemicalId(name), random_chemical(edit rng, name))
  }

  for name in ["Beaker", "Funnel", "Paper", "Vial"] {
    lab.save_item(ItemId(name), Item {
      name,
      kind: ItemKind.all[rng.below(2)],
      pack: 1 + rng.below(12),
      price: Money.units(rng.below(5000)),
      in_store: rng.below(3) * rng.below(200),
    })
  }

  for number in 0..4 {
    lab.save_task(TaskId("{number}"), Task {
      title: "Task {number}",
      portions: List.filled_by(1 + rng.below(5), _ => Portion {
        chemical: lab.chemicals.keys()[rng.below(3)],
        strength: strengths[rng.below(strengths.size)],
        volume: Ml.units(1 + rng.below(6000)),
        dispenser: Dispenser.all[rng.below(3)],
      }),
      pieces: List.filled_by(rng.below(4), _ => Pieces {
        item: lab.items.keys()[rng.below(4)],
        count: 1 + rng.below(3),
      }),
      is_picked: number == 0 or rng.below(4) > 0,
    })
  }

  Exam { title: "Exam {seed}", currency: "USD", settings: random_settings(edit rng), lab }
}

fn random_chemical(edit rng: Rng, name: Str) -> Chemical {
  var chemical = Chemical { name }
  for strength in strengths {
    // Most chemicals have the strongest stock, so that most exams can be made in full.
    if rng.below(8) < if strength == 2 { 6 } else { 2 } {
      chemical.stocks += [
        Stock {
          strength,
          size: Ml(25 * (1 + rng.below(20))),
          price: Money.units(rng.below(3000)),
          in_store: Ml.units(rng.below(2) * rng.below(50_000)),
        },
      ]
    }

    chemical.choices.push(routes.Choice {
      strength,
      source: :solution(strengths[rng.below(strengths.size)]),
    })
  }

  chemical
}

// Each chemical gets a jar, which is chosen for some strengths, and loses about half its bottles.
fn with_jars(take exam: Exam) -> Exam {
  var rng = random.new(exam.settings.burette_rinse.units), changed = exam
  changed.settings.smallest_weighing = Grams.units(10 * 10.pow(rng.below(4)))
  for id, chemical in exam.lab.chemicals {
    jar = Jar {
      size: Grams.units(5000 + rng.below(200_000)),
      price: Money.units(rng.below(3000)),
      in_store: Grams.units(rng.below(2) * rng.below(100_000)),
      purity: Percentage.units(5000 + rng.below(5001)),
      molar_mass: Grams.units(20_000 + rng.below(400_000)),
      dissolves_to: strengths[2 + rng.below(6)],
    }

    stocks = chemical.stocks.filter(_ => rng.below(2) == 0)
    choices = chemical.choices.map(choice => {
      if rng.below(3) == 0 { routes.Choice { ..choice, source: :jar } } else { choice }
    })

    changed.lab.save_chemical(
      id,
      Chemical { ..chemical, stocks, jar, choices },
      replacing: chemical,
    )
  }

  changed
}

// Every strength gets a pick, and now and then its size isn't on the shelf.
fn with_picks(take exam: Exam) -> Exam {
  var rng = random.new(exam.settings.pipette_rinse.units), changed = exam
  sizes: List<flasks.FlaskSize> = exam.settings.flasks + [20]
  for id in exam.lab.chemicals.keys() {
    for strength in strengths {
      changed.lab.pick_flask(id, strength, sizes[rng.below(sizes.size)])
    }
  }

  changed
}

fn random_settings(edit rng: Rng) -> Settings {
  shelves: List<flasks.FlaskSizes> = [
    [50, 100, 250, 500, 1000, 2000],
    [5, 25],
    [10, 200, 5000],
    [250],
  ]
  Settings {
    students: 1 + rng.below(30),
    sittings: 1 + rng.below(4),
    attendance: if rng.below(2) == 0 { :divided } else { :everyone },
    repeat_percent: rng.below(60),
    burette_rinse: Ml.units(rng.below(2000)),
    pipette_rinse: Ml.units(rng.below(1000)),
    flasks: shelves[rng.below(shelves.size)],
    dilution_limit: 10 + rng.below(91),
  }
}
