// A chemical while it's in the editor, where its bottles and its jar may be only partly filled in.
import ../drafts { Unfinished, tidy }
import ../numbers { Entry }
import ../rules/lab
import ../rules/shelf {
  BottleSize, Chemical, Jar, JarSize, MolarMass, Purity, Stock, Stocks, StoredMass, StoredVolume,
  Tint, Unit,
}
import ../rules/units { Name, Price, Strength }

pub data BottleRow {
  key number: Int,
  strength: Entry<Strength> = Entry {},
  size: Entry<BottleSize> = Entry {},
  price: Entry<Price> = Entry {},
  in_store: Entry<StoredVolume> = Entry {},
}

pub data JarDraft {
  size: Entry<JarSize> = Entry {},
  price: Entry<Price> = Entry {},
  in_store: Entry<StoredMass> = Entry {},
  purity: Entry<Purity> = numbers.purity.entry(100),
  molar_mass: Entry<MolarMass> = Entry {},
  dissolves_to: Entry<Strength> = Entry {},
}

pub data ChemicalDraft {
  name: Text = "",
  formula: Text = "",
  unit: Unit = :molar,
  tint: Tint = :clear,
  bottles: List<BottleRow> = [BottleRow { number: 0 }],
  jar: JarDraft? = none,
}

pub fn ChemicalDraft.of(chemical: Chemical) -> ChemicalDraft {
  bottles = List.filled_by(chemical.stocks.size, number => {
    Stock { strength, size, price, in_store } = chemical.stocks[number]
    BottleRow {
      number,
      strength: numbers.strength.entry(strength),
      size: numbers.bottle_size.entry(size),
      price: numbers.price.entry(price),
      in_store: numbers.stored_volume.entry(in_store),
    }
  })

  ChemicalDraft {
    name: chemical.name,
    formula: chemical.formula,
    unit: chemical.unit,
    tint: chemical.tint,
    bottles,
    jar: chemical.jar.map(JarDraft.of),
  }
}

pub fn ChemicalDraft.add_bottle(edit self) {
  @bottles.push(BottleRow { number: (@bottles.last()?.number else 0) + 1 })
}

// Lays the draft over the chemical that's `saved`, so all that the editor doesn't show is kept.
pub fn ChemicalDraft.finish(self, saved: Chemical?) -> Chemical {
  claim if succeeds and saved is some(before) {
    result.choices == before.choices and result.flask_picks == before.flask_picks
  }

  drafts.check_name(@name)
  bottles = stocks_in(@bottles)
    else fail Unfinished { problem: "Fill in each bottle, or remove it." }
  stocks = Stocks.of(bottles) else fail Unfinished {
    problem: "Two bottles have the same strength. Keep the one that you'd order.",
  }

  jar = @jar?.jar()
  if @jar is not none and jar is none {
    fail Unfinished { problem: "Fill in the jar, or remove it." }
  }

  if shelf.lacks_molar_mass(jar, @unit) {
    fail Unfinished {
      problem: "Give the jar a molar mass. A strength in mol/L can't be weighed out without one.",
    }
  }

  name: Name = tidy(@name)
  base = saved else Chemical { name }
  Chemical { ..base, name, formula: tidy(@formula), unit: @unit, tint: @tint, stocks, jar }
}

// Returns none if a row is unfinished, so that no bottle is ever dropped unseen.
fn stocks_in(rows: [BottleRow]) -> List<Stock>? {
  claim (result is none) == any row in rows { row.stock() is none }
  claim if result is some(stocks) {
    stocks.size == rows.size and every at, row in rows { row.stock() == stocks[at] }
  }

  var stocks = List<Stock>()
  for row in rows { stocks.push(try row.stock()) }
  stocks
}

fn BottleRow.stock(self) -> Stock? {
  Stock {
    strength: try @strength.number,
    size: try @size.number,
    price: try @price.number,
    in_store: @in_store.number else 0,
  }
}

fn JarDraft.of(jar: Jar) -> JarDraft {
  JarDraft {
    size: numbers.jar_size.entry(jar.size),
    price: numbers.price.entry(jar.price),
    in_store: numbers.stored_mass.entry(jar.in_store),
    purity: numbers.purity.entry(jar.purity),
    molar_mass: jar.molar_mass.map(mass => numbers.molar_mass.entry(mass)) else Entry {},
    dissolves_to: numbers.strength.entry(jar.dissolves_to),
  }
}

// Returns none if it's unfinished.
fn JarDraft.jar(self) -> Jar? {
  Jar {
    size: try @size.number,
    price: try @price.number,
    in_store: @in_store.number else 0,
    purity: try @purity.number,
    molar_mass: @molar_mass.number,
    dissolves_to: try @dissolves_to.number,
  }
}

test "any jar comes back from the editor as it was" (jar: Jar) {
  expect JarDraft.of(jar).jar() == jar
}

test "any chemical comes back from the editor as it was, apart from its spacing" (
  chemical: Chemical,
) {
  if lab.name_key(chemical.name).is_empty() { return }
  expect ChemicalDraft.of(chemical).finish(chemical)
    == Chemical { ..chemical, name: tidy(chemical.name), formula: tidy(chemical.formula) }
}
