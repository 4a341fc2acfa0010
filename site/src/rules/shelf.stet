// What the laboratory can buy, and how much of it is already in the store.
import ./flask_picks { FlaskPicks }
import ./routes { Choice }
import ./units { Grams, Ml, Name, Price, Strength }

pub table Unit    | label: Str {
  molar           | "mol/L"
  percent         | "%"
  grams_per_liter | "g/L"
}

// The color that a chemical is drawn in.
pub type Tint = clear | blue | green | yellow | amber | red | pink | violet

pub type BottleSize = Ml where 1 <= it <= 25_000
pub type StoredVolume = Ml where 0 <= it <= 1_000_000

// A solution as the supplier sells it. The price is for one bottle.
pub data Stock { strength: Strength, size: BottleSize, price: Price, in_store: StoredVolume = 0 }

// A stock is known by its strength, so no two of a chemical's can have the same one.
pub type Stocks = List<Stock> where are_distinct(it)

pub fn are_distinct(stocks: [Stock]) -> Bool {
  stocks.all(stock => stocks.count(other => other.strength == stock.strength) == 1)
}

pub type JarSize = Grams where 0.1 <= it <= 25_000
pub type StoredMass = Grams where 0 <= it <= 1_000_000
pub type MolarMass = Grams where 1 <= it <= 10_000

pub type Percentage = Decimal(2)
pub type Purity = Percentage where 1 <= it <= 100

// A solid as the supplier sells it. The price is for one jar.
pub data Jar {
  size: JarSize,
  price: Price,
  in_store: StoredMass = 0,
  purity: Purity = 100,
  molar_mass: MolarMass? = none,
  dissolves_to: Strength,
}

// Moles can't be weighed out without a molar mass.
pub fn lacks_molar_mass(jar: Jar?, unit: Unit) -> Bool {
  unit == :molar and jar is some(it) and it.molar_mass is none
}

// All of a chemical's strengths are in its one unit, so any two can be compared.
pub data Chemical {
  name: Name,
  formula: Text = "",
  unit: Unit = :molar,
  tint: Tint = :clear,
  stocks: Stocks = [],
  jar: Jar? = none,
  choices: List<Choice> = [],
  flask_picks: FlaskPicks = Map(),
} where not lacks_molar_mass(jar, unit)

pub fn Chemical.stock_strengths(self) -> List<Strength> {
  claim result.size == @stocks.size
    and every at in 0..result.size { result[at] == @stocks[at].strength }

  @stocks.map(stock => stock.strength)
}

// Replaces the stock that has the same strength as this one.
pub fn Chemical.with_stock(self, changed: Stock) -> Chemical {
  claim result == Chemical { ..self, stocks: result.stocks } and result.stocks.size == @stocks.size
  claim every at, stock in @stocks {
    result.stocks[at] == if stock.strength == changed.strength { changed } else { stock }
  }

  stocks = @stocks.map(stock => if stock.strength == changed.strength { changed } else { stock })
  Chemical { ..self, stocks }
}

// Glassware is anything that's washed and used again.
pub table ItemKind | label: Str {
  glassware        | "Glassware"
  consumable       | "Consumable"
}

pub type PackSize = Int where 1 <= it <= 10_000
pub type StoredCount = Int where 0 <= it <= 1_000_000

// The price is for one pack, and `in_store` counts single pieces.
pub data Item {
  name: Name,
  kind: ItemKind,
  pack: PackSize = 1,
  price: Price,
  in_store: StoredCount = 0,
}
