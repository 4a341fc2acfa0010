// How quantities are written on the page.
import locale
import unicode
import ./rules/flasks { Fill }
import ./rules/routes { Source }
import ./rules/settings { Settings }
import ./rules/shelf { Chemical, Jar }
import ./rules/units { Concentration, Grams, Ml, Money }

// Leaves off the trailing zeros. It has no thousands mark, which half of the world would read as a
// decimal one.
pub fn number<D: Decimal>(amount: D) -> Text {
  var text = amount.text()
  while text.ends_with("0") { text.truncate(text.size - 1) }
  text.strip_suffix(".") else text
}

pub fn volume(amount: Ml) -> Text { "{number(amount)} mL" }

pub fn mass(amount: Grams) -> Text { "{number(amount)} g" }

pub fn money(amount: Money, currency: Str) -> Text { locale.money(amount, currency, decimals: 2) }

// A large volume, rounded up to a tenth of a liter.
pub fn liters(amount: Ml) -> Text {
  tenths = amount.to_int(:up).ceil_div(100)
  "{tenths / 10}.{tenths % 10} L"
}

pub fn strength(amount: Concentration, chemical: Chemical) -> Text {
  "{number(amount)} {chemical.unit.label}"
}

pub fn solution(amount: Concentration, chemical: Chemical) -> Text {
  "{chemical.name}, {strength(amount, chemical)}"
}

pub fn solid(chemical: Chemical) -> Text { "{chemical.name}, solid" }

// What to buy or fetch. The masses are wrong for any other purity or, in mol/L, any other hydrate.
pub fn exact_solid(jar: Jar, chemical: Chemical) -> Text {
  purity = "{number(jar.purity)}% pure"
  if chemical.unit == :molar and jar.molar_mass is some(molar_mass) {
    "{solid(chemical)} ({purity}, {number(molar_mass)} g/mol)"
  } else {
    "{solid(chemical)} ({purity})"
  }
}

pub fn source(from: Source, chemical: Chemical) -> Text {
  match from {
    :stock(amount) => "{strength(amount, chemical)} stock"
    :solution(amount) => "{strength(amount, chemical)} solution"
    :jar => "jar"
  }
}

pub fn fill_of(fill: Fill) -> Text { "{fill.count} × {volume(fill.size)}" }

pub fn pack(size: Int) -> Text {
  if size == 1 { "single" } else { "pack of {size}" }
}

pub fn attendance(settings: Settings) -> Text {
  students = settings.students.with_noun("student", "students")
  if settings.sittings == 1 { return "{students} in one sitting" }
  match settings.attendance {
    :divided => "{students} over {settings.sittings} sittings"
    :everyone => "{students} at each of {settings.sittings} sittings"
  }
}

pub fn file_name(title: Str) -> Text {
  if title.is_blank() { "exam" } else { unicode.lower(title).words().list().join("-") }
}

pub fn turnout(settings: Settings) -> Text {
  benches = settings.benches().with_noun("bench", "benches")
  attempts = settings.attempts().with_noun("attempt", "attempts")
  repeats = settings.repeats().with_noun("repeat", "repeats")
  "{benches} at once. Each task has {attempts} and {repeats}."
}

expect [volume(0), volume(1000), volume(2.5), volume(10.05)]
  == ["0 mL", "1000 mL", "2.5 mL", "10.05 mL"]

expect [liters(0), liters(1000), liters(1000.01)] == ["0.0 L", "1.0 L", "1.1 L"]

test "a volume or a strength is written in full, so two never look alike" (
  amount: Ml,
  part: Concentration,
) {
  expect Ml.read(number(amount)) == amount and Concentration.read(number(part)) == part
}
