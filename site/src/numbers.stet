// The kinds of number that can be typed: how each is read, and what to say if it can't be.
import unicode
import ./rules/settings { DilutionLimit, Percent, Rinse, Sittings, SmallestWeighing, Students }
import ./rules/shelf {
  BottleSize, JarSize, MolarMass, PackSize, Percentage, Purity, StoredCount, StoredMass,
  StoredVolume,
}
import ./rules/tasks { PieceCount, PortionSize }
import ./rules/units { Concentration, Grams, Ml, Money, Price, Strength }
import ./words

pub data Kind<T> { read: fn(Str) -> T?, write: fn(T) -> Text, advice: Text, is_whole: Bool }

// What a field in an editor holds. It has no number while it's blank, or its text is refused.
pub data Entry<T> { text: Text = "", number: T? = none }

pub const students = whole<Students>(Students.of, 1, 500)
pub const sittings = whole<Sittings>(Sittings.of, 1, 20)
pub const percent = whole<Percent>(Percent.of, 0, 300)
pub const dilution_limit = whole<DilutionLimit>(DilutionLimit.of, 10, 100)
pub const piece_count = whole<PieceCount>(PieceCount.of, 1, 100)
pub const pack_size = whole<PackSize>(PackSize.of, 1, 10_000)
pub const stored_count = whole<StoredCount>(StoredCount.of, 0, 1_000_000)

pub const rinse = decimal<Ml, Rinse>(Rinse.of, 0, 100)
pub const portion_size = decimal<Ml, PortionSize>(PortionSize.of, 0.01, 1000)
pub const bottle_size = decimal<Ml, BottleSize>(BottleSize.of, 1, 25_000)
pub const stored_volume = decimal<Ml, StoredVolume>(StoredVolume.of, 0, 1_000_000)
pub const price = decimal<Money, Price>(Price.of, 0, 10_000_000)

pub const strength = trimmed<Concentration, Strength>(Strength.of, 0.000001, 1000)
pub const jar_size = trimmed<Grams, JarSize>(JarSize.of, 0.1, 25_000)
pub const stored_mass = trimmed<Grams, StoredMass>(StoredMass.of, 0, 1_000_000)
pub const molar_mass = trimmed<Grams, MolarMass>(MolarMass.of, 1, 10_000)
pub const purity = trimmed<Percentage, Purity>(Purity.of, 1, 100)
pub const smallest_weighing = trimmed<Grams, SmallestWeighing>(SmallestWeighing.of, 0.01, 10)

pub fn Kind.entry<T: Copy + Owned>(self, number: T) -> Entry<T> {
  Entry { text: @write(number), number }
}

pub fn Entry.is_refused<T>(self) -> Bool { @number is none and not unicode.trim(@text).is_empty() }

fn whole<T: Shown + Owned>(take of: fn(Int) -> T?, least: T, most: T) -> Kind<T> {
  advice = "Enter a whole number from {least} to {most}."
  Kind { read: read_whole<T>(_, of), write: in_full<T>, advice, is_whole: true }
}

fn decimal<D: Decimal, T: Shown + Owned>(take of: fn(D) -> T?, least: D, most: D) -> Kind<T> {
  advice = "Enter a number from {words.number(least)} to {words.number(most)}, "
    + "with up to {D.places} decimal places and no thousands mark."
  Kind { read: read_decimal<D, T>(_, of), write: in_full<T>, advice, is_whole: false }
}

// This is written without trailing zeros, since 100.000 g could be taken for a hundred thousand.
fn trimmed<D: Decimal, T: Shown + Owned>(take of: fn(D) -> T?, least: D, most: D) -> Kind<T> {
  Kind { ..decimal<D, T>(of, least, most), write: without_zeros<D, T> }
}

fn in_full<T: Shown>(number: T) -> Text { "{number}" }

fn without_zeros<D: Decimal, T: Shown>(number: T) -> Text {
  words.number(D.read("{number}") else panic("it's one of these decimals"))
}

// A whole number has no decimal mark, so a comma can only be between its thousands.
fn read_whole<T>(typed: Str, of: fn(Int) -> T?) -> T? {
  text = in_ascii(typed)
  if text.has(',') and not could_be_thousands(text, ',') { return none }
  of(try text.replace(",", "").to_int())
}

// A comma is a decimal mark, except in a number such as 1,250. Where there's no third decimal
// place, 1.250 is just as doubtful.
fn read_decimal<D: Decimal, T: Owned>(typed: Str, of: fn(D) -> T?) -> T? {
  text = in_ascii(typed)
  if could_be_thousands(text, ',') { return none }
  if D.places < 3 and could_be_thousands(text, '.') { return none }
  of(try D.read(text.replace(",", ".")))
}

// India's groups have two digits, apart from the last.
fn could_be_thousands(text: Str, mark: u8) -> Bool {
  groups = text.split(mark).list()
  [first, .., last] = groups else return false
  (first.to_int() else 0) > 0 and last.size == 3 and groups[1..].all(group => 2 <= group.size <= 3)
}

// A keyboard may have full-width or Arabic digits, and a decimal mark to match.
fn in_ascii(typed: Str) -> Text {
  var text = ""
  for char in unicode.trim(typed).chars {
    if unicode.digit_value(char) is some(digit) {
      text.add("{digit}")
    } else {
      text.push_char(char)
    }
  }

  text.replace("．", ".").replace("٫", ".")
}
