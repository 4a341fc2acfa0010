// A strength as it's typed in a field. A field that's tied to the Decimal itself would show 0.1 as
// 0.100000.
import ./rules/units { Concentration, Strength }
import ./words

pub data TypedStrength { strength: Strength }

pub TypedStrength is Shown {
  fn text(self) -> Text { words.number(@strength) }
}

pub TypedStrength is FromText {
  misfit = "Enter a strength from 0.000001 to 1000, such as 0.05."

  fn read(text: Str) -> TypedStrength? {
    if could_be_thousands(text) { return none }
    amount = try Concentration.read(text.trim().replace(",", "."))
    TypedStrength { strength: try Strength.of(amount) }
  }
}

// A comma is taken for a decimal mark, except in a number such as 1,000.
fn could_be_thousands(text: Str) -> Bool {
  (whole, some(rest)) = text.trim().cut(',') else return false
  rest.size == 3 and (whole.to_int() else 0) > 0
}

test "a strength is read with either decimal mark, unless that's ambiguous" {
  expect TypedStrength.read("0,005")?.strength == 0.005
  expect TypedStrength.read(" 1,5 ")?.strength == 1.5
  expect TypedStrength.read(".5")?.strength == 0.5
  expect TypedStrength.read(each("1,000", "0", "-1", "1001", "0.0000001", "0.1 M", "")) is none
}

test "a strength reads back as it's shown" (typed: TypedStrength) {
  expect TypedStrength.read("{typed}") == typed
}
