test "a strength is read with either decimal mark, unless that's ambiguous" {
  expect strength.read("0,005") == 0.005
  expect strength.read(" 1,5 ") == 1.5
  expect strength.read(".5") == 0.5
  expect strength.read("1.250") == 1.25
  expect strength.read(each("1,000", "0", "-1", "1001", "0.0000001", "0.1 M", "")) is none
}

test "a price is never taken to have a thousands mark, and is never rounded" {
  expect price.read(each("2,50", "2.5", "２．５", "٢٫٥")) == 2.5
  expect price.read("0,250") == 0.25
  expect price.read(each("1,250", "1.250", "1,250.50", "1.250,50", "1,000,000", "0,125")) is none
}

test "a whole number may have commas between its thousands, and nowhere else" {
  expect stored_count.read(each("100000", "100,000", "1,00,000", " +１０００００ ")) == 100_000
  expect stored_count.read(each("2,5", "2,50", "0,250", "1,,000", "2.0", "1.000", "many", ""))
    is none
}

test "a number reads back as it's shown" (part: Strength, cost: Price, count: StoredCount) {
  expect strength.read(strength.write(part)) == part
  expect price.read(price.write(cost)) == cost
  expect stored_count.read(stored_count.write(count)) == count
}

test "a mass is shown without trailing zeros, and reads back" (mass: StoredMass) {
  expect (jar_size.write(100), molar_mass.write(210.14)) == ("100", "210.14")
  expect stored_mass.read(stored_mass.write(mass)) == mass
}

type Fine = Decimal(7)

// Takes the range and the places from the advice, and tries the numbers on either side of each.
fn check_advice<T>(kind: Kind<T>) {
  figures = kind.advice.replace(",", "").words().list().filter_map(word => Fine.read(word))
  (least, most, places) = (figures[0], figures[1], figures.get(2)?.to_int(:down) else 0)
  step = Fine.units(10.pow(7 - places))
  for taken in [least, least + step, most] { expect kind.read(words.number(taken)) is not none }
  for refused in [least - step, least + step.div(10, :down), most + step] {
    expect kind.read(words.number(refused)) is none
  }
}

test "each kind's advice gives exactly the range and the places that its type has" {
  check_advice(students)
  check_advice(sittings)
  check_advice(percent)
  check_advice(dilution_limit)
  check_advice(piece_count)
  check_advice(pack_size)
  check_advice(stored_count)
  check_advice(rinse)
  check_advice(portion_size)
  check_advice(bottle_size)
  check_advice(stored_volume)
  check_advice(price)
  check_advice(strength)
  check_advice(jar_size)
  check_advice(stored_mass)
  check_advice(molar_mass)
  check_advice(purity)
  check_advice(smallest_weighing)
}
