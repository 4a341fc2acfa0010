import ./shelf { Jar, Unit }

const dye = Solid { per_liter: 1, purity: 100, dissolves_to: 10 }

fn mass_in(unit: Unit, strength: Strength, flask: FlaskSize) -> Grams? {
  jar = Jar { size: 25, price: 6, purity: 99.5, molar_mass: 248.18, dissolves_to: 2 }
  solid_of(Chemical { name: "Thiosulfate", unit, jar })?.mass_for(strength, flask)
}

test "a mass follows the chemical's unit, and makes up for its purity" {
  expect mass_in(:molar, 0.1, 2000) == 49.885
  expect mass_in(:molar, 0.1, 250) == 6.236
  expect mass_in(:grams_per_liter, 1.99, 500) == 1
  expect mass_in(:percent, 1.99, 500) == 10
}

test "half a milligram is rounded up, and any less is rounded down" {
  expect dye.mass_for(0.401, 500) == 0.201
  expect dye.mass_for(0.400999, 500) == 0.2
}

test "the heaviest flask that can be entered is still exact" {
  expect Solid { per_liter: 10_000, purity: 1, dissolves_to: 1000 }.mass_for(1000, 5000)
    == 5_000_000_000
}

test "a flask takes the smallest weighing only if it does so before rounding" {
  expect dye.least_flask(0.4, 0.1) == 250
  expect dye.least_flask(0.399, 0.1) == 250.63
}

test "what can be weighed runs from the largest flask's limit up to what the jar dissolves to" {
  expect weighable_of(dye, Settings {}) == Weighable { weakest: 0.05, strongest: 10 }
  expect weighable_of(Solid { ..dye, purity: 50 }, Settings { flasks: [500, 100] })?.weakest == 0.1
  expect weighable_of(Solid { ..dye, dissolves_to: 0.05 }, Settings {}) is not none
  expect weighable_of(Solid { ..dye, dissolves_to: 0.049999 }, Settings {}) is none
  expect weighable_of(none, Settings {}) is none
}
