// How much of a solid goes into a flask, and which strengths the balance can weigh.
import ./flasks { FlaskSize }
import ./settings { Settings, SmallestWeighing }
import ./shelf { Chemical, MolarMass, Purity }
import ./units { Concentration, Grams, Ml, Strength }

// What's in a chemical's jar. A liter at a strength of 1 has `per_liter` of the pure substance.
pub data Solid { per_liter: MolarMass, purity: Purity, dissolves_to: Strength }

// The strengths that can be weighed, which are these two and all between.
pub data Weighable { weakest: Concentration, strongest: Strength } where weakest <= strongest

// A flask's milligrams are its size, the strength and `per_liter`, over the purity and this, when
// each is counted in its last decimal place.
const scale = 10_000_000

pub fn solid_of(chemical: Chemical) -> Solid? {
  claim (result is none) == (chemical.jar is none)
  claim if result is some(solid) and chemical.jar is some(jar) {
    solid.purity == jar.purity
      and solid.dissolves_to == jar.dissolves_to
      and (chemical.unit != :molar or solid.per_liter == jar.molar_mass)
      and (chemical.unit != :grams_per_liter or solid.per_liter == 1)
      and (chemical.unit != :percent or solid.per_liter == 10)
  }

  jar = try chemical.jar
  per_liter: MolarMass = match chemical.unit {
    :molar => jar.molar_mass else panic("a jar in mol/L has a molar mass")
    :grams_per_liter => 1
    :percent => 10
  }

  Solid { per_liter, purity: jar.purity, dissolves_to: jar.dissolves_to }
}

// The exact mass in milligrams, as a fraction. A liter is 100,000 units of volume, a strength of 1
// is 1,000,000 units, a gram is 1000, and a purity of 100% is 10,000.
spec fn exact_mass(solid: Solid, strength: Strength, flask: Ml) -> (Int, Int) {
  numerator = 1000 * flask.units * strength.units * solid.per_liter.units * 10_000
  denominator = 100_000 * 1_000_000 * 1000 * solid.purity.units
  (numerator, denominator)
}

// The mass is within half a milligram of the exact one, and a half goes up.
pub spec fn is_accurate(mass: Grams, solid: Solid, strength: Strength, flask: Ml) -> Bool {
  (numerator, denominator) = exact_mass(solid, strength, flask)
  -denominator < 2 * (mass.units * denominator - numerator) <= denominator
}

// Before it's rounded, the flask's mass is at least the smallest weighing.
pub spec fn is_heavy_enough(
  solid: Solid,
  strength: Strength,
  flask: Ml,
  smallest: SmallestWeighing,
) -> Bool {
  (numerator, denominator) = exact_mass(solid, strength, flask)
  numerator >= smallest.units * denominator
}

pub spec fn can_be_weighed(strength: Strength, solid: Solid?, settings: Settings) -> Bool {
  solid is some(it) and strength <= it.dissolves_to and any size in settings.flasks {
    is_heavy_enough(it, strength, size, settings.smallest_weighing)
  }
}

pub fn Solid.mass_for(self, strength: Strength, flask: FlaskSize) -> Grams {
  claim result >= 0 and is_accurate(result, self, strength, flask)
  claim never panics

  pure = i128(flask.units) * strength.units * @per_liter.units
  divisor = i128(@purity.units) * scale
  Grams.units(Int((2 * pure + divisor) / (2 * divisor)))
}

// The least volume that takes the smallest weighing.
pub fn Solid.least_flask(self, strength: Strength, smallest: SmallestWeighing) -> Ml {
  claim every size: FlaskSize {
    (size >= result) == is_heavy_enough(self, strength, size, smallest)
  }

  Ml.units((smallest.units * @purity.units * scale).ceil_div(strength.units * @per_liter.units))
}

// Returns none if there's no jar, or if even the strength that it dissolves to can't be weighed.
pub fn weighable_of(solid: Solid?, settings: Settings) -> Weighable? {
  claim every strength: Strength {
    can_weigh(strength, result) == can_be_weighed(strength, solid, settings)
  }

  Solid { per_liter, purity, dissolves_to } = try solid
  largest = settings.flasks.max() else panic("the shelf has a flask")
  least = settings.smallest_weighing.units * purity.units * scale
  weakest = Concentration.units(least.ceil_div(largest.units * per_liter.units))
  if weakest > dissolves_to { return none }
  Weighable { weakest, strongest: dissolves_to }
}

pub fn can_weigh(strength: Strength, weighable: Weighable?) -> Bool {
  weighable is some(range) and range.weakest <= strength <= range.strongest
}
