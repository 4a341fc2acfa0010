// The quantities that the rules work in. They're all exact decimals, so two solutions of 0.1 mol/L
// always match, and a total never drifts by a cent.

// Milliliters, to the hundredth that a burette can be read to.
pub type Ml = Decimal(2)

// Grams, to the milligram.
pub type Grams = Decimal(3)

pub type Money = Decimal(2)
pub type Price = Money where 0 <= it <= 10_000_000

// A concentration, in whichever unit its chemical is measured in.
pub type Concentration = Decimal(6)
pub type Strength = Concentration where 0 < it <= 1000

pub type Name = Text where not it.is_blank()

// A figure doesn't fit in its type. There's no limit on portions, so any exam might have one.
pub data TooLarge {}

pub fn add_up<D: Decimal>(amounts: [D]) -> D {
  spec exact = amounts.sum(amount => amount.units)
  claim if succeeds { result.units == exact } else { exact < 0 or exact > Int.max_value() }
  claim never panics

  total = Int.of(amounts.sum(amount => i128(amount.units))) else fail TooLarge {}
  D.units(total)
}
