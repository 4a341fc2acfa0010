// Turns an amount that's needed into whole packs or bottles, and their cost.
import ./units { Money, Price, TooLarge }

pub data Purchase { packs: Int, cost: Money }

// The packs cover what the store lacks, and one pack fewer wouldn't.
pub spec fn is_just_enough(purchase: Purchase, lacking: Int, pack: Int, price: Price) -> Bool {
  purchase.packs >= 0
    and purchase.packs * pack >= lacking
    and (purchase.packs == 0 or (purchase.packs - 1) * pack < lacking)
    and purchase.cost == price * purchase.packs
}

// `lacking` and `pack` are in the same unit. `lacking` is negative if the store has some to spare.
pub fn buy(lacking: Int, pack: Int, price: Price) -> Purchase {
  require pack >= 1
  claim if succeeds { is_just_enough(result, lacking, pack, price) }
  claim fails == (price.units * max(lacking, 0).ceil_div(pack) > Int.max_value())
  claim never panics

  packs = max(lacking, 0).ceil_div(pack)
  cents = price.units.checked_mul(packs) else fail TooLarge {}
  Purchase { packs, cost: Money.units(cents) }
}

expect buy(100, 100, 2.5) == Purchase { packs: 1, cost: 2.5 }
expect buy(101, 100, 2.5) == Purchase { packs: 2, cost: 5 }
expect buy(0, 100, 2.5) == Purchase { packs: 0, cost: 0 }
expect buy(-250, 100, 2.5) == Purchase { packs: 0, cost: 0 }
