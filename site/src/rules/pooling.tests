import ./tasks { ChemicalId }

const acid = ChemicalId("acid")

const portions: List<Portion> = [
  Portion { chemical: acid, strength: 0.1, volume: 50, dispenser: :burette },
  Portion { chemical: acid, strength: 1, volume: 7, dispenser: :poured },
  Portion { chemical: acid, strength: 0.100, volume: 20, dispenser: :pipette },
]

test "portions of the same strength are pooled, with their rinses and repeats" {
  demand = pool(0.1, portions, Settings { students: 10, repeat_percent: 25 })
  expect demand == Demand { attempts: 700, rinsing: 150, repeats: 210, total: 1060 }
}

test "a poured solution needs no rinse, and is used again at each sitting" {
  settings = Settings { students: 10, sittings: 2, attendance: :everyone, repeat_percent: 0 }
  expect pool(1, portions, settings) == Demand { attempts: 140, rinsing: 0, repeats: 0, total: 140 }
}

test "a strength that no task uses has no demand" {
  expect pool(0.5, portions, Settings {}).total == 0
}
