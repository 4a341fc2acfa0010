import ./tasks { Pieces }

const beaker = Item { name: "Beaker", kind: :glassware, pack: 10, price: 20, in_store: 4 }
const paper = Item { name: "Filter paper", kind: :consumable, pack: 50, price: 6 }

const picked: List<Task> = [
  Task {
    title: "A",
    pieces: [Pieces { item: "beaker", count: 2 }, Pieces { item: "paper", count: 3 }],
  },
  Task { title: "B", pieces: [Pieces { item: "beaker", count: 1 }] },
]

test "glassware is counted for each task and each bench, but not again for a later sitting" {
  one_sitting = count("beaker", beaker, picked, Settings { students: 13, sittings: 1 })
  expect (one_sitting.needed, one_sitting.purchase) == (39, Purchase { packs: 4, cost: 80 })
  expect count("beaker", beaker, picked, Settings { students: 13, sittings: 3 }).needed == 15

  everyone = Settings { students: 13, sittings: 3, attendance: :everyone }
  expect count("beaker", beaker, picked, everyone).needed == 39
}

test "a consumable is counted for every attempt and every repeat" {
  divided = Settings { students: 13, sittings: 3, repeat_percent: 25 }
  supply = count("paper", paper, picked, divided)
  expect (supply.needed, supply.purchase) == (51, Purchase { packs: 2, cost: 12 })
  expect count("paper", paper, picked, Settings { ..divided, attendance: :everyone }).needed == 147
}
