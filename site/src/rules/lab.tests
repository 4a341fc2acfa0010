import ./shelf { Stock }
import ./tasks { Pieces, Portion }
import ./units { Name }

const titration = Task {
  title: "Titration",
  portions: [Portion { chemical: "acid", strength: 0.1, volume: 25 }],
  pieces: [Pieces { item: "burette", count: 1 }],
}

fn lab_with_titration() -> Lab {
  var lab = Lab()
  lab.save_chemical("acid", Chemical { name: "Acid" })
  lab.save_item("burette", Item { name: "Burette", kind: :glassware, price: 30 })
  lab.save_task("titration", titration)
  lab
}

test "a task can't ask for what isn't on the shelf" {
  var lab = Lab()
  expect lab.save_task("titration", titration) fails Refusal.not_on_shelf
}

test "what a task uses stays on the shelf, even if the task isn't picked" {
  var lab = lab_with_titration()
  lab.pick("titration", false)
  expect lab.picked().is_empty()
  expect lab.remove_chemical("acid") fails Refusal.still_used
  expect lab.remove_item("burette") fails Refusal.still_used

  lab.remove_task("titration")
  lab.remove_chemical("acid")
  lab.remove_item("burette")
  expect lab == Lab()
}

test "a new choice of source replaces the last one for that solution only" {
  var lab = lab_with_titration()
  lab.choose_source("acid", 0.1, :stock(1))
  lab.choose_source("acid", 0.2, :stock(1))
  lab.choose_source("acid", 0.1, :stock(2))
  expect lab.chemicals["acid"].choices
    == [Choice { strength: 0.2, source: :stock(1) }, Choice { strength: 0.1, source: :stock(2) }]
}

test "two stocks of one strength aren't allowed" {
  stock = Stock { strength: 1, size: 500, price: 5 }
  expect shelf.are_distinct([stock, Stock { ..stock, strength: 2 }])
  expect not shelf.are_distinct([stock, Stock { ..stock, size: 1000 }])
}

test "a name can't be taken twice, in any case or spelling, but its owner can keep it" {
  var lab = lab_with_titration()
  lab.save_chemical("rose", Chemical { name: "Ros\u{e9}" })
  before = copy lab
  for name in ["Acid", " ACID\u{a0}", "Rose\u{301}"] {
    expect lab.save_chemical("new", Chemical {
      name: Name.of(name) else panic("it isn't blank"),
    }) fails Refusal.name_taken
  }

  expect lab.save_chemical(
    "rose",
    Chemical { name: "acid" },
    replacing: before.chemicals["rose"],
  ) fails Refusal.name_taken
  expect lab.save_item("new", Item {
    name: "burette",
    kind: :consumable,
    price: 1,
  }) fails Refusal.name_taken

  expect lab == before

  expect lab.save_chemical(
    "acid",
    Chemical { name: "ACID" },
    replacing: before.chemicals["acid"],
  ) succeeds
  expect lab.save_chemical("new", Chemical { name: "Rose" }) succeeds
  expect lab.save_item("new", Item { name: "Acid", kind: :consumable, price: 1 }) succeeds
}
