import sim
import ./shelf { Stock }
import ./tasks { Pieces, Portion }
import ./units { Name }

const titration = Task {
  title: "Titration",
  portions: [Portion { chemical: "acid", strength: 0.1, volume: 25 }],
  pieces: [Pieces { item: "burette", count: 1 }],
}

fn lab_with_titration() -> Lab {
  var lab = Lab()
  lab.save_chemical("acid", Chemical { name: "Acid" })
  lab.save_item("burette", Item { name: "Burette", kind: :glassware, price: 30 })
  lab.save_task("titration", titration)
  lab
}

test "a task can't ask for what isn't on the shelf" {
  var lab = Lab()
  expect lab.save_task("titration", titration) fails Refusal.not_on_shelf
}

test "what a task uses stays on the shelf, even if the task isn't picked" {
  var lab = lab_with_titration()
  lab.pick_task("titration", false)
  expect lab.picked_tasks().is_empty()
  expect lab.remove_chemical("acid") fails Refusal.still_used
  expect lab.remove_item("burette") fails Refusal.still_used

  lab.remove_task("titration")
  lab.remove_chemical("acid")
  lab.remove_item("burette")
  expect lab == Lab()
}

test "a new choice of source replaces the last one for that solution only" {
  var lab = lab_with_titration()
  lab.choose_source("acid", 0.1, :stock(1))
  lab.choose_source("acid", 0.2, :stock(1))
  lab.choose_source("acid", 0.1, :stock(2))
  expect lab.chemicals["acid"].choices
    == [Choice { strength: 0.2, source: :stock(1) }, Choice { strength: 0.1, source: :stock(2) }]
}

test "two stocks of one strength aren't allowed" {
  stock = Stock { strength: 1, size: 500, price: 5 }
  expect shelf.are_distinct([stock, Stock { ..stock, strength: 2 }])
  expect not shelf.are_distinct([stock, Stock { ..stock, size: 1000 }])
}

test "a name can't be taken twice, in any case or spelling, but its owner can keep it" {
  var lab = lab_with_titration()
  lab.save_chemical("rose", Chemical { name: "Ros\u{e9}" })
  before = copy lab
  for name in ["Acid", " ACID\u{a0}", "Rose\u{301}"] {
    expect lab.save_chemical("new", Chemical {
      name: Name.of(name) else panic("it isn't blank"),
    }) fails Refusal.name_taken
  }

  expect lab.save_chemical(
    "rose",
    Chemical { name: "acid" },
    replacing: before.chemicals["rose"],
  ) fails Refusal.name_taken
  expect lab.save_item("new", Item {
    name: "burette",
    kind: :consumable,
    price: 1,
  }) fails Refusal.name_taken

  expect lab == before

  expect lab.save_chemical(
    "acid",
    Chemical { name: "ACID" },
    replacing: before.chemicals["acid"],
  ) succeeds
  expect lab.save_chemical("new", Chemical { name: "Rose" }) succeeds
  expect lab.save_item("new", Item { name: "Acid", kind: :consumable, price: 1 }) succeeds
}

// Each is drawn as one space, or as nothing.
const gaps: List<Text> = [" ", "  ", "\t", "\n", "\u{a0}", "\u{2009}", "\u{202f}", " \u{200b} "]
const unseen: List<Text> = ["", "\u{ad}", "\u{200b}", "\u{200e}", "\u{2060}", "\u{feff}"]

type Letter = a | b | space
type Look = List<Letter> where it.size <= 3

// Writes the letters in one of the many ways that look the same, apart from their case.
fn spell(look: Look) -> Name {
  var text: Text = "x"
  for letter in look {
    text.add(match letter {
      :a => sim.one_of(["\u{e9}", "E\u{301}"])
      :b => sim.one_of(["b", "B"])
      :space => sim.one_of(gaps)
    })

    text.add(sim.one_of(unseen))
  }

  Name.of(text) else panic("it isn't blank")
}

fn as_read(look: Look) -> Text {
  letters = look.map(letter => if letter == :space { " " } else { letter.name }).join("")
  text = "x{letters}"
  text.words().list().join(" ")
}

test "a name is taken just if it reads the same as one on the shelf" (first: Look, second: Look) {
  var lab = Lab()
  lab.save_chemical("first", Chemical { name: spell(first) })
  for look in [first, second] {
    if as_read(look) == as_read(first) {
      expect lab.save_chemical("second", Chemical { name: spell(look) }) fails Refusal.name_taken
    } else {
      expect lab.save_chemical("second", Chemical { name: spell(look) }) succeeds
    }
  }
}

test "a pick belongs to one strength of one chemical, and Automatic forgets it" {
  var lab = lab_with_titration()
  lab.save_chemical("base", Chemical { name: "Base" })
  lab.pick_flask("acid", 0.1, 50)
  lab.pick_flask("acid", 0.2, 100)
  lab.pick_flask("acid", 0.1, 250)
  lab.pick_flask("acid", 0.2, none)
  picks = lab.chemicals["acid"].flask_picks
  expect picks.size == 1 and picks[0.1] == 250 and lab.chemicals["base"].flask_picks.is_empty()
}
