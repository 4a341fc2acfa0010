// Writes an exam as an earlier release could have, with a chemical and an item for each name.
fn saved_with(names: [Name]) -> Text {
  var unchecked = UncheckedLab {}
  for at, name in names {
    unchecked.chemicals[ChemicalId("{at}")] = Chemical { name }
    unchecked.items[ItemId("{at}")] = Item { name, kind: :glassware, price: 1 }
  }

  json.encode(UncheckedExam { title: "", currency: "", settings: Settings {}, lab: unchecked })
}

fn names_read(names: [Name]) -> List<Name> {
  mended = read(saved_with(names))?.lab else panic("it can be read")
  chemicals = mended.chemicals.values().map(chemical => chemical.name)
  expect chemicals == mended.items.values().map(item => item.name)
  chemicals
}

test "a repeated name doesn't take the name of a later entry" {
  expect names_read(["Acid", "Acid", "Acid (2)"]) == ["Acid", "Acid (3)", "Acid (2)"]
}

const pool: List<Name> = ["Acid", "Acid (2)", "Acid (3)", "Acid (2) (2)", "Base"]
type Place = Int where 0 <= it < 5
type Places = List<Place> where it.size <= 10

test "the first entry with each name keeps it, and no other entry is given it" (places: Places) {
  names = places.map(place => pool[place])
  mended = names_read(names)
  expect mended.size == names.size
  for at, name in names {
    expect if names[..at].has(name) { not names.has(mended[at]) } else { mended[at] == name }
  }
}

test "a name that differs only by a second space is a repeat" {
  expect names_read(["Citric acid", "Citric  acid"]) == ["Citric acid", "Citric  acid (2)"]
}
