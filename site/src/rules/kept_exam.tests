// Writes an exam as an earlier release could have, with a chemical and an item for each name.
fn saved_with(names: [Name]) -> Text {
  var unchecked = UncheckedLab {}
  for at, name in names {
    unchecked.chemicals[ChemicalId("{at}")] = Chemical { name }
    unchecked.items[ItemId("{at}")] = Item { name, kind: :glassware, price: 1 }
  }

  json.encode(UncheckedExam { title: "", currency: "", settings: Settings {}, lab: unchecked })
}

fn names_read(names: [Name]) -> List<Name> {
  mended = read(saved_with(names))?.lab else panic("it can be read")
  chemicals = mended.chemicals.values().map(chemical => chemical.name)
  expect chemicals == mended.items.values().map(item => item.name)
  chemicals
}

test "a repeated name doesn't take the name of a later entry" {
  expect names_read(["Acid", "Acid", "Acid (2)"]) == ["Acid", "Acid (3)", "Acid (2)"]
}
