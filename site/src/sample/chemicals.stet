// The sample's chemicals. The prices are made up.
import ../rules/shelf { BottleSize, Chemical, Jar, Stock, StoredVolume, Tint, Unit }
import ../rules/tasks { ChemicalId }
import ../rules/units { Name, Price, Strength }

pub const all: List<(ChemicalId, Chemical)> = [
  ("ascorbic", chemical("Ascorbic acid", "C₆H₈O₆", :molar, :clear, [bottle(0.5, 100, 9.8)])),
  ("blue", chemical("Brilliant Blue", "E133", :grams_per_liter, :blue, [bottle(5, 30, 4.5)])),
  ("bromothymol", chemical("Bromothymol blue", "", :percent, :green, [bottle(0.04, 100, 7.9)])),
  (
    "calcium",
    chemical("Calcium chloride", "CaCl₂", :molar, :clear, [bottle(1, 250, 8.4, in_store: 100)]),
  ),
  ("calmagite", chemical("Calmagite", "", :percent, :violet, [bottle(0.05, 100, 11.5)])),
  (
    "citric",
    Chemical {
      ..chemical("Citric acid", "C₆H₈O₇", :molar, :clear, [bottle(0.5, 500, 10.2)]),
      jar: Jar { size: 100, price: 4.6, molar_mass: 210.14, dissolves_to: 2 },
    },
  ),
  ("edta", chemical("EDTA", "Na₂H₂Y", :molar, :clear, [bottle(0.1, 500, 14.6)])),
  ("peroxide", chemical("Hydrogen peroxide", "H₂O₂", :percent, :clear, [bottle(3, 250, 2.9)])),
  ("iodine", chemical("Iodine", "I₂ in KI", :molar, :amber, [bottle(0.05, 250, 16.4)])),
  ("iodide", chemical("Potassium iodide", "KI", :molar, :yellow, [bottle(0.5, 250, 18.7)])),
  ("carbonate", chemical("Sodium carbonate", "Na₂CO₃", :molar, :clear, [bottle(0.5, 500, 8.9)])),
  (
    "thiosulfate",
    chemical("Sodium thiosulfate", "Na₂S₂O₃", :molar, :clear, [
      bottle(0.1, 500, 12.3, in_store: 200),
    ]),
  ),
  ("starch", chemical("Starch", "", :percent, :clear, [bottle(1, 250, 6.2)])),
]

fn chemical(name: Name, formula: Str, unit: Unit, tint: Tint, stocks: shelf.Stocks) -> Chemical {
  Chemical { name, formula, unit, tint, stocks }
}

fn bottle(strength: Strength, size: BottleSize, price: Price, in_store: StoredVolume = 0) -> Stock {
  Stock { strength, size, price, in_store }
}
