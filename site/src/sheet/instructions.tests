import ../rules/pooling { Demand }

// No plan has such a step today, as Preparation claims. Its recipe has to be right if one ever
// does.
test "a solution that's used as supplied and also diluted says how much to keep back" {
  demand = Demand { attempts: 100, rinsing: 0, repeats: 30, total: 130 }
  expect for_step(Step(1, demand, 5, Source.stock(1), [1000]), Chemical { name: "Acid" }) == [
    "Pour out 135 mL of the 1 mol/L stock, just as it comes.",
    "Keep back 5 mL for the dilutions below.",
  ]
}
