fn for_students(volume: Ml) -> Demand {
  Demand { attempts: volume, rinsing: 0, repeats: 0, total: volume }
}

fn recipe(step: Step) -> Text {
  step.batches.map(batch => "{batch.fill.count} x {batch.aliquot} to {batch.fill.size}").join(", ")
}

test "the flasks hold enough for the students and the dilutions together" {
  step = Step(0.1, for_students(1000), 30, Source.stock(2), [50, 1000])
  expect recipe(step) == "1 x 50.00 to 1000.00, 1 x 2.50 to 50.00"
  expect (step.made, step.taken) == (1050, 52.5)
  expect (step.left_over(), step.water()) == (20, 997.5)
}

test "an aliquot is rounded to the nearest hundredth" {
  expect Step(0.1, for_students(100), 0, Source.stock(0.3), [100]).taken == 33.33
  expect Step(0.2, for_students(100), 0, Source.stock(0.3), [100]).taken == 66.67
}

test "a larger flask is used if the aliquot would be too small to measure" {
  step = Step(0.02, for_students(8), 0, Source.stock(1), [10, 25, 50, 100])
  expect recipe(step) == "1 x 1.00 to 50.00"
}

test "a stock of the right strength is used as it comes" {
  step = Step(1, for_students(130), 5, Source.stock(1), [1000])
  expect step.batches.is_empty() and (step.made, step.taken) == (135, 135)
}

test "nothing is made without a source" {
  step = Step(1, for_students(130), 0, none, [1000])
  expect (step.made, step.taken, step.left_over()) == (0, 0, 0)
}
