import ./tasks { ChemicalId }

const ten_students = Settings { students: 10, repeat_percent: 0, flasks: [50, 100, 250, 1000] }

fn portion(strength: Strength, volume: tasks.PortionSize) -> Portion {
  Portion { chemical: ChemicalId("acid"), strength, volume }
}

fn outline(steps: [Step]) -> List<(Strength, Ml, Source?, Ml)> {
  steps.map(step => (step.strength, step.made, step.source, step.taken))
}

test "a solution that feeds a dilution moves up a flask to cover it" {
  steps = work_back([portion(0.05, 10), portion(0.002, 25)], [1], [], ten_students)
  expect outline(steps)
    == [(0.002, 250, Source.solution(0.05), 10), (0.05, 250, Source.stock(1), 12.5)]
  expect drawn_from(:stock(1), steps) == 12.5
}

test "a chain of intermediates leads back to the stock" {
  steps = work_back([portion(0.001, 100)], [1], [], ten_students)
  expect outline(steps) == [
    (0.001, 1000, Source.solution(0.01), 100),
    (0.01, 250, Source.solution(0.1), 25),
    (0.1, 50, Source.stock(1), 5),
  ]
}

test "a flask that's drawn from has a pipette's rinse to spare, but the students' needn't" {
  portions = [portion(0.01, 100)]
  expect work_back(portions, [1], [], ten_students).map(step => step.made) == [1000, 250]

  no_rinse = Settings { ..ten_students, pipette_rinse: 0 }
  expect work_back(portions, [1], [], no_rinse).map(step => step.made) == [1000, 100]
}

test "a chosen source is made in enough volume for everything that's drawn from it" {
  choices = [
    Choice { strength: 0.1, source: :solution(0.5) },
    Choice { strength: 0.25, source: :solution(0.5) },
  ]
  steps =
    work_back([portion(0.1, 10), portion(0.25, 10), portion(0.5, 4)], [1], choices, ten_students)
  expect (steps[2].for_dilutions, steps[2].made) == (70, 250)
}

test "a solution that's stronger than every stock isn't made, and nothing is drawn from it" {
  choices = [Choice { strength: 0.5, source: :solution(2) }]
  steps = work_back([portion(2, 10), portion(0.5, 10)], [1], choices, ten_students)
  expect outline(steps) == [(0.5, 100, Source.stock(1), 50), (2, 0, none, 0)]
}

const dye = Solid { per_liter: 1, purity: 100, dissolves_to: 10 }

test "a solution that's weighed moves up a flask until its mass is enough, and is all water" {
  [step] =
    work_back([portion(0.399, 10)], [], [], ten_students, solid: dye) else panic("it's one step")
  expect (step.source, step.made, step.mass(), step.water()) == (Source.jar, 1000, 0.399, 1000)
}

test "a weighed solution that's diluted further has a pipette's rinse to spare" {
  choices = [Choice { strength: 1, source: :solution(5) }]
  steps = work_back([portion(1, 10), portion(5, 8)], [], choices, ten_students, solid: dye)
  expect outline(steps) == [(1, 100, Source.solution(5), 20), (5, 250, Source.jar, 0)]
  expect steps[1].kept_back() == 25
}
