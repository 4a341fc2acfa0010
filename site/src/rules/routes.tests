fn stocked(stocks: List<Strength>, weighable: Weighable? = none) -> Sourcing {
  Sourcing { stocks, weighable, limit: 50 }
}

test "the ladder has each wanted strength once, weakest first" {
  expect stocked([1]).ladder([0.5, 0.1, 0.5]) == [0.1, 0.5]
  expect stocked([1]).ladder([]).is_empty()
}

test "a dilution that's too steep for one step gets intermediates" {
  expect stocked([1]).ladder([0.02]) == [0.02]
  expect stocked([1]).ladder([0.019999]) == [0.019999, 0.19999]
  expect stocked([1]).ladder([0.0001]) == [0.0001, 0.001, 0.01, 0.1]
}

test "a solution that's being made anyway saves an intermediate" {
  expect stocked([1]).ladder([0.002, 0.05]) == [0.002, 0.05]
}

test "a weaker stock is no help, and neither is an intermediate if there's no stronger one" {
  expect stocked([0.005, 1]).ladder([0.01]) == [0.01, 0.1]
  expect stocked([0.005]).ladder([0.01]) == [0.01]
}

test "stocks are offered first, then solutions, and nothing that's weaker or out of reach" {
  options = stocked([2, 0.05, 1]).sources_for(0.1, [0.05, 0.1, 0.2, 0.5, 1, 3])
  expect options == [:stock(1), :stock(2), :solution(0.5), :solution(0.2)]
  expect stocked([1]).sources_for(0.01, [0.01, 0.2, 0.6]) == [:solution(0.2)]
  expect stocked([2]).sources_for(3, [3, 4]).is_empty()
}

fn source_given(choice: Choice) -> Source? {
  Sourcing { ..stocked([1]), choices: [choice] }.settle_on(0.1, [:stock(1), :solution(0.5)])
}

test "a choice holds only for its own solution, and only while it's an option" {
  expect source_given(Choice { strength: 0.1, source: :solution(0.5) }) == Source.solution(0.5)
  expect source_given(Choice { strength: 0.2, source: :solution(0.5) }) == Source.stock(1)
  expect source_given(Choice { strength: 0.1, source: :stock(0.05) }) == Source.stock(1)
}

test "intermediates stop at one that can be weighed, or at what the jar dissolves to" {
  expect stocked([], weighable: Weighable { weakest: 0.05, strongest: 10 }).ladder([0.002])
    == [0.002, 0.02, 0.2]
  weak = Weighable { weakest: 0.05, strongest: 0.15 }
  expect stocked([], weighable: weak).ladder([0.002, 0.5]) == [0.002, 0.02, 0.15, 0.5]

  // Past the jar, only a stock can help.
  expect stocked([100], weighable: weak).ladder([0.16]) == [0.16, 1.6, 16]
}

test "the jar is offered after the stocks and before the solutions, if it can be weighed" {
  weighable = Weighable { weakest: 0.05, strongest: 1 }
  expect stocked([0.2], weighable: weighable).sources_for(0.1, [0.1, 0.5, 3])
    == [:stock(0.2), :jar, :solution(0.5)]
  expect stocked([], weighable: weighable).sources_for(0.04, [0.04, 0.5]) == [:solution(0.5)]
}

test "a solution with a stock's strength can be diluted only while it's weighed" {
  weighable = Weighable { weakest: 0.05, strongest: 1 }
  (weighed, poured) =
    (Choice { strength: 0.1, source: :jar }, Choice { strength: 0.1, source: :stock(0.1) })
  sourcing = Sourcing { ..stocked([0.1], weighable: weighable), choices: [weighed] }
  rungs: List<Strength> = [0.01, 0.1]
  expect sourcing.sources_for(0.01, rungs) == [:stock(0.1), :solution(0.1)]
  expect Sourcing { ..sourcing, weighable: none }.sources_for(0.01, rungs) == [:stock(0.1)]
  expect Sourcing { ..sourcing, choices: [weighed, poured] }.sources_for(0.01, rungs)
    == [:stock(0.1)]
}
