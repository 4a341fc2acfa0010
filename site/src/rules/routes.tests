test "the ladder has each wanted strength once, weakest first" {
  expect ladder([0.5, 0.1, 0.5], [1], 50) == [0.1, 0.5]
  expect ladder([], [1], 50).is_empty()
}

test "a dilution that's too steep for one step gets intermediates" {
  expect ladder([0.02], [1], 50) == [0.02]
  expect ladder([0.019999], [1], 50) == [0.019999, 0.19999]
  expect ladder([0.0001], [1], 50) == [0.0001, 0.001, 0.01, 0.1]
}

test "a solution that's being made anyway saves an intermediate" {
  expect ladder([0.002, 0.05], [1], 50) == [0.002, 0.05]
}

test "a weaker stock is no help, and neither is an intermediate if there's no stronger one" {
  expect ladder([0.01], [0.005, 1], 50) == [0.01, 0.1]
  expect ladder([0.01], [0.005], 50) == [0.01]
}

test "stocks are offered first, then solutions, and nothing that's weaker or out of reach" {
  options = sources_for(0.1, [0.05, 0.1, 0.2, 0.5, 1, 3], [2, 0.05, 1], 50)
  expect options == [:stock(1), :stock(2), :solution(0.5), :solution(0.2)]
  expect sources_for(0.01, [0.01, 0.2, 0.6], [1], 50) == [:solution(0.2)]
  expect sources_for(3, [3, 4], [2], 50).is_empty()
}

test "a choice holds only for its own solution, and only while it's an option" {
  options: List<Source> = [:stock(1), :solution(0.5)]
  expect choose(0.1, options, [Choice { strength: 0.1, source: :solution(0.5) }])
    == Source.solution(0.5)
  expect choose(0.1, options, [Choice { strength: 0.2, source: :solution(0.5) }]) == Source.stock(1)
  expect choose(0.1, options, [Choice { strength: 0.1, source: :stock(0.05) }]) == Source.stock(1)
}

test "intermediates stop at one that can be weighed, or at what the jar dissolves to" {
  expect ladder([0.002], [], 50, jar: Weighable { weakest: 0.05, strongest: 10 })
    == [0.002, 0.02, 0.2]
  weak = Weighable { weakest: 0.05, strongest: 0.15 }
  expect ladder([0.002, 0.5], [], 50, jar: weak) == [0.002, 0.02, 0.15, 0.5]

  // Past the jar, only a stock can help.
  expect ladder([0.16], [100], 50, jar: weak) == [0.16, 1.6, 16]
}

test "the jar is offered after the stocks and before the solutions, if it can be weighed" {
  jar = Weighable { weakest: 0.05, strongest: 1 }
  expect sources_for(0.1, [0.1, 0.5, 3], [0.2], 50, jar: jar) == [:stock(0.2), :jar, :solution(0.5)]
  expect sources_for(0.04, [0.04, 0.5], [], 50, jar: jar) == [:solution(0.5)]
}

test "a solution with a stock's strength can be diluted only while it's weighed" {
  jar = Weighable { weakest: 0.05, strongest: 1 }
  (weighed, poured) =
    (Choice { strength: 0.1, source: :jar }, Choice { strength: 0.1, source: :stock(0.1) })
  expect sources_for(0.01, [0.01, 0.1], [0.1], 50, jar: jar, choices: [weighed])
    == [:stock(0.1), :solution(0.1)]
  expect sources_for(0.01, [0.01, 0.1], [0.1], 50, choices: [weighed]) == [:stock(0.1)]
  expect sources_for(0.01, [0.01, 0.1], [0.1], 50, jar: jar, choices: [weighed, poured])
    == [:stock(0.1)]
}
