test "students who are divided need benches for the fullest sitting" {
  settings = Settings { students: 13, sittings: 3, attendance: :divided }
  expect (settings.attempts(), settings.benches()) == (13, 5)
}

test "students who come to every sitting keep their benches, and sit each task each time" {
  settings = Settings { students: 13, sittings: 3, attendance: :everyone }
  expect (settings.attempts(), settings.benches()) == (39, 13)
}

test "more sittings than students still takes one bench" {
  expect Settings { students: 2, sittings: 5 }.benches() == 1
}

test "repeats are whole attempts, rounded up" {
  expect Settings { students: 12, repeat_percent: 25 }.repeats() == 3
  expect Settings { students: 13, repeat_percent: 25 }.repeats() == 4
  expect Settings { students: 1, repeat_percent: 1 }.repeats() == 1
  expect Settings { students: 12, repeat_percent: 0 }.repeats() == 0
}
