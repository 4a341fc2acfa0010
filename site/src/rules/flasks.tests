const shelf: FlaskSizes = [250, 50, 1000, 100]

fn flasks_for(needed: Ml, least: Ml = 0) -> Text {
  round_up(needed, shelf, least).map(fill => "{fill.count} x {fill.size}").join(" + ")
}

test "a volume goes in the smallest flask that holds it" {
  expect flasks_for(0.01) == "1 x 50.00"
  expect flasks_for(100) == "1 x 100.00"
  expect flasks_for(100.01) == "1 x 250.00"
  expect flasks_for(1000) == "1 x 1000.00"
}

test "more than the largest flask holds is made in several" {
  expect flasks_for(1000.01) == "1 x 1000.00 + 1 x 50.00"
  expect flasks_for(2200) == "2 x 1000.00 + 1 x 250.00"
  expect flasks_for(2300) == "3 x 1000.00"
  expect flasks_for(3000) == "3 x 1000.00"
}

test "a flask that's too small is passed over if there's a larger one" {
  expect flasks_for(20, least: 60) == "1 x 100.00"
  expect flasks_for(1020, least: 60) == "1 x 1000.00 + 1 x 100.00"
  expect flasks_for(20, least: 2000) == "1 x 1000.00"
}

test "nothing is made if nothing is needed" { expect flasks_for(0) == "" }
