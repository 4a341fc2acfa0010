const shelf = Settings { flasks: [25, 50, 250, 500] }

test "a pick is set aside if its size isn't on the shelf, or there's nothing to make" {
  expect obstacle_to(100, 0.1, :stock(1), none, shelf) == Obstacle.off_shelf
  expect obstacle_to(each(50, 100), 1, :stock(1), none, shelf) == Obstacle.as_supplied
}

test "a pick is set aside if its aliquot, before rounding, is under 1 mL and there's a larger flask" {
  expect obstacle_to(50, 0.02, :solution(1), none, shelf) is none
  expect obstacle_to(50, 0.02, :solution(1.000001), none, shelf) == Obstacle.small_aliquot

  small = Settings { flasks: [25, 5] }
  expect obstacle_to(5, 0.02, :stock(1), none, small) == Obstacle.small_aliquot
  expect obstacle_to(25, 0.02, :stock(1), none, small) is none
}

test "a pick is set aside if its mass, before rounding, is under the smallest weighing" {
  dye = Solid { per_liter: 1, purity: 100, dissolves_to: 10 }
  expect obstacle_to(250, 0.4, :jar, dye, shelf) is none
  expect obstacle_to(250, 0.399999, :jar, dye, shelf) == Obstacle.small_mass
}
