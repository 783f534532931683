test "an insulator bears weight only if the wires press down on it with more than 1 N" {
  pylon = Pylon {
    position: 0.0,
    height: 0.0,
    insulator_length: 3.0,
    insulator_mass: each(0.0, 90.0),
  }

  (upward, bears_weight) = each((-1.001, true), (-1.0, false), (50.0, false), (F64.nan(), false))
  expect Insulator.new(pylon, vec3(500.0, 500.0, upward)).bears_weight() == bears_weight
}

test "a downward rating doesn't limit an upward force" {
  (upward, is_allowed) = each((-100.1, false), (-100.0, true), (5000.0, true), (F64.nan(), false))
  expect Ratings { downward: 100.0 }.allow(vec3(500.0, 500.0, upward), 76.0) == is_allowed
}
