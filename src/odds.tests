test in_steps {
  1, 563, 50 => -11
  0, 85, 50  => 2
}

test "a tie goes to the smaller size" {
  expect in_steps(0, 125, 50) == 2 and in_steps(0, 126, 50) == 3
  expect in_steps(1, 125, 50) == -2 and in_steps(1, 126, 50) == -3

  // An odd step has no ties.
  expect in_steps(0, 7, 3) == 2 and in_steps(0, 8, 3) == 3
}

test "sizes stop at 127, for either guess" {
  expect in_steps(0, 126, 1) == 126
  certainty = each(u16(127), 128, 256, 65_535)
  expect in_steps(0, certainty, 1) == 127 and in_steps(1, certainty, 1) == -127
  expect in_steps(0, 65_535, 1000) == 66
}

test "log odds of half a step or less still carry their guess" {
  certainty = each(u16(0), 1, 25)
  expect in_steps(0, certainty, 50) == 1 and in_steps(1, certainty, 50) == -1
}
