test "bits are paired with readings lowest first" {
  tallies = histogram(Samples([7, 7, 7, 0, 0, 255, 9, 9], [0b1010_0011]))
  expect tallies[7] == Tally { zeros: 1, ones: 2 }
  expect tallies[0] == Tally { zeros: 2 }
  expect tallies[255] == Tally { ones: 1 }
  expect tallies[9] == Tally { zeros: 1, ones: 1 }
  expect total(tallies) == Tally { zeros: 4, ones: 4 }
}

test "unknown bits, worked by hand" {
  expect Tally {}.unknown_bits() == 0.0
  expect Tally { ones: 9 }.unknown_bits() == 0.0
  expect Tally { zeros: 5, ones: 5 }.unknown_bits().is_near(10.0, 1e-12)

  // One cell in four takes 2 bits, and the other three take log2(4/3) each.
  expect Tally { zeros: 1, ones: 3 }.unknown_bits().is_near(3.245112497836532, 1e-12)
}

test "merging two groups never gains information" (a: (u16, u16), b: (u16, u16)) {
  groups = [Tally { zeros: a.0, ones: a.1 }, Tally { zeros: b.0, ones: b.1 }]
  expect total(groups).unknown_bits() >= unknown_bits(groups) - 1e-9
}
