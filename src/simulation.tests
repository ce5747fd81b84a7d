fn wrong_share(wear: Wear, boundary: Size) -> F64 {
  samples = simulate(wear, 10_000, 1)
  tallies = evidence.histogram(samples)
  wrong = evidence.total(tallies[..boundary]).zeros + evidence.total(tallies[boundary..]).ones
  F64(wrong) / F64(samples.readings.size)
}

test "new cells read back cleanly, and worn ones as often as the curves say" {
  expect wrong_share(0, 132) == 0.0

  // The boundary is 2.13 spreads from one mean and 2.16 from the other, which gives 1.6%.
  expect wrong_share(10_000, 131).is_near(0.016, 0.002)
}

test "a seed repeats its cells, and another seed or stage has others" {
  expect simulate(5, 8, 1) == simulate(5, 8, 1)
  expect simulate(5, 8, 1).written != simulate(5, 8, 2).written
  expect simulate(5, 8, 1).written != simulate(6, 8, 1).written
}
