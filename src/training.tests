import ./evidence { Tally }

// Makes a histogram from each reading's count of zeros and of ones.
fn histogram_of(counts: [(u8, u16, u16)]) -> Histogram {
  var tallies = [Tally {}; reading_count]
  for (reading, zeros, ones) in counts { tallies[reading] = Tally { zeros, ones } }
  tallies
}

test "a table, worked by hand" {
  tallies = histogram_of([
    (97, 0, 5000),
    (98, 35, 65),
    (99, 45, 55),
    (100, 60, 40),
    (101, 990, 1),
    (102, 4010, 0),
  ])

  // The odds are 5000.5 / 0.5, 120.5 / 80.5, 60.5 / 40.5 and 5000.5 / 1.5.
  expect train(tallies, 1) == Table(1, [98, 100, 101], [921, 40, 40, 811])
}

test "any boundaries get their log odds by the same rule" {
  tallies = histogram_of([(97, 0, 5000), (99, 45, 55), (100, 60, 40), (102, 4010, 0)])

  // The odds are 5055.5 / 45.5, and an empty level is as certain as the one inside it.
  expect table_with(tallies, 1, [1, 100, 101]).certainties == [471, 471, 40, 898]
  expect table_with(tallies, 1, [97, 98, 99, 100, 101, 102, 103]).certainties
    == [921, 921, 19, 19, 40, 40, 898, 898]
}

test "cells that never overlap get a boundary in the middle of the gap" {
  table = train(histogram_of([(50, 100, 0), (151, 0, 100)]), 2)
  expect table == Table(0, [98, 99, 100, 101, 102, 103, 104], [530, 0, 0, 0, 0, 0, 0, 530])
}

test "samples that can't make a table are refused" {
  expect train(histogram_of([]), 1) fails :no_evidence
  expect train(histogram_of([(50, 9, 0), (150, 9, 0)]), 1) fails :no_evidence
  expect train(histogram_of([(50, 9, 9), (150, 9, 9)]), 1) fails :no_evidence
  expect train(histogram_of([(2, 9, 0), (3, 0, 9)]), 2) fails :no_room
  expect train(histogram_of([(252, 9, 0), (253, 0, 9)]), 2) fails :no_room
}

test "boundaries may reach the ends of the scale" {
  expect train(histogram_of([(3, 9, 0), (4, 0, 9)]), 2).boundaries == [1, 2, 3, 4, 5, 6, 7]
  expect train(histogram_of([(253, 9, 0), (254, 0, 9)]), 1).boundaries == [253, 254, 255]
}

test "a table is out of order only if a level is strictly worse than a lower one on its side" {
  table = Table(1, [97, 98, 99, 100, 101, 102, 103], [9, 9, 9, 9, 9, 9, 9, 9])

  // Equal shares are in order, and the two guesses aren't compared with each other.
  expect is_in_order(table, histogram_of([(100, 3, 1), (101, 6, 2), (255, 9, 3)]))
  expect is_in_order(table, histogram_of([(0, 1, 2), (100, 9, 0)]))

  // An empty level doesn't count, and doesn't hide the levels on either side of it.
  expect is_in_order(table, histogram_of([(102, 3, 1)]))
  expect not is_in_order(table, histogram_of([(100, 4, 1), (255, 3, 1)]))
  expect not is_in_order(table, histogram_of([(98, 1, 4), (0, 1, 3)]))

  // These shares are too close for a float to tell apart.
  var tallies = histogram_of([])
  tallies[100] = Tally { zeros: (1 << 54) + 1, ones: 1 << 52 }
  tallies[101] = Tally { zeros: 1 << 54, ones: 1 << 52 }
  expect not is_in_order(table, tallies)
}

fn wrong_guesses(tallies: Histogram, guess: fn(u8) -> Int) -> Int {
  var wrong = 0
  for reading, tally in tallies {
    wrong += if guess(u8(reading)) == 0 { tally.ones } else { tally.zeros }
  }

  wrong
}

test "both sizes make the same guess, and no other is wrong less often" (
  counts: List<(u8, u16, u16)>,
  other_boundary: u8,
  other_low_bit: Bit,
) {
  // These cells are far from the ends, and outweigh the others, so training has to succeed.
  var tallies = histogram_of(counts)
  tallies[60].ones += 1 << 24
  tallies[190].zeros += 1 << 24

  (one, two) = (train(tallies, 1), train(tallies, 2))
  expect one.low_bit == two.low_bit and one.guess_boundary() == two.guess_boundary()
  expect wrong_guesses(tallies, reading => two.guess(reading))
    <= wrong_guesses(tallies, reading => other_low_bit ^ Int(reading >= other_boundary))
}
