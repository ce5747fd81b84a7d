import random
import ./evidence { Tally }

fn sampled_at(readings: [u8]) -> Histogram {
  var tallies = [Tally {}; reading_count]
  for reading in readings { tallies[reading].ones += 1 }
  tallies
}

test "the widest rival keeps only the best guess's boundary" {
  expect widest([99, 100, 120]) == [1, 100, 255]
  expect widest([70, 80, 90, 100, 110, 120, 130]) == [1, 2, 3, 100, 253, 254, 255]
  expect widest([1, 2, 3, 4, 5, 6, 7]) == [1, 2, 3, 4, 253, 254, 255]
}

test "a boundary moves to anywhere between its neighbors, or up to the end of the scale" {
  expect movable([2, 4, 6]) == [0, 2]
  expect by_moving([2, 4, 6], 0) == [[1, 4, 6], [2, 4, 6], [3, 4, 6]]
  expect by_moving([2, 253, 254], 2) == [[2, 253, 254], [2, 253, 255]]
  expect by_moving([1, 2, 3, 4, 5, 7, 9], 5).map(rival => rival[5]) == [6, 7, 8]
}

test "the narrowest levels have a sampled reading each, while there are any" {
  tallies = sampled_at([90, 95, 99, 100, 104, 253])
  plain: Boundaries = [70, 80, 90, 100, 110, 120, 130]
  expect narrowest(plain, 0, tallies) == widest(plain)
  expect narrowest(plain, 1, tallies) == [1, 2, 99, 100, 101, 254, 255]
  expect narrowest(plain, 3, tallies) == [90, 95, 99, 100, 101, 105, 254]
  expect narrowest(plain, 3, sampled_at([0, 99, 255])) == [1, 2, 99, 100, 253, 254, 255]
}

test "a nudge passes one sampled reading, and never reaches a neighbor" {
  tallies = sampled_at([0, 50, 60, 95, 99, 100, 110, 255])
  expect by_nudging([70, 100, 105], tallies) == [[60, 100, 105], [96, 100, 105], [70, 100, 111]]
  expect by_nudging([1, 100, 255], sampled_at([0, 99, 100, 255])).is_empty()
}

test "spreading out, worked by hand" {
  tallies = sampled_at([50, 95, 100, 110, 254])
  expect spread_out([70, 80, 90, 100, 110, 120, 130], tallies) == [51, 52, 53, 100, 110, 253, 254]
  expect spread_out([40, 100, 255], tallies) == [1, 100, 255]
}

fn bands_of(readings: [u8], boundaries: Boundaries) -> List<Int> {
  readings.map(reading => boundaries.count(boundary => boundary <= reading))
}

test "spreading out keeps each sampled reading's band, and no boundary could go farther" (
  readings: List<u8>,
  seed: u32,
) {
  var rng = random.new(seed)
  boundaries = rng.sample(List.filled_by(255, at => Boundary(at + 1)), each(3, 7)).sorted()
  middle = boundaries.size / 2
  spread = spread_out(boundaries, sampled_at(readings))
  expect tables.is_strictly_increasing(spread) and spread[middle] == boundaries[middle]
  expect bands_of(readings, spread) == bands_of(readings, boundaries)

  for at in movable(spread) {
    reading = Boundary.of(spread[at] + (at - middle).sign()) else continue
    farther = with_boundary(spread, at, reading)
    expect not tables.is_strictly_increasing(farther)
      or bands_of(readings, farther) != bands_of(readings, boundaries)
  }
}
