// A table's rivals have its size and its best guess, and differ in their other boundaries. These
// functions make rivals' boundaries from a table's. `tallies` is the samples' histogram.

import ./evidence { Histogram, reading_count }
import ./tables { Boundary }

pub type Boundaries = List<Boundary>

// Returns the positions of all of the boundaries but the best guess's.
pub fn movable(boundaries: Boundaries) -> List<Int> {
  List.filled_by(boundaries.size, at => at).filter(at => at != boundaries.size / 2)
}

// Returns the rival whose other boundaries are at the ends of the scale.
pub fn widest(take boundaries: Boundaries) -> Boundaries {
  for level in 1..=boundaries.size / 2 {
    boundaries[level - 1] = Boundary(level)
    boundaries[boundaries.size - level] = Boundary(reading_count - level)
  }

  boundaries
}

// Returns the rival whose first `count` levels on each side have one sampled reading each, and so
// are cheap to send. Its other boundaries are the widest rival's.
pub fn narrowest(boundaries: Boundaries, count: Int, tallies: Histogram) -> Boundaries {
  require 0 <= count <= boundaries.size / 2

  var narrow = widest(boundaries)
  for level in 1..=count {
    (low, high) = (boundaries.size / 2 - level, boundaries.size / 2 + level)
    if last_sampled(tallies, narrow[low], narrow[low + 1]) is some(reading) {
      narrow[low] = Boundary(reading)
    }

    if first_sampled(tallies, narrow[high - 1], narrow[high]) is some(reading) {
      narrow[high] = Boundary(reading + 1)
    }
  }

  narrow
}

// Returns the rivals that have any one boundary just past the next sampled reading, up or down.
pub fn by_nudging(boundaries: Boundaries, tallies: Histogram) -> List<Boundaries> {
  var nudged = List<Boundaries>()
  for at in movable(boundaries) {
    (low, high) = neighbors(boundaries, at)
    if last_sampled(tallies, low + 1, boundaries[at]) is some(reading) {
      nudged.push(with_boundary(boundaries, at, reading))
    }

    if first_sampled(tallies, boundaries[at], high - 1) is some(reading) {
      nudged.push(with_boundary(boundaries, at, reading + 1))
    }
  }

  nudged
}

// Returns the rivals that have the boundary `at` anywhere between its neighbors.
pub fn by_moving(boundaries: Boundaries, at: Int) -> List<Boundaries> {
  (low, high) = neighbors(boundaries, at)
  List.filled_by(high - low - 1, offset => with_boundary(boundaries, at, low + 1 + offset))
}

// Moves each boundary as far from the best guess's as it can go without passing a sampled reading.
// Rivals that agree on the band of every sampled reading all give the same result.
pub fn spread_out(take boundaries: Boundaries, tallies: Histogram) -> Boundaries {
  middle = boundaries.size / 2
  for at in 0..middle {
    (low, _) = neighbors(boundaries, at)
    while boundaries[at] - 1 > low and tallies[boundaries[at] - 1].cells() == 0 {
      boundaries[at] -= 1
    }
  }

  for at in reverse middle + 1..boundaries.size {
    (_, high) = neighbors(boundaries, at)
    while boundaries[at] + 1 < high and tallies[boundaries[at]].cells() == 0 { boundaries[at] += 1 }
  }

  boundaries
}

fn first_sampled(tallies: Histogram, start: Int, end: Int) -> Int? {
  start + try tallies[start..end].find_where(tally => tally.cells() > 0)
}

fn last_sampled(tallies: Histogram, start: Int, end: Int) -> Int? {
  start + try tallies[start..end].find_last_where(tally => tally.cells() > 0)
}

// An outermost boundary has the end of the scale for a neighbor.
fn neighbors(boundaries: Boundaries, at: Int) -> (Int, Int) {
  low = if at == 0 { 0 } else { boundaries[at - 1] }
  high = if at == boundaries.size - 1 { reading_count } else { boundaries[at + 1] }
  (low, high)
}

fn with_boundary(take boundaries: Boundaries, at: Int, reading: Int) -> Boundaries {
  boundaries[at] = Boundary(reading)
  boundaries
}
