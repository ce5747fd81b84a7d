// Makes a boundary table from the tallies of one stage of wear.

import ./evidence { Guess, Histogram, reading_count }
import ./levels
import ./tables { Bit, Boundary, ConfidenceBits, Table }

pub table Untrainable | message: Literal {
  no_evidence         | "no boundary guesses the written bits better than always guessing the same"
  mismatch            | "the bits may not match the readings: the best guess is wrong more than nine tenths as often as always guessing the commoner bit"
  no_room             | "the best-guess boundary is too near the end of the scale for the levels"
}

// How many cells are guessed wrong, if those below the boundary are taken for `low_bit`.
spec fn wrong_count(tallies: Histogram, low_bit: Bit, boundary: Boundary) -> Int {
  tallies[..boundary].sum(tally => if low_bit == 0 { tally.ones } else { tally.zeros })
    + tallies[boundary..].sum(tally => if low_bit == 0 { tally.zeros } else { tally.ones })
}

pub fn train(tallies: Histogram, bits: ConfidenceBits) -> Table fails Untrainable {
  // The table is wrong at most nine tenths as often as always guessing the commoner bit.
  claim if succeeds {
    10 * wrong_count(tallies, result.low_bit, result.guess_boundary())
      <= 9 * min(tallies.sum(tally => tally.zeros), tallies.sum(tally => tally.ones))
  }

  guess = best_guess(tallies) else fail Untrainable.no_evidence
  all = evidence.total(tallies)
  if 10 * guess.wrong(tallies) > 9 * min(all.zeros, all.ones) { fail Untrainable.mismatch }

  Guess { low_bit, boundary } = guess
  level_count = if bits == 1 { 2 } else { 4 }
  (below, above) = (tallies[..boundary].reversed(), tallies[boundary..])
  if below.size < level_count or above.size < level_count { fail Untrainable.no_room }

  // Once the guess is fixed, the two sides don't affect each other.
  starts_below = levels.choose_starts(below, low_bit, level_count)
  starts_above = levels.choose_starts(above, 1 - low_bit, level_count)
  table_with(tallies, low_bit, boundaries_around(boundary, starts_below, starts_above))
}

// Returns the table with these boundaries, whose log odds come from the cells in its bands.
pub fn table_with(tallies: Histogram, low_bit: Bit, boundaries: [Boundary]) -> Table {
  require boundaries.size == 3 or boundaries.size == 7, tables.is_strictly_increasing(boundaries)
  claim result.low_bit == low_bit and result.boundaries == boundaries

  top = boundaries.size / 2
  middle = boundaries[top]
  starts_below = List.filled_by(top + 1, level => Size(middle - boundaries[top - level]))
  starts_above = List.filled_by(top + 1, level => Size(boundaries[top + level] - middle))
  Table(
    low_bit,
    boundaries,
    levels.certainties(tallies[..middle].reversed(), low_bit, starts_below).reversed()
      + levels.certainties(tallies[middle..], 1 - low_bit, starts_above),
  )
}

// Whether no confidence is wrong more often than a lower one with the same guess. A trained table
// only fails this if the samples support fewer levels than it has to have.
pub fn is_in_order(table: Table, tallies: Histogram) -> Bool {
  bands = evidence.bands(table, tallies).map(band => band.tally)
  middle = bands.size / 2
  levels.are_in_order(bands[..middle].reversed(), table.low_bit)
    and levels.are_in_order(bands[middle..], 1 - table.low_bit)
}

// Turns each side's distances into readings. Both sides start at `middle`, which appears once.
fn boundaries_around(middle: Boundary, below: [Size], above: [Size]) -> List<Boundary> {
  proved require levels.are_starts(below, middle), levels.are_starts(above, reading_count - middle)
  claim result.size == below.size + above.size - 1 and tables.is_strictly_increasing(result)
  claim result[below.size - 1] == middle

  count_below = below.size - 1
  List.filled_by(count_below + above.size, i => {
    Boundary(
      if i < count_below {
        middle - below[count_below - i]
      } else {
        middle + above[i - count_below]
      }
    )
  })
}

// Returns the guess that's wrong about the fewest cells, or none if it's no better than ignoring
// the readings. Of several that tie, it takes the middle one, which centers it in an empty gap.
fn best_guess(tallies: Histogram) -> Guess? {
  all = evidence.total(tallies)
  var fewest = min(all.zeros, all.ones), ties = List<Guess>()
  for low_bit in 0..=1 {
    for boundary in 1..reading_count {
      guess = Guess { low_bit, boundary }
      wrong = guess.wrong(tallies)
      if wrong < fewest {
        fewest = wrong
        ties = [guess]
      } else if wrong == fewest and not ties.is_empty() {
        ties.push(guess)
      }
    }
  }

  ties.get(ties.size / 2)
}
