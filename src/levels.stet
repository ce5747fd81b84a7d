// Divides the readings on one side of the best-guess boundary into confidence levels.
//
// A `side` has a tally for each reading, from the boundary outward, and a position in it is a
// distance from the boundary. All of its cells get the same `guess`.

import ./evidence { Tally }
import ./tables { Bit, Certainty }

// A run of neighboring readings that are treated as equally doubtful.
data Pool { start: Size, tally: Tally }

// Whether these are the starts of runs that cover `0..size`, with none of them empty.
pub spec fn are_starts(starts: [Size], size: Int) -> Bool {
  starts.size > 0
    and starts[0] == 0
    and (every start in starts { start < size })
    and (every i in 1..starts.size { starts[i - 1] < starts[i] })
}

// Returns the distance at which each level starts.
pub fn choose_starts(side: [Tally], guess: Bit, level_count: Size) -> List<Size> {
  require 1 <= level_count <= side.size
  claim result.size == level_count and are_starts(result, side.size)

  pools = pool_readings(side, guess)
  if pools.size < level_count {
    starts = split_evenly(side, guess, pools, level_count - pools.size)
    return with_spare_starts(starts, level_count, side.size)
  }

  best_groups(pools.map(pool => pool.tally), level_count).map(first => pools[first].start)
}

// Merges neighbors until each pool has a smaller share of wrong guesses than the one before it (the
// pool-adjacent-violators algorithm). Without this, a few stuck cells at the end of the scale could
// get the top level to themselves, and would be the least reliable cells with the most confidence.
fn pool_readings(side: [Tally], guess: Bit) -> List<Pool> {
  claim if side.size > 0 { are_starts(result.map(pool => pool.start), side.size) }

  var pools = List<Pool>()
  for distance, tally in side {
    var outer = Pool { start: distance, tally }
    while pools.last() is some(inner) and not is_more_doubtful(inner.tally, outer.tally, guess) {
      outer = Pool { start: inner.start, tally: inner.tally.plus(outer.tally) }
      _ = pools.pop()
    }

    pools.push(outer)
  }

  pools
}

// It's false if either is empty, so a reading that was never seen joins a neighbor's pool.
fn is_more_doubtful(a: Tally, b: Tally, guess: Bit) -> Bool {
  i128(a.wrong(guess)) * i128(b.cells()) > i128(b.wrong(guess)) * i128(a.cells())
}

// The dynamic program. Cuts the tallies into the runs that leave the fewest bits unknown, and
// returns the position at which each run starts.
fn best_groups(tallies: [Tally], group_count: Size) -> List<Size> {
  require 1 <= group_count <= tallies.size
  claim result.size == group_count and are_starts(result, tallies.size)

  // least[cuts][start] is the fewest unknown bits for tallies[start..], with that many cuts in it.
  var least = List<List<F64>>()
  least.push(List.filled_by(tallies.size, start => evidence.total(tallies[start..]).unknown_bits()))
  for cuts in 1..group_count - 1 {
    row = List.filled_by(tallies.size - cuts, start => best_cut(tallies, start, least[cuts - 1]).1)
    least.push(row)
  }

  var starts: List<Size> = [0]
  for cuts in reverse 0..group_count - 1 {
    starts.push(best_cut(tallies, starts[starts.size - 1], least[cuts]).0)
  }

  starts
}

// Returns where to end the run that begins at `start`, and the unknown bits from `start` on, given
// the fewest for what would remain after each cut. A tie goes to the earlier cut, which leaves
// fewer doubtful cells to send.
fn best_cut(tallies: [Tally], start: Size, least_after: [F64]) -> (Size, F64) {
  require start + 1 < least_after.size <= tallies.size
  claim start < result.0 < least_after.size

  var run = Tally {}, best = start + 1, least = F64.infinity()
  for cut in start + 1..least_after.size {
    run = run.plus(tallies[cut - 1])
    unknown = run.unknown_bits() + least_after[cut]
    if unknown < least { (best, least) = (cut, unknown) }
  }

  (best, least)
}

// Once every pool has a level, more levels add nothing. This returns the pools' starts, and at most
// `spare` more that cut a pool evenly. Any other cut would leave more of the pool's wrong guesses
// outside it, with the higher confidence. The nearest to the boundary come first, since cells are
// rarest there and so cheapest to send. For the same reason, none is past the last cell.
fn split_evenly(side: [Tally], guess: Bit, pools: [Pool], spare: Size) -> List<Size> {
  proved require are_starts(pools.map(pool => pool.start), side.size)
  claim result.size <= pools.size + spare and are_starts(result, side.size)

  var starts: List<Size> = [0], pool: Size = 0, inner = side[0]
  for distance in 1..side.size {
    invariant are_starts(starts, distance) and starts.size <= pool + 1 + spare

    if pools.get(pool + 1)?.start == distance {
      starts.push(distance)
      (pool, inner) = (pool + 1, Tally {})
    } else if starts.size <= pool + spare
        and not is_more_doubtful(pools[pool].tally, inner, guess)
        and evidence.total(side[distance..]).cells() > 0 {
      starts.push(distance)
    }

    inner = inner.plus(side[distance])
  }

  starts
}

// A table needs all of its boundaries, so any that still have no place go on the free readings
// nearest the boundary.
fn with_spare_starts(take starts: List<Size>, level_count: Size, size: Size) -> List<Size> {
  proved require are_starts(starts, size) and starts.size <= level_count <= size
  claim result.size == level_count and are_starts(result, size)

  var distance: Size = 0
  while starts.size < level_count {
    if starts.get(distance) != distance { starts.insert(distance, distance) }
    distance += 1
  }

  starts
}

// Whether no level has a larger share of wrong guesses than any level inside it. Comparing only
// neighbors would miss two that have an empty level between them.
pub fn are_in_order(levels: [Tally], guess: Bit) -> Bool {
  every outer in 0..levels.size {
    every inner in 0..outer { not is_more_doubtful(levels[outer], levels[inner], guess) }
  }
}

// Returns the certainty of each level. A reading's wrong guesses are taken at its pool's rate, and
// half a cell is added to each count, so that a level with no wrong guess isn't infinitely certain.
pub fn certainties(side: [Tally], guess: Bit, starts: [Size]) -> List<Certainty> {
  claim result.size == starts.size
  claim every level in 1..result.size { result[level - 1] <= result[level] }

  rates = wrong_rates(side, guess)
  var found = List<Certainty>(), certainty: Certainty = 0
  for level, start in starts {
    var cells = 0.0, wrong = 0.0
    for distance in start..(starts.get(level + 1) else side.size) {
      cells += F64(side[distance].cells())
      wrong += F64(side[distance].cells()) * rates[distance]
    }

    // The pools' rates only fall outward. So if a level has too few cells to show that it's as
    // certain as the one inside it, it still is.
    hundredths = (100.0 * ((cells - wrong + 0.5) / (wrong + 0.5)).ln()).floor()
    if hundredths > F64(certainty) {
      certainty = Certainty(hundredths.to_int() else panic("the log of a count is small"))
    }

    found.push(certainty)
  }

  found
}

// Returns the share of wrong guesses in each reading's pool.
fn wrong_rates(side: [Tally], guess: Bit) -> List<F64> {
  var rates = List.filled(side.size, 0.0), end = side.size
  for pool in reverse pool_readings(side, guess) {
    if pool.tally.cells() > 0 {
      rates[pool.start..end].fill(F64(pool.tally.wrong(guess)) / F64(pool.tally.cells()))
    }

    end = pool.start
  }

  rates
}
