import random

// Makes a side whose guess is 0, from the right and wrong guesses at each reading.
fn side_of(counts: [(Size, Size)]) -> List<Tally> {
  counts.map(((right, wrong)) => Tally { zeros: right, ones: wrong })
}

fn groups_of(side: [Tally], starts: [Size]) -> List<Tally> {
  List.filled_by(
    starts.size,
    i => evidence.total(side[starts[i]..(starts.get(i + 1) else side.size)]),
  )
}

test "the cuts fall where the share of wrong guesses changes most" {
  side = side_of([(50, 50), (55, 45), (900, 100), (910, 90), (9000, 1), (9000, 0)])
  expect choose_starts(side, 0, 1) == [0]
  expect choose_starts(side, 0, 2) == [0, 4]
  expect choose_starts(side, 0, 3) == [0, 2, 4]
  expect choose_starts(side, 0, 6) == [0, 1, 2, 3, 4, 5]
}

test "stuck cells at the end of the scale don't get the top level" {
  side = side_of([(60, 40), (9000, 0), (9000, 0), (50, 50)])
  expect choose_starts(side, 0, 2) == [0, 1]
}

test "levels that add nothing go next to the boundary" {
  expect choose_starts(side_of([(0, 0), (0, 0), (0, 0), (0, 0), (9, 0), (9, 0)]), 0, 4)
    == [0, 1, 2, 3]
  expect choose_starts(side_of([(1, 1), (1, 1), (1, 1), (1, 1), (1, 1), (9, 0)]), 0, 4)
    == [0, 1, 2, 5]
  expect choose_starts(side_of([(1, 1), (9, 0), (9, 0), (9, 0), (9, 0)]), 0, 4) == [0, 1, 2, 3]
}

test "a certainty is the log of the odds of a right guess, rounded down" {
  // ln(60.5 / 40.5) = 0.401, ln(990.5 / 10.5) = 4.547 and ln(5000.5 / 0.5) = 9.210.
  side = side_of([(60, 40), (490, 9), (500, 1), (5000, 0)])
  expect certainties(side, 0, [0, 1, 3]) == [40, 454, 921]
}

test "a level with few cells or none is as certain as the one inside it" {
  expect certainties(side_of([(0, 0), (5000, 0), (1, 0), (0, 0)]), 0, [0, 1, 2, 3])
    == [0, 921, 921, 921]
}

test "a lucky level doesn't lend its certainty to a worse one outside it" {
  // Each level is taken to have 50 of the 100 wrong guesses, and ln(950.5 / 50.5) = 2.935.
  expect certainties(side_of([(1000, 0), (900, 100)]), 0, [0, 1]) == [293, 293]
}

// The textbook entropy, which shares nothing with the code's.
fn plain_unknown_bits(groups: [Tally]) -> F64 {
  var sum = 0.0
  for group in groups {
    for count in [group.zeros, group.ones] {
      if count > 0 {
        sum -= F64(count) * (F64(count) / F64(group.zeros + group.ones)).log2()
      }
    }
  }

  sum
}

fn has_fewer_wrong_outward(groups: [Tally]) -> Bool {
  seen = groups.filter(group => group.zeros + group.ones > 0)
  every i in 1..seen.size {
    seen[i].ones * seen[i - 1].zeros <= seen[i - 1].ones * seen[i].zeros
  }
}

// Tries every set of at most `level_count` starts.
fn least_by_search(side: [Tally], level_count: Size) -> F64 {
  var least = F64.infinity()
  for choice in 0..1 << (side.size - 1) {
    if choice.count_ones() >= level_count { continue }
    var starts: List<Size> = [0]
    for distance in 1..side.size {
      if (choice >> (distance - 1)) & 1 == 1 { starts.push(distance) }
    }

    groups = groups_of(side, starts)
    if has_fewer_wrong_outward(groups) { least = min(least, plain_unknown_bits(groups)) }
  }

  least
}

type LevelCount = Int where 1 <= it <= 4

test "no other levels keep more evidence" (
  counts: [(u8, u8); 8],
  level_count: LevelCount,
  growth: Bool,
) {
  // With growth, wrong guesses mostly thin out as they do in a real cell, so fewer readings pool.
  side = List.filled_by(8, i => Tally {
    zeros: Int(counts[i].0) << (if growth { 2 * i } else { 0 }),
    ones: counts[i].1,
  })

  starts = choose_starts(side, 0, level_count)
  expect starts.size == level_count and starts[0] == 0 and starts[level_count - 1] < side.size
  expect every i in 1..starts.size { starts[i - 1] < starts[i] }
  expect plain_unknown_bits(groups_of(side, starts)) <= least_by_search(side, level_count) + 1e-6

  mirrored = side.map(tally => Tally { zeros: tally.ones, ones: tally.zeros })
  expect choose_starts(mirrored, 1, level_count) == starts
}

// Generated lists are short and uniform, so a test draws one of these and makes a side from it.
data Shape {
  seed: u32,
  size: Int where 4 <= it <= 48,
  cell_bits: Int where 1 <= it <= 16,  // A reading has fewer than 2^cell_bits cells.
  decay: Int where 0 <= it <= 8,       // The wrong guesses halve this often in eight readings.
  has_gaps: Bool,
  stuck_cells: u8?,
}

fn Shape.side(self) -> List<Tally> {
  var rng = random.new(@seed)
  var side = List.filled_by(@size, distance => {
    if @has_gaps and rng.below(3) == 0 { return Tally {} }
    Tally {
      zeros: rng.below(1 << @cell_bits),
      ones: rng.below(1 << @cell_bits) >> (distance * @decay / 8),
    }
  })

  side[@size - 1].ones += @stuck_cells else 0
  side
}

// Tries every way to make at most `level_count` levels, none wrong more often than `inner`.
fn least_outside(inner: Tally, side: [Tally], level_count: Size) -> F64 {
  if side.is_empty() { return 0.0 }
  var least = F64.infinity(), level = Tally {}
  for at, tally in side {
    level = level.plus(tally)
    if level_count == 1 and at + 1 < side.size { continue }
    if not has_fewer_wrong_outward([inner, level]) { continue }
    rest =
      least_outside(if level.cells() > 0 { level } else { inner }, side[at + 1..], level_count - 1)
    least = min(least, plain_unknown_bits([level]) + rest)
  }

  least
}

// Whether a cut here has cells outside it, and is in order however far its two levels reach.
fn is_safe_cut(side: [Tally], cut: Size) -> Bool {
  inner = List.filled_by(cut, start => evidence.total(side[start..cut]))
  outer = List.filled_by(side.size - cut, last => evidence.total(side[cut..cut + last + 1]))
  evidence.total(side[cut..]).cells() > 0
    and inner.all(a => outer.all(b => has_fewer_wrong_outward([a, b])))
}

fn expect_best_levels(side: [Tally], level_count: LevelCount) {
  starts = choose_starts(side, 0, level_count)
  levels = groups_of(side, starts)
  least = least_outside(Tally {}, side, level_count)
  if has_fewer_wrong_outward(levels) {
    expect (plain_unknown_bits(levels) - least).abs() <= 1e-6
    return
  }

  // A table needs all of its boundaries, even if the samples have too few places for them.
  expect (every cut in 1..side.size { starts.has(cut) or not is_safe_cut(side, cut) })
  expect plain_unknown_bits(levels) <= least + 1e-6
}

test "the levels have fewer wrong guesses outward, and keep just what the best such levels do" (
  shape: Shape,
  level_count: LevelCount,
) {
  set_time_limit(120s)
  expect_best_levels(shape.side(), level_count)
}

test "spare levels keep the wrong guesses in order, if they can" {
  // This is how one side of `simulate --wear 300` begins. A level at 1 would be worse than at 0.
  side = side_of([(6, 1), (12, 3), (17, 2), (30, 0), (50, 0), (9000, 0)])
  expect choose_starts(side, 0, 4) == [0, 2, 3, 4]
}

test "spare levels don't leave the top one empty, which would make every cell doubtful" {
  side = side_of([(60, 40), (9000, 0), (9000, 0), (50, 50), (0, 0), (0, 0)])
  expect choose_starts(side, 0, 3) == [0, 1, 2]
}

// The falling share of wrong guesses that best fits the samples, by the textbook's min-max formula.
fn fitted_rate(side: [Tally], distance: Size) -> F64 {
  var least = 1.0
  for start in 0..=distance {
    var most = 0.0, run = evidence.total(side[start..distance])
    for tally in side[distance..] {
      run = run.plus(tally)
      most = max(most, F64(run.ones) / F64(run.cells()))
    }

    least = min(least, most)
  }

  least
}

test "log odds follow the samples' counts" (shape: Shape, level_count: LevelCount) {
  side = shape.side()
  starts = choose_starts(side, 0, level_count)
  (found, levels) = (certainties(side, 0, starts), groups_of(side, starts))
  is_in_order = has_fewer_wrong_outward(levels)

  var expected = 0.0
  for at, level in levels {
    var wrong = 0.0
    for distance in starts[at]..(starts.get(at + 1) else side.size) {
      cells = side[distance].cells()
      if cells > 0 { wrong += F64(cells) * fitted_rate(side, distance) }
    }

    odds = (F64(level.cells()) - wrong + 0.5) / (wrong + 0.5)
    expected = max(expected, (100.0 * odds.ln()).floor())
    expect F64(found[at]) == expected

    // A level that's in order is judged by its own cells, and never gets better odds than theirs.
    if is_in_order { expect (wrong - F64(level.ones)).abs() <= 1e-6 }
    if is_in_order and found[at] > 0 {
      expect (F64(found[at]) / 100.0).exp() * F64(level.ones) <= F64(level.zeros)
    }
  }

  mirrored = side.map(tally => Tally { zeros: tally.ones, ones: tally.zeros })
  expect certainties(mirrored, 1, starts) == found
}
