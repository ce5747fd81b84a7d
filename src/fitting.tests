import random
import ./coders { Sizes }
import ./evidence { Histogram, Samples }
import ./fixtures/printed { reported_rows, starred }
import ./tables { Boundary }

// Generated lists are short and uniform, so a test draws one of these and makes samples from it.
data Scene {
  seed: u32,
  bits: tables.ConfidenceBits,
  low_bit: Bit,
  byte_count: Int where 1 <= it <= 96,
  page_bytes: Int where 1 <= it <= 32,
  spare_eighths: Int where 0 <= it <= 32,  // the room for detail, in eighths of the page's bytes
  middle: Int where 4 <= it <= 252,
  spread: Int where 1 <= it <= 6,
  step: Int where 1 <= it <= 3,  // Only every step'th reading has cells.
}

fn Scene.sizes(self) -> Sizes {
  Sizes { page_bytes: @page_bytes, allowance: @page_bytes + @page_bytes * @spare_eighths / 8 }
}

// About one cell in 64 is stuck at a random reading.
fn Scene.trial(self) -> Trial {
  var rng = random.new(@seed)
  written = rng.bytes(@byte_count)
  readings = List.filled_by(8 * @byte_count, cell => {
    mean = if Int((written[cell / 8] >> (cell % 8)) & 1) == @low_bit { -1.5 } else { 1.5 }
    steps = (F64(@spread) * (mean + rng.normal())).to_int_clamped(-255, 255)
    u8(if rng.below(64) == 0 { rng.below(256) } else { (@middle + @step * steps).clamp(0, 255) })
  })

  Trial(Samples(readings, written), @sizes())
}

// Returns every table that differs from this one in just one boundary, other than the best guess's.
fn single_moves(table: Table, tallies: Histogram) -> List<Table> {
  var moves = List<Table>()
  for at, boundary in table.boundaries {
    for reading in 1..=255 {
      var boundaries = copy table.boundaries
      boundaries[at] = Boundary(reading)
      if boundary != table.guess_boundary()
          and reading != boundary
          and tables.is_strictly_increasing(boundaries) {
        moves.push(training.table_with(tallies, table.low_bit, boundaries))
      }
    }
  }

  moves
}

fn Scene.expect_rules(self) {
  trial = @trial()
  tallies = trial.tallies
  plain = training.train(tallies, @bits) catch _ { return }
  plain_row = starred(reported_rows(plain, trial))
  fitted = fit(plain, trial)
  if not plain_row.is_cut {
    expect fitted is none
    return
  }

  chosen = fitted else plain
  (loss, plain_loss) = (starred(reported_rows(chosen, trial)).lost_at_odds, plain_row.lost_at_odds)
  expect loss == trial.loss(chosen)
  expect if fitted is none { loss == plain_loss } else { loss < plain_loss }

  middle = plain.guess_boundary()
  widest: Boundaries = if @bits == 1 { [1, middle, 255] } else { [1, 2, 3, middle, 253, 254, 255] }
  widest_table = training.table_with(tallies, plain.low_bit, widest)
  expect loss <= starred(reported_rows(widest_table, trial)).lost_at_odds
  for moved in single_moves(chosen, tallies) { expect trial.loss(moved) >= loss }

  // It's a rival, and the farthest out of those that agree with it.
  expect chosen.boundaries.size == plain.boundaries.size and chosen.guess_boundary() == middle
  expect chosen == training.table_with(tallies, plain.low_bit, chosen.boundaries)
  expect fitted is none or chosen.boundaries == rivals.spread_out(chosen.boundaries, tallies)
}

test "the chosen table follows each of the rules for --fit" (scene: Scene) { scene.expect_rules() }

test "a plain table that cuts no page is kept, though a rival loses less" {
  Scene {
    seed: 0,
    bits: 1,
    low_bit: 0,
    byte_count: 2,
    page_bytes: 2,
    spare_eighths: 16,
    middle: 4,
    spread: 1,
    step: 1,
  }.expect_rules()
}

test "the search goes on when one round of moves isn't enough" {
  Scene {
    seed: 18,
    bits: 2,
    low_bit: 0,
    byte_count: 33,
    page_bytes: 15,
    spare_eighths: 8,
    middle: 6,
    spread: 3,
    step: 2,
  }.expect_rules()
}

test "no rival loses less than its least possible loss" (scene: Scene) {
  trial = scene.trial()
  plain = training.train(trial.tallies, scene.bits) catch _ { return }

  // A few random moves make levels that are empty, out of order or too wide to send.
  var rng = random.stream(scene.seed, 1), table = plain
  for _ in 0..8 {
    expect trial.least_possible_loss(table) <= trial.loss(table)
    table = rng.choice(single_moves(table, trial.tallies)) else panic("some boundary has room")
  }
}
