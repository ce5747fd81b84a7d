import random
import ./evidence { Histogram, Samples }
import ./fixtures/bit_order { bytes_of }
import ./fixtures/fixed_tables { one_bit, two_bits }
import ./fixtures/printed { PrintedRow, reported_rows }
import ./pages { Packer }
import ./training

test "no allowance beats the fine readings, though all of the zeros were written first" {
  // The ones are spread more widely, so their pages are blurred more than those of the zeros.
  var rng = random.new(1)
  written = List.filled(65_536, u8(0)) + List.filled(65_536, u8(0xff))
  readings = List.filled_by(8 * written.size, cell => {
    (mean, spread) = if written[cell / 8] == 0 { (165.0, 10.0) } else { (90.0, 25.0) }
    u8((mean + spread * rng.normal()).to_int_clamped(0, 255))
  })

  trial = Trial(Samples(readings, written), Sizes { page_bytes: 4096, allowance: 5120 })
  lost = reported_rows(training.train(trial.tallies, 2), trial).map(row => row.lost)
  expect lost.min() == lost.last() and lost[lost.size - 1] > 0.0
}

// Generated lists are short and uniform, so a test draws one of these and makes samples from it.
data Scene {
  seed: u32,
  has_two_bits: Bool,
  byte_count: Int where 1 <= it <= 200,
  page_bytes: Int where 1 <= it <= 64,
  extra_bytes: u8,
  run_bits: Int where 0 <= it <= 10,  // The same bit is written to 2^run_bits cells in a row.
  spreads: (u8, u8),
}

// Returns each cell's reading and its written bit.
fn Scene.cells(self) -> List<(u8, u8)> {
  var rng = random.new(@seed)
  runs = rng.bytes(8 * @byte_count)
  List.filled_by(8 * @byte_count, cell => {
    bit = runs[cell >> @run_bits] % 2
    (mean, spread) = if bit == 0 { (165.0, @spreads.0) } else { (90.0, @spreads.1) }
    (u8((mean + F64(spread) / 4.0 * rng.normal()).to_int_clamped(0, 255)), bit)
  })
}

fn Scene.sizes(self) -> Sizes {
  Sizes { page_bytes: @page_bytes, allowance: min(@page_bytes + @extra_bytes, 8 * @page_bytes) }
}

fn Scene.fixed_table(self) -> Table {
  if @has_two_bits { two_bits } else { one_bit }
}

fn Scene.rows(self, cells: [(u8, u8)], table: Table) -> List<PrintedRow> {
  written = bytes_of(cells.map(cell => Int(cell.1)), @byte_count)
  reported_rows(table, Trial(Samples(cells.map(cell => cell.0), written), @sizes()))
}

fn Scene.losses(self, cells: [(u8, u8)]) -> List<F64> {
  @rows(cells, @fixed_table()).map(row => row.lost)
}

test "dropping detail never gains evidence, and never loses more than the guesses alone" (
  scene: Scene,
) {
  lost = scene.losses(scene.cells())
  (guesses_alone, no_limit) = (lost[0], lost[lost.size - 1])
  expect every bits in lost { 0.0 <= no_limit <= bits <= guesses_alone }
}

test "the losses are the same whichever of two cells that read alike was written which bit" (
  scene: Scene,
) {
  var cells = scene.cells(), rng = random.stream(scene.seed, 1)
  lost = scene.losses(cells)
  for _, alike in List.filled_by(cells.size, at => at).group_by(at => cells[at].0) {
    for at in alike { cells.swap(at, alike[rng.below(alike.size)]) }
  }

  expect scene.losses(cells) == lost
}

fn histogram_of(cells: [(u8, u8)]) -> Histogram {
  var tallies = [evidence.Tally {}; evidence.reading_count]
  for (reading, bit) in cells {
    if bit == 0 { tallies[reading].zeros += 1 } else { tallies[reading].ones += 1 }
  }

  tallies
}

// Packs and unpacks each page. With no limit, a page gets far more room than it can use.
fn arriving(readings: [u8], table: Table, page_bytes: Size, allowance: Size?) -> List<u8> {
  var arrived = List<u8>(), packer = Packer()
  for page in readings.chunks(8 * page_bytes) {
    room = (allowance else (16 * page_bytes)) * page.size / (8 * page_bytes)
    var packed = List.filled(room, u8(0)), cells = copy page
    _ = packer.pack(table, page, edit packed)
    pages.unpack(packed, table.top_confidence(), edit cells)
    arrived.extend(cells)
  }

  arrived
}

// A plain decoder, which looks up each cell that arrives and is charged for it, one at a time.
fn decoder_loss(cells: [(u8, u8)], arrived: [u8], table: Table) -> F64 {
  band_of = List.filled_by(256, reading => table.boundaries.count(boundary => boundary <= reading))
  var by_reading = [[0.0; 2]; 256], by_band = [[0.0; 2]; 8]
  for (reading, bit) in cells {
    by_reading[reading][bit] += 1.0
    by_band[band_of[reading]][bit] += 1.0
  }

  var lost = 0.0
  for at, (reading, bit) in cells {
    (guess, confidence) = (Int(arrived[at] % 2), Int(arrived[at] / 2))
    log_odds = F64(table.certainty(guess, confidence)) / 100.0
    (mix, fine) = (by_band[band_of[reading]], by_reading[reading])
    lost += mix[guess] / mix.sum() * (1.0 + (-log_odds).exp()).log2()
    lost += mix[1 - guess] / mix.sum() * (1.0 + log_odds.exp()).log2()
    lost -= (fine.sum() / fine[bit]).log2()
  }

  1e6 * lost / F64(cells.size)
}

test "each row has what a decoder loses at the table's odds, which is never less than bits lost" (
  scene: Scene,
) {
  cells = scene.cells()

  // A trained table's odds fit the samples, so it comes nearest to the bits lost.
  table = if each(true, false) {
    training.train(histogram_of(cells), 1 + Int(scene.has_two_bits)) catch _ { return }
  } else {
    scene.fixed_table()
  }

  rows = scene.rows(cells, table)
  allowances = allowances_to_try(scene.sizes())
  expect rows.size == allowances.size
  for at, row in rows {
    arrived = arriving(cells.map(cell => cell.0), table, scene.page_bytes, allowances[at])
    expect (row.lost_at_odds - decoder_loss(cells, arrived, table)).abs() <= 0.0501
    expect row.lost_at_odds >= row.lost
  }
}
