import random
import ./evidence { Samples }
import ./training

// Returns the report's column of bits lost, from the smallest allowance to no limit.
fn reported_losses(samples: Samples, table: Table, sizes: Sizes) -> List<F64> {
  report = describe_stage(0, samples.readings, evidence.histogram(samples), [table], sizes)
  (_, some(rows)) = report.cut_text("pages cut\n") else panic("it has a table of losses")
  rows.lines().map(row => {
    [.., lost, _, _] = row.words().list() else panic("a row has four columns")
    lost.to_float() else panic("a loss is a number")
  })
}

test "no allowance beats the fine readings, though all of the zeros were written first" {
  // The ones are spread more widely, so their pages are blurred more than those of the zeros.
  var rng = random.new(1)
  written = List.filled(65_536, u8(0)) + List.filled(65_536, u8(0xff))
  readings = List.filled_by(8 * written.size, cell => {
    (mean, spread) = if written[cell / 8] == 0 { (165.0, 10.0) } else { (90.0, 25.0) }
    u8((mean + spread * rng.normal()).to_int_clamped(0, 255))
  })

  samples = Samples { readings, written }
  table = training.train(evidence.histogram(samples), 2)
  lost = reported_losses(samples, table, Sizes { page_bytes: 4096, allowance: 5120 })
  expect lost.min() == lost.last() and lost[lost.size - 1] > 0.0
}

const two_bits = Table(1, [110, 118, 125, 131, 137, 143, 150], [9, 5, 3, 1, 1, 3, 5, 9])
const one_bit = Table(0, [120, 131, 140], [9, 1, 1, 9])

// Generated lists are short and uniform, so a test draws one of these and makes samples from it.
data Scene {
  seed: u32,
  has_two_bits: Bool,
  byte_count: Int where 1 <= it <= 200,
  page_bytes: Int where 1 <= it <= 64,
  extra_bytes: u8,
  run_bits: Int where 0 <= it <= 10,  // The same bit is written to 2^run_bits cells in a row.
  spreads: (u8, u8),
}

// Returns each cell's reading and its written bit.
fn Scene.cells(self) -> List<(u8, u8)> {
  var rng = random.new(@seed)
  runs = rng.bytes(8 * @byte_count)
  List.filled_by(8 * @byte_count, cell => {
    bit = runs[cell >> @run_bits] % 2
    (mean, spread) = if bit == 0 { (165.0, @spreads.0) } else { (90.0, @spreads.1) }
    (u8((mean + F64(spread) / 4.0 * rng.normal()).to_int_clamped(0, 255)), bit)
  })
}

fn Scene.losses(self, cells: [(u8, u8)]) -> List<F64> {
  var written = List.filled(@byte_count, u8(0))
  for at, cell in cells { written[at / 8] |= cell.1 << (at % 8) }
  reported_losses(
    Samples { readings: cells.map(cell => cell.0), written },
    if @has_two_bits { two_bits } else { one_bit },
    Sizes { page_bytes: @page_bytes, allowance: min(@page_bytes + @extra_bytes, 8 * @page_bytes) },
  )
}

test "dropping detail never gains evidence, and never loses more than the guesses alone" (
  scene: Scene,
) {
  lost = scene.losses(scene.cells())
  (guesses_alone, no_limit) = (lost[0], lost[lost.size - 1])
  expect every bits in lost { 0.0 <= no_limit <= bits <= guesses_alone }
}

test "the losses are the same whichever of two cells that read alike was written which bit" (
  scene: Scene,
) {
  var cells = scene.cells(), rng = random.stream(scene.seed, 1)
  lost = scene.losses(cells)
  for _, alike in List.filled_by(cells.size, at => at).group_by(at => cells[at].0) {
    for at in alike { cells.swap(at, alike[rng.below(alike.size)]) }
  }

  expect scene.losses(cells) == lost
}
