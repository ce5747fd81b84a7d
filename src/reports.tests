import random
import ./training

// Returns the report's column of bits lost, from the smallest allowance to no limit.
fn reported_losses(samples: Samples, table: Table, sizes: Sizes) -> List<F64> {
  report = describe_stage(0, samples, evidence.histogram(samples), [table], sizes)
  (_, some(rows)) = report.cut_text("pages cut\n") else panic("it has a table of losses")
  rows.lines().map(row => {
    [.., lost, _, _] = row.words().list() else panic("a row has four columns")
    lost.to_float() else panic("a loss is a number")
  })
}

test "no allowance beats the fine readings, though all of the zeros were written first" {
  // The ones are spread more widely, so their pages are blurred more than those of the zeros.
  var rng = random.new(1)
  written = List.filled(65_536, u8(0)) + List.filled(65_536, u8(0xff))
  readings = List.filled_by(8 * written.size, cell => {
    (mean, spread) = if written[cell / 8] == 0 { (165.0, 10.0) } else { (90.0, 25.0) }
    u8((mean + spread * rng.normal()).to_int_clamped(0, 255))
  })

  samples = Samples { readings, written }
  table = training.train(evidence.histogram(samples), 2)
  lost = reported_losses(samples, table, Sizes { page_bytes: 4096, allowance: 5120 })
  expect lost.min() == lost.last() and lost[lost.size - 1] > 0.0
}
