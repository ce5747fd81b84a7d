// A simple model of a worn flash cell, for trying the coder without a device model of your own.
//
// An erased cell stores 1 and reads low, and a programmed one stores 0 and reads high. Each is a
// bell curve, and with wear the two curves widen and drift together.

import random
import ./evidence { Samples, Wear }

data Curve { mean: F64, spread: F64 }

// Returns the curves for a written 0 and a written 1.
fn curves(wear: Wear) -> [Curve; 2] {
  // This is 1 at 10,000 cycles, and levels off so that the curves never cross.
  age = 2.0 * F64(wear) / (F64(wear) + 10_000.0)
  [
    Curve { mean: 180.0 - 15.0 * age, spread: 10.0 + 6.0 * age },
    Curve { mean: 70.0 + 20.0 * age, spread: 13.0 + 6.0 * age },
  ]
}

// Each run of this many cells has its own generator, so the result is the same on any machine.
const cells_per_stream = 1 << 16

// Writes random bits to eight cells for each byte, and reads them back.
pub fn simulate(wear: Wear, byte_count: Size, seed: u32) -> Samples {
  stage_seed = (u64(seed) << 32) | u64(wear)
  var bit_source = random.new(stage_seed)
  written = bit_source.bytes(byte_count)
  by_bit = curves(wear)

  var readings = List.filled(8 * byte_count, u8(0))
  readings.parallel_chunks(cells_per_stream, (first, edit run) => {
    var noise = random.stream(stage_seed, 1 + first / cells_per_stream)
    for at, edit reading in run {
      cell = first + at
      curve = by_bit[(written[cell / 8] >> (cell % 8)) & 1]

      // A real measurement stops at the ends of its scale too.
      reading = u8((curve.mean + curve.spread * noise.normal() + 0.5).to_int_clamped(0, 255))
    }
  })

  Samples(readings, written)
}
