// Gives a cell's log odds as a signed byte, for a decoder that counts them in whole steps.

import ./pages { cell_byte_count }
import ./tables { Bit, Certainty, Table }

// What one count is worth, in hundredths of log odds.
pub type Step = Int where 1 <= it <= 1000

// A size is never 0, which has no sign and so would lose the guess.
const min_size = 1
const max_size = 127

// Returns the nearest count of steps, which is positive for a guess of 0 and negative for a 1.
pub fn in_steps(guess: Bit, certainty: Certainty, step: Step) -> i8 {
  claim if guess == 0 { 1 <= result <= 127 } else { -127 <= result <= -1 }

  // No other size is nearer, and no smaller one is as near.
  claim every size in 1..=127 {
    miss(result.abs(), certainty, step) <= miss(size, certainty, step)
  }

  claim every size in 1..Int(result.abs()) {
    miss(result.abs(), certainty, step) < miss(size, certainty, step)
  }

  nearest = (Int(certainty) + (step - 1) / 2) / step
  size = i8(nearest.clamp(min_size, max_size))
  if guess == 0 { size } else { -size }
}

spec fn miss(size: Int, certainty: Int, step: Int) -> Int {
  max(size * step - certainty, certainty - size * step)
}

// The two's complement byte for each unpacked cell. With one bit of confidence, half are unused.
pub data Lookup { bytes: [u8; cell_byte_count] }

pub fn Lookup.new(table: Table, step: Step) -> Lookup {
  claim every cell in 0..2 * table.top_confidence() + 2 {
    i8.wrap(result.bytes[cell]) == in_steps(cell % 2, table.certainty(cell % 2, cell / 2), step)
  }

  var bytes = [u8(0); cell_byte_count]
  for confidence in 0..=table.top_confidence() {
    for guess in 0..2 {
      count = in_steps(guess, table.certainty(guess, confidence), step)
      bytes[pages.cell_byte(guess, confidence)] = u8.wrap(count)
    }
  }

  Lookup { bytes }
}

// Replaces each unpacked cell by its log odds.
pub simd fn Lookup.apply(self, edit cells: [u8]) {
  proved require every cell in cells { cell < cell_byte_count }

  // A cell's byte depends on nothing but its own guess and confidence.
  claim every at, cell in old cells { cells[at] == @bytes[cell] }

  for edit cell in cells { cell = @bytes[cell] }
}
