// Counts cells by what was written to them, and measures how much that leaves unknown.

import ./tables { Bit, Boundary, Confidence, Table }

pub const reading_count = 256

pub type Wear = u32  // how many times the cells have been programmed and erased

// Cells as they were read and written. `written` has a bit for each reading, lowest bit first.
pub type Samples { pub readonly readings: List<u8>, pub readonly written: List<u8> }
  claim @readings.size == 8 * @written.size

pub fn Samples.new(take readings: List<u8>, take written: List<u8>) -> Samples {
  proved require readings.size == 8 * written.size

  Samples { readings, written }
}

// The cells of some group, by the bit that was written to them.
pub data Tally { zeros: Size = 0, ones: Size = 0 }

pub fn Tally.cells(self) -> Int { @zeros + @ones }

pub fn Tally.wrong(self, guess: Bit) -> Size {
  if guess == 0 { @ones } else { @zeros }
}

pub fn Tally.plus(self, other: Tally) -> Tally {
  Tally { zeros: @zeros + other.zeros, ones: @ones + other.ones }
}

pub fn Tally.unknown_bits(self) -> F64 { unknown_bits_among(F64(@zeros), F64(@ones)) }

// Returns how many bits it would take to say what was written to all of a group's cells.
pub fn unknown_bits_among(zeros: F64, ones: F64) -> F64 {
  if zeros == 0.0 or ones == 0.0 { return 0.0 }

  // log1p keeps the precision of the larger count's term when the other count is tiny.
  (zeros * (ones / zeros).log1p() + ones * (zeros / ones).log1p()) / F64(2).ln()
}

pub fn total(groups: [Tally]) -> Tally {
  claim result.zeros == groups.sum(group => group.zeros)
  claim result.ones == groups.sum(group => group.ones)

  var sum = Tally {}
  for group in groups { sum = sum.plus(group) }
  sum
}

// Returns the bits that are still unknown to someone who is told each cell's group.
pub fn unknown_bits(groups: [Tally]) -> F64 {
  var sum = 0.0
  for group in groups { sum += group.unknown_bits() }
  sum
}

// A tally for each value that a cell's byte can have.
pub type Histogram = [Tally; reading_count]

pub fn histogram(samples: Samples) -> Histogram {
  var counts = [0; 2 * reading_count]
  for at, bits in samples.written {
    readings = samples.readings[8 * at..8 * at + 8]
    for k in 0..8 { counts[2 * Int(readings[k]) + Int((bits >> k) & 1)] += 1 }
  }

  var tallies = [Tally {}; reading_count]
  for reading, edit tally in tallies {
    tally = Tally { zeros: counts[2 * reading], ones: counts[2 * reading + 1] }
  }

  tallies
}

// Readings below the boundary are guessed to be `low_bit`, and the rest to be the other bit.
pub data Guess { low_bit: Bit, boundary: Boundary }

pub fn Guess.of(table: Table) -> Guess {
  Guess { low_bit: table.low_bit, boundary: table.guess_boundary() }
}

// Returns the cells below the boundary, and the rest.
pub fn Guess.sides(self, tallies: Histogram) -> [Tally; 2] {
  [total(tallies[..@boundary]), total(tallies[@boundary..])]
}

pub fn Guess.wrong(self, tallies: Histogram) -> Int {
  [below, above] = @sides(tallies)
  below.wrong(@low_bit) + above.wrong(1 - @low_bit)
}

// The cells in one of a table's bands, and what the table sends for them.
pub data Band { guess: Bit, confidence: Confidence, tally: Tally }

// Returns the table's bands, from the lowest readings up.
pub fn bands(table: Table, tallies: Histogram) -> List<Band> {
  table.band_ranges().map(((first, end)) => Band {
    guess: table.guess(u8(first)),
    confidence: table.confidence(u8(first)),
    tally: total(tallies[first..end]),
  })
}
