// A boundary table turns a cell's fine reading into a best-guess bit and a confidence.
//
// The boundaries cut the readings into bands, and each boundary is the first reading of a band. The
// middle one decides the guess, and the confidence counts outward from it. With two bits:
//
//   band         0  1  2  3 | 4  5  6  7
//   guess          low_bit  | the other bit
//   confidence   3  2  1  0 | 0  1  2  3

import json { Json }

pub type Bit = Int where 0 <= it <= 1
pub type Boundary = Int where 1 <= it <= 255
pub type ConfidenceBits = Int where 1 <= it <= 2
pub type Confidence = Int where 0 <= it <= 3  // 0 is the most doubtful.

// How many confidences there are with two bits.
pub const confidence_count = 4

// The natural logarithm of the odds that a guess is right, in hundredths. It's the size of the
// log-likelihood ratio that an error-correcting decoder takes.
pub type Certainty = u16

pub type Table {
  pub readonly low_bit: Bit,  // the guess for a reading below the middle boundary
  pub readonly boundaries: List<Boundary>,
  pub readonly certainties: List<Certainty>,  // one for each band
}
  claim @boundaries.size == 3 or @boundaries.size == 7, "a table needs 3 or 7 boundaries"
  claim is_strictly_increasing(@boundaries), "the boundaries have to be strictly increasing"
  claim @certainties.size == @boundaries.size + 1, "a table needs one certainty for each band"
  claim rises_outward(@certainties), "a higher confidence can't have a lower certainty"

pub Table is Json

pub fn is_strictly_increasing(boundaries: [Boundary]) -> Bool {
  every i in 1..boundaries.size { boundaries[i - 1] < boundaries[i] }
}

pub fn rises_outward(certainties: [Certainty]) -> Bool {
  middle = certainties.size / 2
  (every i in 1..middle { certainties[i - 1] >= certainties[i] })
    and (every i in middle + 1..certainties.size { certainties[i - 1] <= certainties[i] })
}

pub fn Table.new(
  low_bit: Bit,
  take boundaries: List<Boundary>,
  take certainties: List<Certainty>,
) -> Table {
  proved require boundaries.size == 3 or boundaries.size == 7
  proved require is_strictly_increasing(boundaries)
  proved require certainties.size == boundaries.size + 1
  proved require rises_outward(certainties)

  Table { low_bit, boundaries, certainties }
}

pub fn Table.top_confidence(self) -> Confidence {
  if @boundaries.size == 3 { 1 } else { 3 }
}

pub fn Table.guess_boundary(self) -> Boundary { @boundaries[@top_confidence()] }

// Returns the first reading of each band, and the one after its last.
pub fn Table.band_ranges(self) -> List<(Int, Int)> {
  edges: List<Int> = [0] + @boundaries.map(boundary => Int(boundary)) + [256]
  List.filled_by(@boundaries.size + 1, band => (edges[band], edges[band + 1]))
}

// The band that a reading is in. The claims that use it say what the diagram at the top does.
pub spec fn Table.band(self, reading: u8) -> Int {
  @boundaries.count(boundary => boundary <= reading)
}

pub fn Table.guess(self, reading: u8) -> Bit {
  claim (result == @low_bit) == (@band(reading) <= @boundaries.size / 2)

  if reading < @guess_boundary() { @low_bit } else { 1 - @low_bit }
}

// Returns the first reading whose confidence is at most `confidence`, and the one after the last.
pub fn Table.doubtful_range(self, confidence: Confidence) -> (Boundary, Boundary) {
  require confidence < @top_confidence()

  middle = @top_confidence()
  (@boundaries[middle - 1 - confidence], @boundaries[middle + 1 + confidence])
}

pub fn Table.confidence(self, reading: u8) -> Confidence {
  claim result <= @top_confidence()
  claim @band(reading) == @boundaries.size / 2 - result
    or @band(reading) == @boundaries.size / 2 + 1 + result

  for confidence in 0..@top_confidence() {
    (first, end) = @doubtful_range(confidence)
    if first <= reading < end { return confidence }
  }

  @top_confidence()
}

pub fn Table.certainty(self, guess: Bit, confidence: Confidence) -> Certainty {
  require confidence <= @top_confidence()

  top = @top_confidence()
  @certainties[if guess == @low_bit { top - confidence } else { top + 1 + confidence }]
}

pub fn Table.log_odds(self, guess: Bit, confidence: Confidence) -> F64 {
  require confidence <= @top_confidence()

  F64(@certainty(guess, confidence)) / 100.0
}

// With all of its detail, a cell gets the certainty of its own band.
pub proof fn certainty_is_the_bands(table: Table, reading: u8) {
  claim table.certainty(table.guess(reading), table.confidence(reading))
    == table.certainties[table.band(reading)]
}

// A cell whose confidence is lowered never looks more certain to whoever looks it up.
pub proof fn lower_confidence_is_no_more_certain(
  table: Table,
  guess: Bit,
  lower: Confidence,
  higher: Confidence,
) {
  require lower <= higher <= table.top_confidence()

  claim table.certainty(guess, lower) <= table.certainty(guess, higher)
}
