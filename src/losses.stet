// Measures what the controller is left not knowing, by packing and unpacking every sample.

import masks
import parallel
import ./coders { PageBytes }
import ./evidence { Band, Histogram }
import ./pages { Packer, cell_byte_count }
import ./round_trip
import ./tables { Bit, Confidence, Table, confidence_count }

const max_bands = 8

// How many of each band's cells arrived with each confidence.
pub type Arrivals = [[Size; confidence_count]; max_bands]

const no_arrivals: Arrivals = [[0; confidence_count]; max_bands]

pub data Delivery {
  arrivals: Arrivals = no_arrivals,
  page_count: Size = 0,
  cut_count: Size = 0,  // pages that had to drop some detail
}

fn Delivery.add(edit self, other: Delivery) {
  for band, edit counts in @arrivals {
    for confidence, edit count in counts { count += other.arrivals[band][confidence] }
  }

  @page_count += other.page_count
  @cut_count += other.cut_count
}

// The cells that arrived with one guess and confidence, by the bit that was written to them.
data Mix { zeros: F64 = 0.0, ones: F64 = 0.0 }

// What a decoder is charged for these cells if it takes the guess at these odds, in natural units.
fn Mix.cost(self, guess: Bit, log_odds: F64) -> F64 {
  (right, wrong) = if guess == 0 { (@zeros, @ones) } else { (@ones, @zeros) }
  right * (-log_odds).exp().log1p() + wrong * log_odds.exp().log1p()
}

// Returns a mix for each byte that a cell can arrive as. `tallies` is the samples' histogram.
//
// A band's zeros and ones are shared out in proportion to where its cells arrived. Which of them
// were blurred depends on their neighbors, so counting their own bits would credit the coder with
// any pattern in what was written, though the fine readings get no credit for it.
fn Delivery.mixes(self, table: Table, tallies: Histogram) -> [Mix; cell_byte_count] {
  var mixes = [Mix {}; cell_byte_count]
  for band, Band { guess, tally, .. } in evidence.bands(table, tallies) {
    if tally.cells() == 0 { continue }
    for confidence, count in @arrivals[band] {
      edit mix = mixes[pages.cell_byte(guess, confidence)]
      share = F64(count) / F64(tally.cells())
      mix.zeros += share * F64(tally.zeros)
      mix.ones += share * F64(tally.ones)
    }
  }

  mixes
}

// Returns the bits that are still unknown to a decoder that has the true odds of what arrives.
pub fn Delivery.unknown_bits(self, table: Table, tallies: Histogram) -> F64 {
  var unknown = 0.0
  for mix in @mixes(table, tallies) { unknown += evidence.unknown_bits_among(mix.zeros, mix.ones) }
  unknown
}

// Returns what the cells cost a decoder that takes the table's odds as they stand, in bits.
pub fn Delivery.bits_at_odds(self, table: Table, tallies: Histogram) -> F64 {
  mixes = @mixes(table, tallies)
  var cost = 0.0
  for guess in 0..=1 {
    for confidence in 0..=table.top_confidence() {
      mix = mixes[pages.cell_byte(guess, confidence)]
      cost += mix.cost(guess, table.log_odds(guess, confidence))
    }
  }

  cost / F64(2).ln()
}

// Returns the least that `bits_at_odds` could be at any allowance, without packing anything. No
// cell arrives with more than its own confidence, but a lower one may cost less, since a level's
// odds can be better than it deserves.
pub fn least_bits_at_odds(table: Table, tallies: Histogram) -> F64 {
  var best_case = Delivery {}
  for band, Band { guess, confidence: highest, tally } in evidence.bands(table, tallies) {
    mix = Mix { zeros: F64(tally.zeros), ones: F64(tally.ones) }
    var cheapest: Confidence = 0
    for confidence in 1..=highest {
      cost = mix.cost(guess, table.log_odds(guess, confidence))
      if cost < mix.cost(guess, table.log_odds(guess, cheapest)) { cheapest = confidence }
    }

    best_case.arrivals[band][cheapest] = tally.cells()
  }

  best_case.bits_at_odds(table, tallies)
}

// What one thread has delivered, and its scratch space.
data Worker {
  delivery: Delivery = Delivery {},
  packer: Packer,
  packed: List<u8> = [],
  cells: List<u8> = [],
}

const max_workers = 16

// With no allowance, every page keeps all of its detail. If the samples end partway through a page,
// that page gets its share of the allowance.
pub fn deliver(readings: [u8], table: Table, page_bytes: PageBytes, allowance: Size?) -> Delivery {
  require allowance is not some(bytes) or bytes >= page_bytes
  require readings.size % 8 == 0

  byte_count = readings.size / 8
  parallel.fold(
    byte_count.ceil_div(page_bytes),
    max_workers,
    Worker { packer: Packer() },
    (edit worker, index) => {
      (start, end) = (index * page_bytes, min((index + 1) * page_bytes, byte_count))
      page = readings[8 * start..8 * end]
      share = allowance.map(bytes => bytes * (end - start) / page_bytes)
      worker.deliver_page(page, table, share else pages.full_size(page.size))
    },
    (edit worker, take later) => worker.delivery.add(later.delivery),
  ).delivery
}

fn Worker.deliver_page(edit self, readings: [u8], table: Table, allowance: Size) {
  cell_count = readings.size
  @packed.grow_to(allowance, 0)
  @cells.grow_to(cell_count, 0)

  is_whole = round_trip.send(
    edit @packer,
    table,
    readings,
    edit @packed[..allowance],
    edit @cells[..cell_count],
  )

  arrivals = count_arrivals(table, readings, @cells[..cell_count])
  @delivery.add(Delivery { arrivals, page_count: 1, cut_count: Int(not is_whole) })
}

// Nearly all cells are in one of two bands, so counting them one at a time would make each count
// wait for the last. This counts the bits of a mask instead.
simd fn count_arrivals(table: Table, readings: [u8], cells: [u8]) -> Arrivals {
  require cells.size == readings.size

  var arrivals = no_arrivals
  for word in 0..cells.size / 64 {
    (sent, arrived) = (readings[64 * word..64 * word + 64], cells[64 * word..64 * word + 64])
    var by_confidence = [u64(0); confidence_count]
    for confidence, edit mask in by_confidence {
      mask = masks.bitmask_x64(k => arrived[k] >> 1 == u8(confidence))
    }

    var remaining = u64.max_value()
    for band in 0..=table.boundaries.size {
      above = match table.boundaries.get(band) {
        some(boundary) => masks.bitmask_x64(k => sent[k] >= u8(boundary))
        none => 0
      }

      for confidence, mask in by_confidence {
        arrivals[band][confidence] += (remaining & ~above & mask).count_ones()
      }

      remaining = above
    }
  }

  for at in cells.size / 64 * 64..cells.size {
    band = table.boundaries.partition_point(boundary => boundary <= readings[at])
    arrivals[band][cells[at] >> 1] += 1
  }

  arrivals
}
