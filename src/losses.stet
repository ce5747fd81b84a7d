// Measures what the controller is left not knowing, by packing and unpacking every sample.

import masks
import parallel
import ./coders { PageBytes }
import ./evidence { Samples, Tally }
import ./pages { Packer }
import ./round_trip
import ./tables { Table }

const cell_values = 8  // An unpacked cell is a byte from 0 to 7.

// `by_cell` tallies the written bits by the byte that the controller got for them.
pub data Delivery {
  by_cell: [Tally; cell_values] = [Tally {}; cell_values],
  page_count: Size = 0,
  cut_count: Size = 0,  // pages that had to drop some detail
}

fn Delivery.add(edit self, other: Delivery) {
  for value, edit tally in @by_cell { tally = tally.plus(other.by_cell[value]) }
  @page_count += other.page_count
  @cut_count += other.cut_count
}

// What one thread has delivered, and its scratch space.
data Worker {
  delivery: Delivery = Delivery {},
  packer: Packer,
  packed: List<u8> = [],
  cells: List<u8> = [],
}

const max_workers = 16

// With no allowance, every page keeps all of its detail. If the samples end partway through a page,
// that page gets its share of the allowance.
pub fn deliver(
  samples: Samples,
  table: Table,
  page_bytes: PageBytes,
  allowance: Size?,
) -> Delivery {
  require allowance is not some(bytes) or bytes >= page_bytes

  byte_count = samples.written.size
  parallel.fold(
    byte_count.ceil_div(page_bytes),
    max_workers,
    Worker { packer: Packer() },
    (edit worker, index) => {
      (start, end) = (index * page_bytes, min((index + 1) * page_bytes, byte_count))
      page = Samples {
        readings: samples.readings[8 * start..8 * end],
        written: samples.written[start..end],
      }

      share = allowance.map(bytes => bytes * (end - start) / page_bytes)
      worker.deliver_page(page, table, share else pages.full_size(page.readings.size))
    },
    (edit worker, take later) => worker.delivery.add(later.delivery),
  ).delivery
}

fn Worker.deliver_page(edit self, page: Samples, table: Table, allowance: Size) {
  cell_count = page.readings.size
  @packed.grow_to(allowance, 0)
  @cells.grow_to(cell_count, 0)

  is_whole = round_trip.send(
    edit @packer,
    table,
    page.readings,
    edit @packed[..allowance],
    edit @cells[..cell_count],
  )

  by_cell = tally_cells(@cells[..cell_count], page.written)
  @delivery.add(Delivery { by_cell, page_count: 1, cut_count: Int(not is_whole) })
}

// Nearly all cells have one of two values, so counting them one at a time would make each count
// wait for the last. This counts the bits of a mask instead.
simd fn tally_cells(cells: [u8], written: [u8]) -> [Tally; cell_values] {
  require cells.size == 8 * written.size

  var all = [0; cell_values], ones = [0; cell_values]
  for word in 0..written.size / 8 {
    (block, bits) = (cells[64 * word..64 * word + 64], written.load_le64(8 * word))
    for value in 0..cell_values {
      found = masks.bitmask_x64(k => block[k] == u8(value))
      all[value] += found.count_ones()
      ones[value] += (found & bits).count_ones()
    }
  }

  for at in written.size / 8 * 64..cells.size {
    all[cells[at]] += 1
    ones[cells[at]] += Int((written[at / 8] >> (at % 8)) & 1)
  }

  var tallies = [Tally {}; cell_values]
  for value, edit tally in tallies {
    tally = Tally { zeros: all[value] - ones[value], ones: ones[value] }
  }

  tallies
}
