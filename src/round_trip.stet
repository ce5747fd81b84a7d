// Sends a page through the packer and the unpacker. The claims here are the spec's rules about a
// page, and need none of the format's terms.

import ./odds { Lookup }
import ./pages { Packer }
import ./tables { Table }

// Packs `readings` into `packed`, whose size is the allowance, and unpacks that into `cells`.
// Returns false if some detail was dropped.
pub fn send(
  edit packer: Packer,
  table: Table,
  readings: [u8],
  edit packed: [u8],
  edit cells: [u8],
) -> Bool {
  require readings.size % 8 == 0, readings.size <= pages.max_cells
  require readings.size / 8 <= packed.size, cells.size == readings.size

  // The page fits any allowance that has room for its guesses, and is accepted.
  claim never panics
  claim terminates

  // Every guess arrives exactly, and no cell arrives with more confidence than the table gives it.
  claim every at, reading in readings {
    cells[at] % 2 == table.guess(reading) and cells[at] / 2 <= table.confidence(reading)
  }

  // So whoever looks a cell up never finds it more certain than its reading's band is.
  claim every at, reading in readings {
    table.certainty(Int(cells[at] % 2), Int(cells[at] / 2))
      <= table.certainties[table.band(reading)]
  }

  // It says that detail was dropped just when some was.
  claim result == every at, reading in readings { cells[at] / 2 == table.confidence(reading) }

  // None is dropped if there are four bits a cell and five bytes more.
  claim if packed.size >= readings.size / 2 + 5 { result }

  is_whole = packer.pack(table, readings, edit packed)
  pages.unpack(packed, table.top_confidence(), edit cells) catch _ {
    panic("a page that was just packed is damaged")
  }

  is_whole
}

// The same rules hold in log odds, for any cell that `send` may deliver for this reading.
pub proof fn odds_keep_the_rules(table: Table, step: odds.Step, reading: u8, cell: u8) {
  require cell % 2 == table.guess(reading) and cell / 2 <= table.confidence(reading)

  spec bytes = Lookup(table, step).bytes
  spec arrived = i8.wrap(bytes[cell])
  spec with_all_detail =
    i8.wrap(bytes[pages.cell_byte(table.guess(reading), table.confidence(reading))])

  claim if table.guess(reading) == 0 { arrived > 0 } else { arrived < 0 }
  claim arrived.abs() <= with_all_detail.abs()
}
