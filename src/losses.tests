import ./simulation

const table = Table(1, [110, 118, 125, 131, 137, 143, 150], [9, 5, 3, 1, 1, 3, 5, 9])

type Few = Int where 1 <= it <= 40

test "a delivery matches a plain count, one page and one cell at a time" (
  seed: u32,
  byte_count: u8,
  page_bytes: Few,
  extra: Few,
) {
  (readings, written) = simulation.simulate(20_000, byte_count, seed)
  allowance = page_bytes + extra - 1
  var expected = Delivery {}, packer = Packer(), cell = 0
  for page in readings.chunks(8 * page_bytes) {
    var packed = List.filled(allowance * page.size / (8 * page_bytes), u8(0)), cells = copy page
    if not packer.pack(table, page, edit packed) { expected.cut_count += 1 }
    expected.page_count += 1
    pages.unpack(packed, 3, edit cells)
    for value in cells {
      edit tally = expected.by_cell[value]
      if (written[cell / 8] >> (cell % 8)) & 1 == 1 { tally.ones += 1 } else { tally.zeros += 1 }
      cell += 1
    }
  }

  expect deliver(Samples { readings, written }, table, page_bytes, allowance) == expected
}

test "with no limit the controller gets the table's bands, and with no room only the guesses" {
  (readings, written) = simulation.simulate(20_000, 205, 1)
  samples = Samples { readings, written }
  tallies = evidence.histogram(samples)

  whole = deliver(samples, table, 50, none)
  expect whole.page_count == 5 and whole.cut_count == 0
  expect whole.by_cell[pages.cell_byte(1, 3)] == evidence.total(tallies[..110])
  expect whole.by_cell[pages.cell_byte(0, 1)] == evidence.total(tallies[137..143])

  bare = deliver(samples, table, 50, 50)
  expect bare.cut_count == 5
  expect bare.by_cell[..2] == [evidence.total(tallies[131..]), evidence.total(tallies[..131])]
}
