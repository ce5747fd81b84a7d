import ./fixtures/fixed_tables { one_bit, two_bits }
import ./simulation

type Few = Int where 1 <= it <= 40

test "a delivery matches a plain count, one page and one cell at a time" (
  seed: u32,
  byte_count: u8,
  page_bytes: Few,
  extra: Few,
) {
  table = each(one_bit, two_bits)
  readings = simulation.simulate(20_000, byte_count, seed).readings
  allowance = page_bytes + extra - 1
  var expected = Delivery {}, packer = Packer()
  for page in readings.chunks(8 * page_bytes) {
    var packed = List.filled(allowance * page.size / (8 * page_bytes), u8(0)), cells = copy page
    if not packer.pack(table, page, edit packed) { expected.cut_count += 1 }
    expected.page_count += 1
    pages.unpack(packed, table.top_confidence(), edit cells)
    for at, cell in cells {
      expected.arrivals[table.boundaries.count(boundary => boundary <= page[at])][cell / 2] += 1
    }
  }

  expect deliver(readings, table, page_bytes, allowance) == expected
}

test "with no limit the controller gets the table's bands, and with no room only the guesses" {
  samples = simulation.simulate(20_000, 205, 1)
  tallies = evidence.histogram(samples)
  bands = two_bits.band_ranges().map(((first, end)) => evidence.total(tallies[first..end]))

  whole = deliver(samples.readings, two_bits, 50, none)
  expect whole.page_count == 5 and whole.cut_count == 0
  expect whole.arrivals[0] == [0, 0, 0, evidence.total(tallies[..110]).cells()]
  expect whole.arrivals[5] == [0, evidence.total(tallies[137..143]).cells(), 0, 0]
  expect whole.unknown_bits(two_bits, tallies).is_near(evidence.unknown_bits(bands), 1e-9)

  bare = deliver(samples.readings, two_bits, 50, 50)
  expect bare.cut_count == 5
  sides = [evidence.total(tallies[131..]), evidence.total(tallies[..131])]
  expect bare.unknown_bits(two_bits, tallies).is_near(evidence.unknown_bits(sides), 1e-9)
}

test "a blurred band's bits are shared out, worked by hand" {
  var tallies = [evidence.Tally {}; evidence.reading_count], delivery = Delivery {}
  tallies[0] = evidence.Tally { zeros: 8 }
  tallies[125] = evidence.Tally { zeros: 1, ones: 1 }
  delivery.arrivals[0] = [2, 6, 0, 0]
  delivery.arrivals[1] = [2, 0, 0, 0]

  // Three zeros and a one arrive doubtful, and the six that arrive confident are all zeros.
  expect delivery.unknown_bits(one_bit, tallies).is_near(3.245112497836532, 1e-12)
}

test "the least that a table could cost allows for a lower confidence that costs less" {
  // The cells that read as 0 are wrong as often as right, so they cost least at the lowest odds.
  var tallies = [evidence.Tally {}; evidence.reading_count], delivery = Delivery {}
  tallies[0] = evidence.Tally { zeros: 4, ones: 4 }
  tallies[255] = evidence.Tally { ones: 8 }
  delivery.arrivals[0] = [8, 0, 0, 0]
  delivery.arrivals[3] = [0, 8, 0, 0]
  expect least_bits_at_odds(one_bit, tallies) == delivery.bits_at_odds(one_bit, tallies)
}
