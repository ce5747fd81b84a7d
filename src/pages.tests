import random
import ./fixtures/bit_order { bytes_of }

const one_bit = Table(1, [100, 110, 120], [9, 1, 1, 9])
const two_bits = Table(0, [70, 80, 90, 100, 110, 120, 130], [9, 5, 3, 1, 1, 3, 5, 9])

fn packed(table: Table, readings: [u8], allowance: Size) -> List<u8> {
  var page = List.filled(allowance, u8(0xff)), packer = Packer()
  _ = packer.pack(table, readings, edit page)
  page
}

// Sixteen cells, of which only cell 2 is doubtful.
const hand_readings: List<u8> = [0, 200, 105, 0, 0, 200, 200, 200, 0, 0, 0, 0, 0, 0, 0, 0]

// Turns bits that are written in the order that they're sent into bytes.
fn sent(bits: Str) -> List<u8> {
  digits = bits.replace(" ", "").bytes.map(digit => Int(digit - '0'))
  bytes_of(digits, digits.size.ceil_div(8))
}

const hand_guesses = sent("10111000 11111111")

// At scale 0 the gaps are 2 and 13, the width is 2, and the layer takes 19 bits. At scale 1 they're
// 1 and 6, with 17 bits, and at scale 2 they're 0 and 3, with a width of 0 and 15 bits.
const hand_exact = hand_guesses + sent("10000 01000  1 01  0001 10")
const hand_blurred = hand_guesses + sent("11000 00000  1  0001")

test "the format, worked by hand" {
  expect packed(one_bit, hand_readings, 6) == hand_exact + [0]
  expect packed(one_bit, hand_readings, 5) == hand_exact
  expect packed(one_bit, hand_readings, 4) == hand_blurred
  expect packed(one_bit, hand_readings, 3) == hand_guesses + [0]
  expect packed(one_bit, hand_readings, 2) == hand_guesses
}

// Follows the format one bit at a time.
fn plain_layer(confidences: [Confidence], confidence: Confidence, scale: Int) -> List<Int> {
  is_listed = confidences.chunks(1 << scale).map(group => group.has(confidence))
  plain_codes(is_listed.split_where(it_is => it_is).map(run => run.size), scale)
}

fn plain_codes(gaps: [Size], scale: Int) -> List<Int> {
  var width = 0, bits = List<Int>()
  while (2 << width) * gaps.size <= gaps.sum() { width += 1 }
  for k in 0..5 { bits.push(((scale + 1) >> k) & 1) }
  for k in 0..5 { bits.push((width >> k) & 1) }
  for gap in gaps {
    bits.grow_by(gap >> width, 0)
    bits.push(1)
    for k in 0..width { bits.push((gap >> k) & 1) }
  }

  bits
}

// Returns a page's bits without the padding.
fn plain_bits(table: Table, readings: [u8], allowance: Size) -> List<Int> {
  confidences = readings.map(reading => table.confidence(reading))
  var bits: List<Int> = readings.map(reading => table.guess(reading))
  for confidence in 0..table.top_confidence() {
    var scale = 0
    while bits.size + plain_layer(confidences, confidence, scale).size > 8 * allowance {
      if 1 << scale >= readings.size { return bits }
      scale += 1
    }

    bits.extend(plain_layer(confidences, confidence, scale))
    if scale > 0 { return bits }
  }

  bits
}

fn exact_cells(table: Table, readings: [u8]) -> List<u8> {
  readings.map(reading => cell_byte(table.guess(reading), table.confidence(reading)))
}

// Generated lists are short and uniform, so a test draws one of these and makes a page from it.
data Scene {
  seed: u32,
  has_two_bits: Bool,
  page_bytes: Int where 0 <= it <= 100,
  rarity: Int where 0 <= it <= 9,  // Outside the burst, one cell in 2^rarity may be doubtful.
  burst: (u8, u8),                 // Doubtful cells in a row make the other gaps long codes.
}

fn Scene.table(self) -> Table { random_table(@seed, @has_two_bits) }

fn random_table(seed: u32, has_two_bits: Bool) -> Table {
  var rng = random.new(seed)
  count = if has_two_bits { 7 } else { 3 }
  boundaries = rng.sample(List.filled_by(255, i => tables.Boundary(i + 1)), count).sorted()
  Table(rng.below(2), boundaries, List.filled(count + 1, 0))
}

fn Scene.readings(self) -> List<u8> {
  var rng = random.stream(@seed, 1)
  doubtful = u8(@table().guess_boundary())
  List.filled_by(8 * @page_bytes, at => {
    if 0 <= at - @burst.0 < @burst.1 { return doubtful }
    if rng.below(1 << @rarity) == 0 { u8(rng.below(256)) } else { u8(255 * rng.below(2)) }
  })
}

test "packing matches a plain version, with a packer that has been used" (
  before: Scene,
  scene: Scene,
  room: u8,
) {
  var packer = Packer(), earlier = List.filled(full_size(8 * before.page_bytes), u8(0))
  expect packer.pack(before.table(), before.readings(), edit earlier)

  var page = List.filled(scene.page_bytes + room, u8(0xff))
  (table, readings) = (scene.table(), scene.readings())
  is_whole = packer.pack(table, readings, edit page)
  expect page == bytes_of(plain_bits(table, readings, page.size), page.size)
  cells = plain_unpacked(page, table.top_confidence(), readings.size)
  expect is_whole == (cells == exact_cells(table, readings))
}

test "a page whose cells all have one reading fits in the full size" {
  readings = List.filled(each(8, 64, 200), u8(each(0, 75, 85, 95, 100)))
  var page = List.filled(full_size(readings.size), u8(0)), packer = Packer()
  expect packer.pack(two_bits, readings, edit page)
  expect page == bytes_of(plain_bits(two_bits, readings, page.size), page.size)
}

fn unpacked(page: [u8], top: Confidence, cell_count: Size) -> List<u8> {
  var cells = List.filled(cell_count, u8(0xff))
  unpack(page, top, edit cells)
  cells
}

test "with less room, a doubtful cell casts doubt on more of its neighbors" {
  expect unpacked(hand_exact, 1, 16) == [3, 2, 1, 3, 3, 2, 2, 2, 3, 3, 3, 3, 3, 3, 3, 3]
  expect unpacked(hand_blurred, 1, 16) == [1, 0, 1, 1, 3, 2, 2, 2, 3, 3, 3, 3, 3, 3, 3, 3]
  expect unpacked(hand_guesses, 1, 16) == [1, 0, 1, 1, 1, 0, 0, 0, 1, 1, 1, 1, 1, 1, 1, 1]
}

test "at every allowance the guesses are exact, and less room never adds confidence" (
  scene: Scene,
) {
  (table, readings) = (scene.table(), scene.readings())
  var roomier = exact_cells(table, readings)
  whole_size = plain_bits(table, readings, 1 << 20).size.ceil_div(8)
  expect whole_size <= full_size(readings.size)

  for allowance in reverse scene.page_bytes..whole_size + 2 {
    cells = unpacked(packed(table, readings, allowance), table.top_confidence(), readings.size)
    if allowance >= whole_size { expect cells == roomier }
    expect every at in 0..cells.size {
      cells[at] % 2 == roomier[at] % 2 and cells[at] <= roomier[at]
    }

    roomier = cells
  }
}

// Follows the format's words: every cell starts at 0, and rises when a layer passes over it.
fn plain_unpacked(page: [u8], top: Confidence, cell_count: Size) -> List<u8> {
  bits = List.filled_by(8 * page.size, at => Int(page[at / 8] >> (at % 8)) & 1)
  var cells = bits[..cell_count].map(bit => u8(bit)), at = cell_count
  for confidence in 0..top {
    if not bits[at..].first_items(5).has(1) { break }
    scale = take_number(bits, edit at, 5) - 1
    width = take_number(bits, edit at, 5)
    group_count = cell_count.ceil_div(1 << scale)
    var next = 0
    while next <= group_count {
      zeros = bits[at..].find(1) else fail Damaged.unfinished
      at += zeros + 1
      gap = (zeros << width) + take_number(bits, edit at, width)
      if next + gap > group_count { fail Damaged.past_the_end }
      for edit cell in cells[
        min(next << scale, cell_count)..min((next + gap) << scale, cell_count)
      ] {
        if cell / 2 == confidence { cell += 2 }
      }

      next += gap + 1
    }

    if scale > 0 { break }
  }

  if bits[at..].has(1) { fail Damaged.bad_padding }
  cells
}

fn take_number(bits: [Int], edit at: Size, width: Int) -> Int {
  if at + width > bits.size { fail Damaged.unfinished }
  var number = 0
  for k in 0..width { number += bits[at + k] << k }
  at += width
  number
}

fn expect_plain_unpacking(page: [u8], top: Confidence, cell_count: Size) {
  expected = plain_unpacked(page, top, cell_count) catch damage {
    _ = unpacked(page, top, cell_count) catch found {
      expect found == damage
      return
    }

    panic("the damage wasn't noticed")
  }

  expect unpacked(page, top, cell_count) == expected
}

test "unpacking matches a plain version, even after damage" (scene: Scene, room: u8, flip: u16?) {
  var page = packed(scene.table(), scene.readings(), scene.page_bytes + room)
  if flip is some(bit) and page.size > 0 { page[bit / 8 % page.size] ^= u8(1) << (bit % 8) }
  expect_plain_unpacking(page, scene.table().top_confidence(), 8 * scene.page_bytes)
}

test "unpacking matches a plain version on any bytes" (page: List<u8>, guess_bytes: u8) {
  expect_plain_unpacking(page, each(1, 3), 8 * min(Int(guess_bytes), page.size))
}

test "a damaged page is refused" {
  expect unpacked(hand_exact + [1], 1, 16) fails :bad_padding
  expect unpacked(hand_guesses + sent("11000 00000  1  0001  1"), 3, 16) fails :bad_padding
  expect unpacked(hand_exact[..each(3, 4)], 1, 16) fails :unfinished
  expect unpacked(hand_guesses + sent("10000 01000  1 01  0001 01"), 1, 16) fails :past_the_end

  widest = sent("10000 11111" + "0".repeat(40) + "1".repeat(32))
  expect unpacked(hand_guesses + widest, 1, 16) fails :past_the_end
}

// Returns a number below 2^bits, with each count of digits as likely as any other.
fn any_magnitude(edit rng: random.Rng, bits: Int) -> Size { rng.below(1 << rng.below(bits + 1)) }

// Returns a page of confident cells, with a few doubtful ones and up to three bursts of any length.
fn bursty_page(edit rng: random.Rng, table: Table, cell_count: Size) -> List<u8> {
  (first, end) = table.doubtful_range(table.top_confidence() - 1)
  var readings = List.filled_by(cell_count, _ => u8(255 * rng.below(2)))
  for _ in 0..any_magnitude(edit rng, 10) {
    readings[rng.below(cell_count)] = u8(first + rng.below(end - first))
  }

  for _ in 0..rng.below(4) {
    start = rng.below(cell_count)
    for edit reading in readings[start..min(start + any_magnitude(edit rng, 14), cell_count)] {
      reading = u8(first + rng.below(end - first))
    }
  }

  readings
}

// Checks a page against both plain versions, and then against the rules themselves.
fn expect_safe_transfer(table: Table, readings: [u8], allowance: Size) {
  var page = List.filled(allowance, u8(0xff)), packer = Packer()
  is_whole = packer.pack(table, readings, edit page)
  expect page == bytes_of(plain_bits(table, readings, allowance), allowance)

  cells = unpacked(page, table.top_confidence(), readings.size)
  expect cells == plain_unpacked(page, table.top_confidence(), readings.size)
  exact = exact_cells(table, readings)
  expect every at in 0..cells.size { cells[at] % 2 == exact[at] % 2 and cells[at] <= exact[at] }
  expect is_whole == (cells == exact)
}

test "a page that doesn't use every confidence can be whole without all of its layers" {
  readings = List.filled(64, u8(each(100, 110, 120, 130)))
  readings_with_doubt = [u8(100)] + readings[1..]
  expect_safe_transfer(two_bits, each(readings, readings_with_doubt), each(8..=24))
}

test "a page of the ordinary size, with bursts of doubtful cells" (seed: u32, has_two_bits: Bool) {
  set_time_limit(120s)
  var rng = random.stream(seed, 1)
  table = random_table(seed, has_two_bits)

  // Half of the pages end partway through a word and a group.
  page_bytes = 4096 + rng.below(2) * rng.below(64)
  readings = bursty_page(edit rng, table, 8 * page_bytes)
  expect_safe_transfer(table, readings, page_bytes + any_magnitude(edit rng, 13))
}

test "a burst on an ordinary page is blurred at every scale, as the room shrinks" {
  set_time_limit(120s)
  readings = List.filled_by(32_768, at => u8(if 9000 <= at < 25_384 { 105 } else { 0 }))
  confidences = readings.map(reading => one_bit.confidence(reading))
  scale = each(0..=13)
  allowance = 4096 + plain_layer(confidences, 0, scale).size.ceil_div(8)
  expect packed(one_bit, readings, allowance)[4096] % 32 == scale + 1
  expect_safe_transfer(one_bit, readings, allowance)
}

// Returns the gaps of a layer that lists these cells, which are in order.
fn plain_gaps(cells: [Size], cell_count: Size, scale: Int) -> List<Size> {
  var groups = cells.map(cell => cell / (1 << scale))
  groups.dedup()
  groups.push(cell_count.ceil_div(1 << scale))
  List.filled_by(groups.size, i => if i == 0 { groups[0] } else { groups[i] - groups[i - 1] - 1 })
}

// Fits, writes and reads one layer. That takes no readings, so the page can be of any size.
fn expect_plain_layer(cells: [Size], cell_count: Size, room_bits: Int) -> Layer? {
  var positions = cells.map(cell => u32(cell)) + [u32(cell_count)]
  fitted = fit_layer(edit positions, room_bits)
  by_scale = List.filled_by(31, scale => plain_codes(plain_gaps(cells, cell_count, scale), scale))
  expect fitted?.scale == by_scale.find_where(bits => bits.size <= room_bits)

  layer = try fitted
  bits = by_scale[layer.scale]
  var bytes = List.filled(bits.size / 8 + 8, u8(0))
  expect write_layer(layer, positions, Writer {}, edit bytes).bit_count() == bits.size
  expect bytes == bytes_of(bits, bytes.size)

  group_count = cell_count.ceil_div(1 << layer.scale)
  sent_bytes = bytes[..bits.size.ceil_div(8)]
  var bit: Size = 10, next: Size = 0
  for group in Set.of(cells.map(cell => Size(cell >> layer.scale))).keys() + [group_count] {
    expect read_group(sent_bytes, edit bit, layer.width, next, group_count) == group
    next = group + 1
  }

  expect bit == bits.size
  layer
}

test "a layer of every width, and of every scale" {
  power = each(0..=30)
  expect expect_plain_layer([], 1 << power, 1000)?.width == power

  // Each step in scale saves one bit of the only gap's code. The last needs 12 and none is shorter.
  expect expect_plain_layer([], max_cells, 42 - power)?.scale == power
}

test "a layer of any page matches a plain version" (seed: u32) {
  var rng = random.new(seed), listed = Set<Size>()
  cell_count = 1 + any_magnitude(edit rng, 30)

  // A burst makes the width small, so that the other gaps begin with many zeros.
  for _ in 0..rng.below(5) {
    start = rng.below(cell_count)
    for cell in start..min(start + 1 + any_magnitude(edit rng, 8), cell_count) { listed.add(cell) }
  }

  _ = expect_plain_layer(listed.keys().sorted(), cell_count, 10 + any_magnitude(edit rng, 14))
}
