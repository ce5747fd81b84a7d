import random

const one_bit = Table(1, [100, 110, 120], [9, 1, 1, 9])
const two_bits = Table(0, [70, 80, 90, 100, 110, 120, 130], [9, 5, 3, 1, 1, 3, 5, 9])

fn packed(table: Table, readings: [u8], allowance: Size) -> List<u8> {
  var page = List.filled(allowance, u8(0xff)), packer = Packer()
  _ = packer.pack(table, readings, edit page)
  page
}

// Sixteen cells, of which only cell 2 is doubtful.
const hand_readings: List<u8> = [0, 200, 105, 0, 0, 200, 200, 200, 0, 0, 0, 0, 0, 0, 0, 0]

// Turns bits that are written in the order that they're sent into bytes.
fn sent(bits: Str) -> List<u8> {
  digits = bits.replace(" ", "").bytes.map(digit => Int(digit - '0'))
  bytes_of(digits, digits.size.ceil_div(8))
}

const hand_guesses = sent("10111000 11111111")

// At scale 0 the gaps are 2 and 13, the width is 2, and the layer takes 19 bits. At scale 1 they're
// 1 and 6, with 17 bits, and at scale 2 they're 0 and 3, with a width of 0 and 15 bits.
const hand_exact = hand_guesses + sent("10000 01000  1 01  0001 10")
const hand_blurred = hand_guesses + sent("11000 00000  1  0001")

test "the format, worked by hand" {
  expect packed(one_bit, hand_readings, 6) == hand_exact + [0]
  expect packed(one_bit, hand_readings, 5) == hand_exact
  expect packed(one_bit, hand_readings, 4) == hand_blurred
  expect packed(one_bit, hand_readings, 3) == hand_guesses + [0]
  expect packed(one_bit, hand_readings, 2) == hand_guesses
}

// Follows the format one bit at a time.
fn plain_layer(confidences: [Confidence], confidence: Confidence, scale: Int) -> List<Int> {
  is_listed = confidences.chunks(1 << scale).map(group => group.has(confidence))
  gaps = is_listed.split_where(it_is => it_is).map(run => run.size)
  var width = 0, bits = List<Int>()
  while (2 << width) * gaps.size <= gaps.sum() { width += 1 }
  for k in 0..5 { bits.push(((scale + 1) >> k) & 1) }
  for k in 0..5 { bits.push((width >> k) & 1) }
  for gap in gaps {
    bits.grow_by(gap >> width, 0)
    bits.push(1)
    for k in 0..width { bits.push((gap >> k) & 1) }
  }

  bits
}

// Returns a page's bits without the padding, and whether it has all of its detail.
fn plain_bits(table: Table, readings: [u8], allowance: Size) -> (List<Int>, Bool) {
  confidences = readings.map(reading => table.confidence(reading))
  var bits: List<Int> = readings.map(reading => table.guess(reading))
  for confidence in 0..table.top_confidence() {
    var scale = 0
    while bits.size + plain_layer(confidences, confidence, scale).size > 8 * allowance {
      if 1 << scale >= readings.size { return (bits, false) }
      scale += 1
    }

    bits.extend(plain_layer(confidences, confidence, scale))
    if scale > 0 { return (bits, false) }
  }

  (bits, true)
}

fn bytes_of(bits: [Int], size: Size) -> List<u8> {
  var bytes = List.filled(size, u8(0))
  for at, bit in bits { bytes[at / 8] |= u8(bit) << (at % 8) }
  bytes
}

// Generated lists are short and uniform, so a test draws one of these and makes a page from it.
data Scene {
  seed: u32,
  has_two_bits: Bool,
  page_bytes: Int where 0 <= it <= 100,
  rarity: Int where 0 <= it <= 9,  // Outside the burst, one cell in 2^rarity may be doubtful.
  burst: (u8, u8),                 // Doubtful cells in a row make the other gaps long codes.
}

fn Scene.table(self) -> Table {
  var rng = random.new(@seed)
  count = if @has_two_bits { 7 } else { 3 }
  boundaries = rng.sample(List.filled_by(255, i => tables.Boundary(i + 1)), count).sorted()
  Table(rng.below(2), boundaries, List.filled(count + 1, 0))
}

fn Scene.readings(self) -> List<u8> {
  var rng = random.stream(@seed, 1)
  doubtful = u8(@table().guess_boundary())
  List.filled_by(8 * @page_bytes, at => {
    if 0 <= at - @burst.0 < @burst.1 { return doubtful }
    if rng.below(1 << @rarity) == 0 { u8(rng.below(256)) } else { u8(255 * rng.below(2)) }
  })
}

test "packing matches a plain version, with a packer that has been used" (
  before: Scene,
  scene: Scene,
  room: u8,
) {
  var packer = Packer(), earlier = List.filled(full_size(8 * before.page_bytes), u8(0))
  expect packer.pack(before.table(), before.readings(), edit earlier)

  var page = List.filled(scene.page_bytes + room, u8(0xff))
  is_whole = packer.pack(scene.table(), scene.readings(), edit page)
  (bits, has_all_detail) = plain_bits(scene.table(), scene.readings(), page.size)
  expect page == bytes_of(bits, page.size) and is_whole == has_all_detail
}

test "a page whose cells all have one reading fits in the full size" {
  readings = List.filled(each(8, 64, 200), u8(each(0, 75, 85, 95, 100)))
  var page = List.filled(full_size(readings.size), u8(0)), packer = Packer()
  expect packer.pack(two_bits, readings, edit page)
  expect page == bytes_of(plain_bits(two_bits, readings, page.size).0, page.size)
}

fn unpacked(page: [u8], top: Confidence, cell_count: Size) -> List<u8> {
  var cells = List.filled(cell_count, u8(0xff))
  unpack(page, top, edit cells)
  cells
}

test "with less room, a doubtful cell casts doubt on more of its neighbors" {
  expect unpacked(hand_exact, 1, 16) == [3, 2, 1, 3, 3, 2, 2, 2, 3, 3, 3, 3, 3, 3, 3, 3]
  expect unpacked(hand_blurred, 1, 16) == [1, 0, 1, 1, 3, 2, 2, 2, 3, 3, 3, 3, 3, 3, 3, 3]
  expect unpacked(hand_guesses, 1, 16) == [1, 0, 1, 1, 1, 0, 0, 0, 1, 1, 1, 1, 1, 1, 1, 1]
}

test "at every allowance the guesses are exact, and less room never adds confidence" (
  scene: Scene,
) {
  (table, readings) = (scene.table(), scene.readings())
  var roomier = readings.map(reading => cell_byte(table.guess(reading), table.confidence(reading)))
  whole_size = plain_bits(table, readings, 1 << 20).0.size.ceil_div(8)
  expect whole_size <= full_size(readings.size)

  for allowance in reverse scene.page_bytes..whole_size + 2 {
    cells = unpacked(packed(table, readings, allowance), table.top_confidence(), readings.size)
    if allowance >= whole_size { expect cells == roomier }
    expect every at in 0..cells.size {
      cells[at] % 2 == roomier[at] % 2 and cells[at] <= roomier[at]
    }

    roomier = cells
  }
}

// Follows the format's words: every cell starts at 0, and rises when a layer passes over it.
fn plain_unpacked(page: [u8], top: Confidence, cell_count: Size) -> List<u8> {
  bits = List.filled_by(8 * page.size, at => Int(page[at / 8] >> (at % 8)) & 1)
  var cells = bits[..cell_count].map(bit => u8(bit)), at = cell_count
  for confidence in 0..top {
    if not bits[at..].first_items(5).has(1) { break }
    scale = number_at(bits, edit at, 5) - 1
    width = number_at(bits, edit at, 5)
    group_count = cell_count.ceil_div(1 << scale)
    var next = 0
    while next <= group_count {
      zeros = bits[at..].find(1) else fail Damaged.unfinished
      at += zeros + 1
      gap = (zeros << width) + number_at(bits, edit at, width)
      if next + gap > group_count { fail Damaged.past_the_end }
      for edit cell in cells[
        min(next << scale, cell_count)..min((next + gap) << scale, cell_count)
      ] {
        if cell / 2 == confidence { cell += 2 }
      }

      next += gap + 1
    }

    if scale > 0 { break }
  }

  if bits[at..].has(1) { fail Damaged.bad_padding }
  cells
}

fn number_at(bits: [Int], edit at: Size, width: Int) -> Int {
  if at + width > bits.size { fail Damaged.unfinished }
  var number = 0
  for k in 0..width { number += bits[at + k] << k }
  at += width
  number
}

fn expect_plain_unpacking(page: [u8], top: Confidence, cell_count: Size) {
  expected = plain_unpacked(page, top, cell_count) catch damage {
    _ = unpacked(page, top, cell_count) catch found {
      expect found == damage
      return
    }

    panic("the damage wasn't noticed")
  }

  expect unpacked(page, top, cell_count) == expected
}

test "unpacking matches a plain version, even after damage" (scene: Scene, room: u8, flip: u16?) {
  var page = packed(scene.table(), scene.readings(), scene.page_bytes + room)
  if flip is some(bit) and page.size > 0 { page[bit / 8 % page.size] ^= u8(1) << (bit % 8) }
  expect_plain_unpacking(page, scene.table().top_confidence(), 8 * scene.page_bytes)
}

test "unpacking matches a plain version on any bytes" (page: List<u8>, guess_bytes: u8) {
  expect_plain_unpacking(page, each(1, 3), 8 * min(Int(guess_bytes), page.size))
}

test "a damaged page is refused" {
  expect unpacked(hand_exact + [1], 1, 16) fails :bad_padding
  expect unpacked(hand_guesses + sent("11000 00000  1  0001  1"), 3, 16) fails :bad_padding
  expect unpacked(hand_exact[..each(3, 4)], 1, 16) fails :unfinished
  expect unpacked(hand_guesses + sent("10000 01000  1 01  0001 01"), 1, 16) fails :past_the_end

  widest = sent("10000 11111" + "0".repeat(40) + "1".repeat(32))
  expect unpacked(hand_guesses + widest, 1, 16) fails :past_the_end
}
