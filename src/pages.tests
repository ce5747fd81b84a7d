import random

const one_bit = Table(1, [100, 110, 120], [9, 1, 1, 9])
const two_bits = Table(0, [70, 80, 90, 100, 110, 120, 130], [9, 5, 3, 1, 1, 3, 5, 9])

fn packed(table: Table, readings: [u8], allowance: Size) -> List<u8> {
  var page = List.filled(allowance, u8(0xff)), packer = Packer()
  _ = packer.pack(table, readings, edit page)
  page
}

test "the format, worked by hand" {
  // Cell 2 is doubtful, so the gaps are 2 and 5 and the width is 1. In the order that they're sent,
  // the width is 10000, and the gaps are 01 0 and 001 1.
  readings: List<u8> = [0, 200, 105, 0, 0, 200, 200, 200]
  expect packed(one_bit, readings, 4) == [0b0001_1101, 0b010_00001, 0b1_100, 0]
  expect packed(one_bit, readings, 2) == [0b0001_1101, 0b010_00001]
  expect packed(one_bit, readings, 1) == [0b0001_1101]
}

// Follows the format one bit at a time, with nothing cut off.
fn plain_bits(table: Table, readings: [u8]) -> List<Int> {
  var bits: List<Int> = readings.map(reading => table.guess(reading))
  for confidence in 0..table.top_confidence() {
    gaps =
      readings.split_where(reading => table.confidence(reading) == confidence).map(run => run.size)
    var width = 0
    while (2 << width) * gaps.size <= gaps.sum() { width += 1 }
    for k in 0..5 { bits.push((width >> k) & 1) }
    for gap in gaps {
      bits.grow_by(gap >> width, 0)
      bits.push(1)
      for k in 0..width { bits.push((gap >> k) & 1) }
    }
  }

  bits
}

fn bytes_of(bits: [Int], size: Size) -> List<u8> {
  var bytes = List.filled(size, u8(0))
  for at, bit in bits.first_items(8 * size) { bytes[at / 8] |= u8(bit) << (at % 8) }
  bytes
}

// Generated lists are short and uniform, so a test draws one of these and makes a page from it.
data Scene {
  seed: u32,
  has_two_bits: Bool,
  page_bytes: Int where 0 <= it <= 100,
  rarity: Int where 0 <= it <= 9,  // Outside the burst, one cell in 2^rarity may be doubtful.
  burst: (u8, u8),                 // Doubtful cells in a row make the other gaps long codes.
}

fn Scene.table(self) -> Table {
  var rng = random.new(@seed)
  count = if @has_two_bits { 7 } else { 3 }
  boundaries = rng.sample(List.filled_by(255, i => tables.Boundary(i + 1)), count).sorted()
  Table(rng.below(2), boundaries, List.filled(count + 1, 0))
}

fn Scene.readings(self) -> List<u8> {
  var rng = random.stream(@seed, 1)
  doubtful = u8(@table().guess_boundary())
  List.filled_by(8 * @page_bytes, at => {
    if 0 <= at - @burst.0 < @burst.1 { return doubtful }
    if rng.below(1 << @rarity) == 0 { u8(rng.below(256)) } else { u8(255 * rng.below(2)) }
  })
}

test "packing matches a plain version, with a packer that has been used" (
  before: Scene,
  scene: Scene,
  room: u8,
) {
  var packer = Packer(), earlier = List.filled(full_size(8 * before.page_bytes), u8(0))
  expect packer.pack(before.table(), before.readings(), edit earlier)

  var page = List.filled(scene.page_bytes + room, u8(0xff))
  is_whole = packer.pack(scene.table(), scene.readings(), edit page)
  bits = plain_bits(scene.table(), scene.readings())
  expect page == bytes_of(bits, page.size)
  expect is_whole == (bits.size <= 8 * page.size)
}

test "a page whose cells all have one reading fits in the full size" {
  readings = List.filled(each(8, 64, 200), u8(each(0, 75, 85, 95, 100)))
  var page = List.filled(full_size(readings.size), u8(0)), packer = Packer()
  expect packer.pack(two_bits, readings, edit page)
  expect page == bytes_of(plain_bits(two_bits, readings), page.size)
}

fn unpacked(page: [u8], top: Confidence, cell_count: Size) -> List<u8> {
  var cells = List.filled(cell_count, u8(0xff))
  unpack(page, top, edit cells)
  cells
}

test "cells that a cut layer never reached stay doubtful" {
  // The hand-worked page above. Its first gap is whole in two bytes, but its last isn't.
  page: List<u8> = [0b0001_1101, 0b010_00001, 0b1_100, 0]
  expect unpacked(page, 1, 8) == [3, 2, 1, 3, 3, 2, 2, 2]
  expect unpacked(page[..2], 1, 8) == [3, 2, 1, 1, 1, 0, 0, 0]
  expect unpacked(page[..1], 1, 8) == [1, 0, 1, 1, 1, 0, 0, 0]
}

test "at every allowance the guesses are exact, and less room never adds confidence" (
  scene: Scene,
) {
  (table, readings) = (scene.table(), scene.readings())
  var roomier = readings.map(reading => cell_byte(table.guess(reading), table.confidence(reading)))
  whole_size = plain_bits(table, readings).size.ceil_div(8)
  expect whole_size <= full_size(readings.size)

  for allowance in reverse scene.page_bytes..whole_size + 2 {
    cells = unpacked(packed(table, readings, allowance), table.top_confidence(), readings.size)
    if allowance >= whole_size { expect cells == roomier }
    expect every at in 0..cells.size {
      cells[at] % 2 == roomier[at] % 2 and cells[at] <= roomier[at]
    }

    roomier = cells
  }
}

// Follows the format's words: every cell starts at 0, and rises when a layer passes over it.
fn plain_unpacked(page: [u8], top: Confidence, cell_count: Size) -> List<u8> {
  bits = List.filled_by(8 * page.size, at => Int(page[at / 8] >> (at % 8)) & 1)
  var cells = bits[..cell_count].map(bit => u8(bit)), at = cell_count
  for confidence in 0..top {
    width = number_at(bits, edit at, 5) else return cells
    var next = 0
    while next <= cell_count {
      zeros = bits[at..].find(1) else return cells
      at += zeros + 1
      gap = (zeros << width) + (number_at(bits, edit at, width) else return cells)
      if next + gap > cell_count { fail Damaged.past_the_end }
      for edit cell in cells[next..next + gap] {
        if cell / 2 == confidence { cell += 2 }
      }

      next += gap + 1
    }
  }

  if bits[at..].has(1) { fail Damaged.bad_padding }
  cells
}

fn number_at(bits: [Int], edit at: Size, width: Int) -> Int? {
  if at + width > bits.size { return none }
  var number = 0
  for k in 0..width { number += bits[at + k] << k }
  at += width
  number
}

fn expect_plain_unpacking(page: [u8], top: Confidence, cell_count: Size) {
  expected = plain_unpacked(page, top, cell_count) catch damage {
    _ = unpacked(page, top, cell_count) catch found {
      expect found == damage
      return
    }

    panic("the damage wasn't noticed")
  }

  expect unpacked(page, top, cell_count) == expected
}

test "unpacking matches a plain version, even after damage" (scene: Scene, room: u8, flip: u16?) {
  var page = packed(scene.table(), scene.readings(), scene.page_bytes + room)
  if flip is some(bit) and page.size > 0 { page[bit / 8 % page.size] ^= u8(1) << (bit % 8) }
  expect_plain_unpacking(page, scene.table().top_confidence(), 8 * scene.page_bytes)
}

test "unpacking matches a plain version on any bytes" (page: List<u8>, guess_bytes: u8) {
  expect_plain_unpacking(page, each(1, 3), 8 * min(Int(guess_bytes), page.size))
}

test "a damaged page is refused" {
  expect unpacked([0, 0b010_00001, 0b1_100, 1], 1, 8) fails :bad_padding
  expect unpacked([0, 0b010_00001, 0b1_1_100], 1, 8) fails :bad_padding
  expect unpacked([0, 0b010_00001, 0b1000], 1, 8) fails :past_the_end
  expect unpacked(
    [0, 0b000_11111, 0, 0, 0, 0, 0xff, 0xff, 0xff, 0xff, 0xff],
    1,
    8,
  ) fails :past_the_end
}
