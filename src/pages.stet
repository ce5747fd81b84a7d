// Packs a page of readings into a fixed number of bytes, and unpacks it.
//
// Bits fill each byte lowest first. A packed page has:
//
//   the guesses   one bit for each cell
//   the layers    one for each confidence below the top, from 0 up, and not aligned to bytes
//   the padding   zeros, up to the allowance
//
// A layer divides the page into groups of 2^scale cells, and lists each group that has a cell of
// the layer's confidence. It has scale + 1 in 5 bits, a width in 5 bits, and then the gap before
// each listed group, which is the number of groups passed over. One more gap reaches the page's
// end. A gap g is a Rice code: g >> width zeros, a one, and the low `width` bits of g.
//
// Scale 0 is exact. If that doesn't fit, the layer is blurred to the finest scale that does, or
// left out if none does, and no layers follow it. That's safe because every cell starts at
// confidence 0, and only rises when a layer passes over its whole group. So a doubtful cell may
// cast doubt on its neighbors, but is never taken for a confident one.

import masks
import cursor/low_bits { bit_at, number_at }
import ./page_format {
  Listing, all_layer_bits, are_groups, are_layers, confidence_after, count_groups, gap_before,
  gap_codes, holds_bits, is_padding, layer_bits, next_group, number_bits, read_code, read_groups,
  read_layers, rice_code, zero_bits, zeros_at,
}
import ./tables { Bit, Confidence, Table }

part pages/blurring, pages/writing, pages/unpacking
part proofs/finding, proofs/blurring, proofs/writing, proofs/unpacking

// The most cells in a page. With no more, a scale and a width each fit in their field.
pub const max_cells = 1 << 30

const field_bits = 5
type Field = Int where 0 <= it < 1 << field_bits
type Scale = Int where 0 <= it < (1 << field_bits) - 1

// The most zeros of a code that are handled at once, so that they and the rest of it fit in a word.
const max_zeros = 24

// Returns an allowance that any page of this many cells fits with all of its detail. No layer is
// longer than it would be at width 0, which takes a bit for each cell and one for the end.
pub fn full_size(cell_count: Size) -> Size {
  (cell_count + 3 * (2 * field_bits + cell_count + 1)).ceil_div(8)
}

// An unpacked cell is a byte, with the guess in its lowest bit and the confidence above that.
pub fn cell_byte(guess: Bit, confidence: Confidence) -> u8 { u8(2 * confidence + guess) }

// How many different bytes a cell can arrive as.
pub const cell_byte_count = 2 * tables.confidence_count

// The guess that a packed page holds for a cell.
spec fn has_one_for(packed: [u8], cell: Int) -> Bool { has_bit(packed[cell / 8], cell % 8) }

// The layers of a packed page, or none if it's damaged.
spec fn layers_in(packed: [u8], top: Int, cell_count: Int) -> [Listing]? {
  require 0 <= cell_count <= 8 * packed.size

  read_layers(packed[cell_count / 8..], 0, top, cell_count, [])
}

// Whether these layers leave no cell with more confidence than the table gives it.
spec fn never_overstates(layers: [Listing], table: Table, readings: [u8]) -> Bool {
  every cell in 0..readings.size {
    confidence_after(layers, cell) <= table.confidence(readings[cell])
  }
}

// Whether these layers give every cell just the confidence that the table does.
spec fn keeps_all_detail(layers: [Listing], table: Table, readings: [u8]) -> Bool {
  every cell in 0..readings.size {
    confidence_after(layers, cell) == table.confidence(readings[cell])
  }
}

// Whether none of these layers is blurred, and each cell rises as far as it should by them.
spec fn is_exact(layers: [Listing], table: Table, readings: [u8]) -> Bool {
  (every layer in layers { layer.scale == 0 }) and every cell in 0..readings.size {
    confidence_after(layers, cell) == min(table.confidence(readings[cell]), layers.size)
  }
}

// Scratch space that's reused from page to page.
pub type Packer { positions: List<u32>, layers: List<u8> }

pub fn Packer.new() -> Packer { Packer { positions: [], layers: [] } }

// Fills `packed`, whose size is the allowance. Returns false if some detail was dropped.
pub fn Packer.pack(edit self, table: Table, readings: [u8], edit packed: [u8]) -> Bool {
  require readings.size % 8 == 0, readings.size <= max_cells, readings.size / 8 <= packed.size
  claim never panics
  claim terminates
  claim every cell in 0..readings.size {
    has_one_for(packed, cell) == (table.guess(readings[cell]) == 1)
  }

  claim layers_in(packed, table.top_confidence(), readings.size) is some(layers)
    and never_overstates(layers, table, readings)
    and result == keeps_all_detail(layers, table, readings)

  claim if packed.size >= full_size(readings.size) { result }

  guess_bytes = readings.size / 8
  pack_guesses(table, readings, edit packed[..guess_bytes])
  @pack_layers(table, readings, edit packed[guess_bytes..])
}

simd fn pack_guesses(table: Table, readings: [u8], edit guesses: [u8]) {
  require readings.size == 8 * guesses.size
  claim every cell in 0..readings.size {
    has_one_for(guesses, cell) == (table.guess(readings[cell]) == 1)
  }

  boundary = u8(table.guess_boundary())
  flip = if table.low_bit == 1 { u64.max_value() } else { 0 }
  for word in 0..guesses.size / 8 {
    // Each word leaves the earlier guesses alone.
    invariant every cell in 0..64 * word {
      has_one_for(guesses, cell) == (table.guess(readings[cell]) == 1)
    }

    block = readings[64 * word..64 * word + 64]
    bits = masks.bitmask_x64(k => block[k] >= boundary) ^ flip
    prove every k in 0..64 {
      has_bit(bits, k) == (table.guess(readings[64 * word + k]) == 1)
    }

    store_guesses(edit guesses, word, bits)
  }

  for at in guesses.size / 8 * 8..guesses.size {
    guesses[at] = guess_byte(table, readings[8 * at..8 * at + 8])
  }
}

inline fn store_guesses(edit guesses: [u8], word: Size, bits: u64) {
  require 8 * word + 8 <= guesses.size
  claim guesses[..8 * word] == (old guesses)[..8 * word]
  claim every cell in 64 * word..64 * word + 64 {
    has_one_for(guesses, cell) == has_bit(bits, cell - 64 * word)
  }

  guesses.store_le64(8 * word, bits)
}

fn guess_byte(table: Table, readings: [u8]) -> u8 {
  require readings.size == 8
  claim every k in 0..8 { has_bit(result, k) == (table.guess(readings[k]) == 1) }

  var byte = u8(0)
  for k in 0..8 { byte |= u8(table.guess(readings[k])) << k }
  byte
}

fn Packer.pack_layers(edit self, table: Table, readings: [u8], edit room: [u8]) -> Bool {
  proved require readings.size <= max_cells
  claim read_layers(room, 0, table.top_confidence(), readings.size, []) is some(layers)
    and never_overstates(layers, table, readings)
    and result == keeps_all_detail(layers, table, readings)

  claim if 8 * room.size >= 3 * longest_layer(readings.size) { result }

  // Both have slack, since they're written several items at a time.
  @positions.grow_to(readings.size + 8, 0)
  @layers.grow_to(full_size(readings.size) + 8, 0)

  var writer = Writer {}, is_whole = true
  spec var sent: [Listing] = []
  for confidence in 0..table.top_confidence() {
    invariant is_whole and sent.size == confidence and is_exact(sent, table, readings)
    invariant are_layers(sent, table.top_confidence(), readings.size)
    invariant writer.is_stored_in(@layers) and writer.written(@layers) == all_layer_bits(sent)
    invariant writer.bit_count() <= min(8 * room.size, confidence * longest_layer(readings.size))

    count = find_cells(table, confidence, readings, edit @positions)
    @positions[count] = u32(readings.size)
    spec cells = cells_with(table, confidence, readings, readings.size) + [readings.size]
    proof found_cells_are_groups(table, confidence, readings, readings.size)
    prove @positions[..count + 1] == cells
    prove (confidence + 1) * longest_layer(readings.size) <= 3 * longest_layer(readings.size) by {
      cases confidence
    }

    fitted = fit_layer(edit @positions[..count + 1], 8 * room.size - writer.bit_count())
    layer = fitted else {
      is_whole = none_above(table, confidence, readings)
      break
    }

    spec listing = layer.listing(@positions)
    prove listing == layer.listing(@positions[..count + 1])
    writer = write_layer(layer, @positions, writer, edit @layers)
    proof adds_safe_layer(sent, listing, table, readings)
    spec sent = sent + [listing]
    if layer.scale > 0 {
      groups = @positions[..layer.gap_count]
      is_whole = blurs_nothing(table, confidence, readings, groups, layer.scale)
        and none_above(table, confidence + 1, readings)
      break
    }
  }

  used = writer.bit_count().ceil_div(8)
  room[..used].copy_from(@layers[..used])
  room[used..].fill(0)
  proof copies_and_pads(writer, @layers, room)
  proof page_format.layers_read_back(room, table.top_confidence(), readings.size, sent)
  is_whole
}

// Whether the table gives none of these readings more than this confidence.
fn none_above(table: Table, confidence: Confidence, readings: [u8]) -> Bool {
  confidence >= table.top_confidence()
    or readings.all(reading => table.confidence(reading) <= confidence)
}

// Whether every cell in these groups can be held at this confidence without losing any of its own.
fn blurs_nothing(
  table: Table,
  confidence: Confidence,
  readings: [u8],
  groups: [u32],
  scale: Scale,
) -> Bool {
  claim result == every cell in 0..readings.size {
    if groups.any(group => group == cell >> scale) {
      table.confidence(readings[cell]) <= confidence
    }
  }

  for group in groups {
    start = min(Int(group) << scale, readings.size)
    if not none_above(table, confidence, readings[start..].first_items(1 << scale)) { return false }
  }

  true
}

// Those of the first `count` cells that the table gives this confidence, in order.
spec fn cells_with(table: Table, confidence: Int, readings: [u8], count: Int) -> [Int] {
  require 0 <= count <= readings.size
  claim result.size <= count

  if count == 0 { return [] }
  earlier = cells_with(table, confidence, readings, count - 1)
  if table.confidence(readings[count - 1]) == confidence { earlier + [count - 1] } else { earlier }
}

// Stores the positions of the cells that have this confidence, and returns how many there are.
simd fn find_cells(
  table: Table,
  confidence: Confidence,
  readings: [u8],
  edit positions: [u32],
) -> Size {
  require confidence < table.top_confidence(), positions.size >= readings.size + 8
  proved require readings.size <= max_cells
  claim result <= readings.size
    and positions[..result] == cells_with(table, confidence, readings, readings.size)

  // The cells are in two bands, one on each side of the guess's boundary.
  middle = table.top_confidence()
  (low, high) =
    (u8(table.boundaries[middle - 1 - confidence]), u8(table.boundaries[middle + confidence]))
  low_size = u8(table.boundaries[middle - confidence]) - low
  high_size = u8(table.boundaries[middle + confidence + 1]) - high

  var count: Size = 0
  for word in 0..readings.size / 64 {
    invariant count <= 64 * word
      and positions[..count] == cells_with(table, confidence, readings, 64 * word)

    block = readings[64 * word..64 * word + 64]
    found = masks.bitmask_x64(k => (block[k] -% low < low_size) | (block[k] -% high < high_size))
    prove every k in 0..64 {
      has_bit(found, k) == (table.confidence(readings[64 * word + k]) == confidence)
    } by {
      is_in_two_bands(table, confidence, block[k])
    }

    proof mask_lists_cells(table, confidence, readings, 64 * word, found, 0)
    count = store_positions(found, 64 * word, edit positions, count)
  }

  for at in readings.size / 64 * 64..readings.size {
    invariant count <= at and positions[..count] == cells_with(table, confidence, readings, at)

    positions[count] = u32(at)
    count += Int(table.confidence(readings[at]) == confidence)
  }

  count
}

// Adds a position for each set bit after the first `start` positions, and returns the new count.
// Storing four at a time, needed or not, saves a mispredicted branch in most blocks.
inline fn store_positions(mask: u64, first: Size, edit positions: [u32], start: Size) -> Size {
  proved require first + 64 <= max_cells, start + 68 <= positions.size
  spec all = (old positions)[..start] + set_bits(mask, first)
  claim result <= start + 64 and positions[..result] == all

  var found = mask, count = start
  loop {
    invariant start <= count <= all.size and is_stored(positions, count, found, first, all)
    decreases all.size - count

    found = store_four(found, first, edit positions[count..count + 4])
    prove is_stored(positions, count + 4, found, first, all)
    if found == 0 { return start + mask.count_ones() }
    count += 4
  }
}

// Stores the positions of the lowest four set bits, and returns the other bits.
inline fn store_four(mask: u64, first: Size, edit four: [u32]) -> u64 {
  require four.size == 4
  proved require first + 64 <= max_cells
  spec all = set_bits(mask, first)
  claim is_stored(four, 4, result, first, all)

  var found = mask
  for k in 0..4 {
    invariant is_stored(four, k, found, first, all)

    four[k] = u32.wrap(first + masks.first_set_bit(found))
    found = masks.clear_first_set_bit(found)
  }

  found
}
