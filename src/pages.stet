// Packs a page of readings into a fixed number of bytes, and unpacks it.
//
// Bits fill each byte lowest first. A packed page has:
//
//   the guesses   one bit for each cell
//   the layers    one for each confidence below the top, from 0 up, and not aligned to bytes
//   the padding   zeros, up to the allowance
//
// A layer divides the page into groups of 2^scale cells, and lists each group that has a cell of
// the layer's confidence. It has scale + 1 in 5 bits, a width in 5 bits, and then the gap before
// each listed group, which is the number of groups passed over. One more gap reaches the page's
// end. A gap g is a Rice code: g >> width zeros, a one, and the low `width` bits of g.
//
// Scale 0 is exact. If that doesn't fit, the layer is blurred to the finest scale that does, or
// left out if none does, and no layers follow it. That's safe because every cell starts at
// confidence 0, and only rises when a layer passes over its whole group. So a doubtful cell may
// cast doubt on its neighbors, but is never taken for a confident one.

import masks
import ./tables { Bit, Confidence, Table }

// The most cells in a page. With no more, a scale and a width each fit in their field.
pub const max_cells = 1 << 30

const field_bits = 5
type Field = Int where 0 <= it < 1 << field_bits

// The most zeros of a code that are handled at once, so that they and the rest of it fit in a word.
const max_zeros = 24

// Returns an allowance that any page of this many cells fits with all of its detail. No layer is
// longer than it would be at width 0, which takes a bit for each cell and one for the end.
pub fn full_size(cell_count: Size) -> Size {
  (cell_count + 3 * (2 * field_bits + cell_count + 1)).ceil_div(8)
}

// The guess that a packed page holds for a cell.
spec fn has_one_for(packed: [u8], cell: Int) -> Bool { has_bit(packed[cell / 8], cell % 8) }

// Scratch space that's reused from page to page.
pub type Packer { positions: List<u32>, layers: List<u8> }

pub fn Packer.new() -> Packer { Packer { positions: [], layers: [] } }

// Fills `packed`, whose size is the allowance. Returns false if some detail was dropped.
pub fn Packer.pack(edit self, table: Table, readings: [u8], edit packed: [u8]) -> Bool {
  require readings.size % 8 == 0, readings.size <= max_cells, readings.size / 8 <= packed.size
  claim every cell in 0..readings.size {
    has_one_for(packed, cell) == (table.guess(readings[cell]) == 1)
  }

  guess_bytes = readings.size / 8
  pack_guesses(table, readings, edit packed[..guess_bytes])
  @pack_layers(table, readings, edit packed[guess_bytes..])
}

simd fn pack_guesses(table: Table, readings: [u8], edit guesses: [u8]) {
  require readings.size == 8 * guesses.size
  claim every cell in 0..readings.size {
    has_one_for(guesses, cell) == (table.guess(readings[cell]) == 1)
  }

  boundary = u8(table.guess_boundary())
  flip = if table.low_bit == 1 { u64.max_value() } else { 0 }
  for word in 0..guesses.size / 8 {
    invariant every cell in 0..64 * word {
      has_one_for(guesses, cell) == (table.guess(readings[cell]) == 1)
    }

    block = readings[64 * word..64 * word + 64]
    bits = masks.bitmask_x64(k => block[k] >= boundary) ^ flip
    prove every k in 0..64 {
      has_bit(bits, k) == (table.guess(readings[64 * word + k]) == 1)
    }

    store_guesses(edit guesses, word, bits)
  }

  for at in guesses.size / 8 * 8..guesses.size {
    guesses[at] = guess_byte(table, readings[8 * at..8 * at + 8])
  }
}

inline fn store_guesses(edit guesses: [u8], word: Size, bits: u64) {
  require 8 * word + 8 <= guesses.size
  claim guesses[..8 * word] == (old guesses)[..8 * word]
  claim every cell in 64 * word..64 * word + 64 {
    has_one_for(guesses, cell) == has_bit(bits, cell - 64 * word)
  }

  guesses.store_le64(8 * word, bits)
}

fn guess_byte(table: Table, readings: [u8]) -> u8 {
  require readings.size == 8
  claim every k in 0..8 { has_bit(result, k) == (table.guess(readings[k]) == 1) }

  var byte = u8(0)
  for k in 0..8 { byte |= u8(table.guess(readings[k])) << k }
  byte
}

fn Packer.pack_layers(edit self, table: Table, readings: [u8], edit room: [u8]) -> Bool {
  // Both have slack, since they're written several items at a time.
  @positions.grow_to(readings.size + 8, 0)
  @layers.grow_to(full_size(readings.size) + 8, 0)

  var writer = Writer {}, is_whole = true
  for confidence in 0..table.top_confidence() {
    count = find_cells(table, confidence, readings, edit @positions)
    @positions[count] = u32(readings.size)
    fitted = fit_layer(edit @positions[..count + 1], 8 * room.size - writer.bit_count())
    if fitted is some(layer) {
      writer = write_layer(layer, @positions, writer, edit @layers)
    }

    is_whole = fitted?.scale == 0
    if not is_whole { break }
  }

  used = writer.bit_count().ceil_div(8)
  room[..used].copy_from(@layers[..used])
  room[used..].fill(0)
  is_whole
}

// Stores the positions of the cells that have this confidence, and returns how many there are.
simd fn find_cells(
  table: Table,
  confidence: Confidence,
  readings: [u8],
  edit positions: [u32],
) -> Size {
  require confidence < table.top_confidence(), positions.size >= readings.size + 8

  // The cells are in two bands, one on each side of the guess's boundary.
  middle = table.top_confidence()
  (low, high) =
    (u8(table.boundaries[middle - 1 - confidence]), u8(table.boundaries[middle + confidence]))
  low_size = u8(table.boundaries[middle - confidence]) - low
  high_size = u8(table.boundaries[middle + confidence + 1]) - high

  var count: Size = 0
  for word in 0..readings.size / 64 {
    block = readings[64 * word..64 * word + 64]
    var found =
      masks.bitmask_x64(k => (block[k] -% low < low_size) | (block[k] -% high < high_size))

    // Storing four at a time, needed or not, saves a mispredicted branch in most blocks.
    end = count + found.count_ones()
    loop {
      edit four = positions[count..count + 4]
      for k in 0..4 {
        four[k] = u32.wrap(64 * word + masks.first_set_bit(found))
        found = masks.clear_first_set_bit(found)
      }

      if found == 0 { break }
      count += 4
    }

    count = end
  }

  for at in readings.size / 64 * 64..readings.size {
    positions[count] = u32(at)
    count += Int(table.confidence(readings[at]) == confidence)
  }

  count
}

data Layer { scale: Field, width: Field, gap_count: Size }

// Returns the finest layer that takes at most `room_bits`. `positions` has the cells to list and
// then the page's end, and its first `gap_count` items are changed to count that layer's groups.
fn fit_layer(edit positions: [u32], room_bits: Int) -> Layer? {
  require positions.size > 0

  var scale: Field = 0, gap_count = positions.size
  loop {
    // The logarithm of the mean gap is close to the best width for cells that fall at random.
    group_count = Int(positions[gap_count - 1])
    mean_gap = (group_count - (gap_count - 1)) / gap_count
    width = Field(max(u64(mean_gap).bit_width() - 1, 0))
    bits = 2 * field_bits + gap_count * (1 + width) + count_zeros(positions[..gap_count], width)
    if bits <= room_bits { return Layer { scale, width, gap_count } }
    if group_count <= 1 { return none }

    gap_count = merge_pairs(edit positions[..gap_count])
    scale += 1
  }
}

// Returns how many zeros the gaps' codes begin with in all. The gaps add up to less than a page, so
// nothing wraps.
simd fn count_zeros(positions: [u32], width: Field) -> u32 {
  require positions.size > 0

  var zeros = positions[0] >> width
  for i in 1..positions.size { zeros +%= (positions[i] -% positions[i - 1] -% 1) >> width }
  zeros
}

// Moves to groups that are twice as large, and returns how many positions are left.
fn merge_pairs(edit positions: [u32]) -> Size {
  require positions.size > 0

  var count: Size = 0, previous = u32.max_value()
  for i in 0..positions.size - 1 {
    group = positions[i] >> 1
    positions[count] = group
    count += Int(group != previous)
    previous = group
  }

  positions[count] = positions[positions.size - 1].ceil_div(2)
  count + 1
}

simd fn write_layer(layer: Layer, positions: [u32], start: Writer, edit bytes: [u8]) -> Writer {
  width = layer.width
  low_bits = (u64(1) << width) - 1

  var writer = start, next = u64(0)
  writer.put(u64(layer.scale + 1), field_bits, edit bytes)
  writer.put(u64(width), field_bits, edit bytes)
  for position in positions[..layer.gap_count] {
    gap = u64(position) - next
    next = u64(position) + 1
    var zeros = Int(gap >> width)
    while zeros > max_zeros {
      writer.put(0, max_zeros, edit bytes)
      zeros -= max_zeros
    }

    writer.put((((gap & low_bits) << 1) | 1) << zeros, zeros + 1 + width, edit bytes)
  }

  writer
}

// The bits after the last whole byte are in `pending`, and have been stored as well.
data Writer { whole_bytes: Size = 0, pending: u64 = 0, pending_bits: Int where 0 <= it < 8 = 0 }

fn Writer.bit_count(self) -> Int { 8 * @whole_bytes + @pending_bits }

inline fn Writer.put(edit self, bits: u64, count: Int, edit bytes: [u8]) {
  require 0 <= count <= 56

  word = @pending | (bits << @pending_bits)
  bytes.store_le64(@whole_bytes, word)
  filled = @pending_bits + count
  @whole_bytes += filled >> 3
  @pending = word >> (filled & 56)
  @pending_bits = filled & 7
}

// An unpacked cell is a byte, with the guess in its lowest bit and the confidence above that.
pub fn cell_byte(guess: Bit, confidence: Confidence) -> u8 { u8(2 * confidence + guess) }

pub table Damaged | message: Literal {
  unfinished      | "a layer runs past its allowance"
  past_the_end    | "it lists a cell beyond its end"
  bad_padding     | "its padding isn't zero"
}

// Fills `cells` with a byte for each cell. `top` is the top confidence of the page's table.
pub fn unpack(packed: [u8], top: Confidence, edit cells: [u8]) fails Damaged {
  require cells.size % 8 == 0, cells.size <= max_cells, cells.size / 8 <= packed.size
  claim if succeeds {
    every cell in 0..cells.size { (cells[cell] % 2 == 1) == has_one_for(packed, cell) }
  }

  guess_bytes = cells.size / 8
  unpack_layers(packed[guess_bytes..], top, edit cells)
  add_guesses(packed[..guess_bytes], edit cells)
}

// It's quicker to lower the few listed cells than to raise the rest. So this starts every cell at
// the top, and if some layers are missing, takes back the rises that they would have given.
fn unpack_layers(layers: [u8], top: Confidence, edit cells: [u8]) fails Damaged {
  cells.fill(cell_byte(0, top))
  var bit: Size = 0, layer_count: Confidence = 0
  while layer_count < top {
    fields = bits_at(layers, bit)
    scale = Field.of(Int(fields % (1 << field_bits)) - 1) else break
    width = Field((fields >> field_bits) % (1 << field_bits))
    (start, listed) = (bit + 2 * field_bits, cell_byte(0, layer_count))
    layer_count += 1
    if scale > 0 {
      bit = read_blurred_layer(layers, start, scale, width, listed, edit cells)
      break
    }

    bit = read_exact_layer(layers, start, width, listed, edit cells)
  }

  if bits_at(layers, bit) != 0 or layers[bit.ceil_div(8)..].any(byte => byte != 0) {
    fail Damaged.bad_padding
  }

  if layer_count < top { lower_to(cell_byte(0, layer_count), edit cells) }
}

// Lowers the listed cells to the byte `listed`, and returns the bit after the layer.
simd fn read_exact_layer(
  layers: [u8],
  start: Size,
  width: Field,
  listed: u8,
  edit cells: [u8],
) -> Size fails Damaged {
  read_gaps(layers, start, width, cells.size, at => cells[at] = min(cells[at], listed))
}

simd fn read_blurred_layer(
  layers: [u8],
  start: Size,
  scale: Field,
  width: Field,
  listed: u8,
  edit cells: [u8],
) -> Size fails Damaged {
  read_gaps(layers, start, width, cells.size.ceil_div(1 << scale), group => {
    for edit cell in cells[group << scale..min((group + 1) << scale, cells.size)] {
      cell = min(cell, listed)
    }
  })
}

// Calls `visit` with each listed group, and returns the bit after the last gap.
inline fn read_gaps(
  layers: [u8],
  start: Size,
  width: Field,
  group_count: Size,
  visit: fn(Size),
) -> Size fails Damaged {
  require group_count <= max_cells

  end = 8 * layers.size
  low_bits = (u64(1) << width) - 1
  var bit = start, next: Size = 0
  if bit > end { fail Damaged.unfinished }
  loop {
    var word = bits_at(layers, bit), skipped = 0
    while word.trailing_zeros() > max_zeros {
      skipped += max_zeros
      bit += max_zeros
      if bit >= end { fail Damaged.unfinished }
      word = bits_at(layers, bit)
    }

    zeros = word.trailing_zeros()
    bit += zeros + 1 + width
    if bit > end { fail Damaged.unfinished }

    if skipped + zeros > group_count { fail Damaged.past_the_end }  // So the shift can't overflow.
    group = next + ((skipped + zeros) << width) + Int((word >> (zeros + 1)) & low_bits)
    if group > group_count { fail Damaged.past_the_end }
    if group == group_count { return bit }
    visit(group)
    next = group + 1
  }
}

// Returns at least 57 bits, from this one on. Those after the last byte are zeros.
inline fn bits_at(bytes: [u8], bit: Size) -> u64 {
  require bit <= 8 * bytes.size

  at = bit >> 3
  word = if at + 8 <= bytes.size { bytes.load_le64(at) } else { bytes[at..].load_le64_padded() }
  word >> (bit & 7)
}

simd fn lower_to(limit: u8, edit cells: [u8]) {
  for edit cell in cells { cell = min(cell, limit) }
}

simd fn add_guesses(guesses: [u8], edit cells: [u8]) {
  require cells.size == 8 * guesses.size
  claim every cell in 0..cells.size { (cells[cell] % 2 == 1) == has_one_for(guesses, cell) }

  for word in 0..guesses.size / 4 {
    bits = guesses.load_le32(4 * word)
    prove every k in 0..32 { has_bit(bits, k) == has_one_for(guesses, 32 * word + k) }
    add_block(bits, edit cells[32 * word..32 * word + 32])
  }

  for at in guesses.size / 4 * 32..cells.size {
    cells[at] = with_guess(cells[at], (guesses[at / 8] >> (at % 8)) & 1 == 1)
  }
}

inline fn add_block(bits: u32, edit block: [u8]) {
  require block.size == 32
  claim every k in 0..32 { (block[k] % 2 == 1) == has_bit(bits, k) }

  for k in 0..32 { block[k] = with_guess(block[k], (bits >> k) & 1 == 1) }
}

inline fn with_guess(cell: u8, is_one: Bool) -> u8 {
  claim (result % 2 == 1) == is_one

  if is_one { cell | 1 } else { cell & 0xfe }
}
