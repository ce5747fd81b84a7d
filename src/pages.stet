// Packs a page of readings into a fixed number of bytes, and unpacks it.
//
// Bits fill each byte lowest first. A packed page has:
//
//   the guesses   one bit for each cell
//   the layers    one for each confidence below the top, from 0 up, and not aligned to bytes
//   the padding   zeros, up to the allowance
//
// A layer lists the cells that have its confidence. It's a 5-bit width w, and then the gap before
// each listed cell, which is the number of cells passed over. One more gap reaches the page's end.
// A gap g is a Rice code: g >> w zeros, a one, and the low w bits of g.
//
// Whatever doesn't fit in the allowance is cut off, even in the middle of a code. That's safe
// because every cell starts at confidence 0, and only rises when a layer is seen to pass over it.

import masks
import ./tables { Bit, Confidence, Table }

// The most cells in a page. With no more, a position fits in a u32 and a width in 5 bits.
pub const max_cells = 1 << 31

const width_bits = 5
type Width = Int where 0 <= it < 1 << width_bits

// The most zeros of a code that are handled at once, so that they and the rest of it fit in a word.
const max_zeros = 24

// Returns an allowance that any page of this many cells fits with all of its detail. No layer is
// longer than it would be at width 0, which takes a bit for each cell and one for the end.
pub fn full_size(cell_count: Size) -> Size {
  (cell_count + 3 * (width_bits + cell_count + 1)).ceil_div(8)
}

// Scratch space that's reused from page to page.
pub type Packer { positions: List<u32>, layers: List<u8> }

pub fn Packer.new() -> Packer { Packer { positions: [], layers: [] } }

// Fills `packed`, whose size is the allowance. Returns false if some detail was dropped.
pub fn Packer.pack(edit self, table: Table, readings: [u8], edit packed: [u8]) -> Bool {
  require readings.size % 8 == 0, readings.size <= max_cells, readings.size / 8 <= packed.size

  guess_bytes = readings.size / 8
  pack_guesses(table, readings, edit packed[..guess_bytes])
  @pack_layers(table, readings, edit packed[guess_bytes..])
}

simd fn pack_guesses(table: Table, readings: [u8], edit guesses: [u8]) {
  require readings.size == 8 * guesses.size

  boundary = u8(table.guess_boundary())
  flip = if table.low_bit == 1 { u64.max_value() } else { 0 }
  for word in 0..guesses.size / 8 {
    block = readings[64 * word..64 * word + 64]
    guesses.store_le64(8 * word, masks.bitmask_x64(k => block[k] >= boundary) ^ flip)
  }

  for at in guesses.size / 8 * 8..guesses.size {
    var byte = u8(0)
    for k in 0..8 { byte |= u8(table.guess(readings[8 * at + k])) << k }
    guesses[at] = byte
  }
}

fn Packer.pack_layers(edit self, table: Table, readings: [u8], edit room: [u8]) -> Bool {
  // Both have slack, since they're written several items at a time.
  @positions.grow_to(readings.size + 8, 0)
  @layers.grow_to(full_size(readings.size) + 8, 0)

  var writer = Writer {}
  for confidence in 0..table.top_confidence() {
    if writer.size() > room.size { break }
    count = find_cells(table, confidence, readings, edit @positions)
    @positions[count] = u32(readings.size)
    writer = write_layer(@positions[..count + 1], writer, edit @layers)
  }

  kept = min(writer.size(), room.size)
  room[..kept].copy_from(@layers[..kept])
  room[kept..].fill(0)
  kept == writer.size()
}

// Stores the positions of the cells that have this confidence, and returns how many there are.
simd fn find_cells(
  table: Table,
  confidence: Confidence,
  readings: [u8],
  edit positions: [u32],
) -> Size {
  require confidence < table.top_confidence(), positions.size >= readings.size + 8

  // The cells are in two bands, one on each side of the guess's boundary.
  middle = table.top_confidence()
  (low, high) =
    (u8(table.boundaries[middle - 1 - confidence]), u8(table.boundaries[middle + confidence]))
  low_size = u8(table.boundaries[middle - confidence]) - low
  high_size = u8(table.boundaries[middle + confidence + 1]) - high

  var count: Size = 0
  for word in 0..readings.size / 64 {
    block = readings[64 * word..64 * word + 64]
    var found =
      masks.bitmask_x64(k => (block[k] -% low < low_size) | (block[k] -% high < high_size))

    // Storing four at a time, needed or not, saves a mispredicted branch in most blocks.
    end = count + found.count_ones()
    loop {
      edit four = positions[count..count + 4]
      for k in 0..4 {
        four[k] = u32.wrap(64 * word + masks.first_set_bit(found))
        found = masks.clear_first_set_bit(found)
      }

      if found == 0 { break }
      count += 4
    }

    count = end
  }

  for at in readings.size / 64 * 64..readings.size {
    positions[count] = u32(at)
    count += Int(table.confidence(readings[at]) == confidence)
  }

  count
}

// The last position is the page's end.
simd fn write_layer(positions: [u32], start: Writer, edit bytes: [u8]) -> Writer {
  require positions.size > 0

  // The logarithm of the mean gap is close to the best width for cells that fall at random.
  passed_over = Int(positions[positions.size - 1]) - (positions.size - 1)
  width = Width(max(u64(passed_over / positions.size).bit_width() - 1, 0))
  low_bits = (u64(1) << width) - 1

  var writer = start, next = u64(0)
  writer.put(u64(width), width_bits, edit bytes)
  for position in positions {
    gap = u64(position) - next
    next = u64(position) + 1
    var zeros = Int(gap >> width)
    while zeros > max_zeros {
      writer.put(0, max_zeros, edit bytes)
      zeros -= max_zeros
    }

    writer.put((((gap & low_bits) << 1) | 1) << zeros, zeros + 1 + width, edit bytes)
  }

  writer
}

// The bits after the last whole byte are in `pending`, and have been stored as well.
data Writer { whole_bytes: Size = 0, pending: u64 = 0, pending_bits: Int where 0 <= it < 8 = 0 }

fn Writer.size(self) -> Int { @whole_bytes + Int(@pending_bits > 0) }

inline fn Writer.put(edit self, bits: u64, count: Int, edit bytes: [u8]) {
  require 0 <= count <= 56

  word = @pending | (bits << @pending_bits)
  bytes.store_le64(@whole_bytes, word)
  filled = @pending_bits + count
  @whole_bytes += filled >> 3
  @pending = word >> (filled & 56)
  @pending_bits = filled & 7
}

// An unpacked cell is a byte, with the guess in its lowest bit and the confidence above that.
pub fn cell_byte(guess: Bit, confidence: Confidence) -> u8 { u8(2 * confidence + guess) }

pub table Damaged | message: Literal {
  past_the_end    | "it lists a cell beyond its end"
  bad_padding     | "its padding isn't zero"
}

// Fills `cells` with a byte for each cell. `top` is the top confidence of the page's table.
pub fn unpack(packed: [u8], top: Confidence, edit cells: [u8]) fails Damaged {
  require cells.size % 8 == 0, cells.size <= max_cells, cells.size / 8 <= packed.size

  guess_bytes = cells.size / 8
  unpack_layers(packed[guess_bytes..], top, edit cells)
  add_guesses(packed[..guess_bytes], edit cells)
}

// It's quicker to lower the few listed cells than to raise the rest. So this starts every cell at
// the top, and if the layers were cut off, takes back the rises that it never saw.
fn unpack_layers(layers: [u8], top: Confidence, edit cells: [u8]) fails Damaged {
  cells.fill(cell_byte(0, top))
  var bit: Size = 0
  for confidence in 0..top {
    if read_layer(layers, edit bit, confidence, edit cells) is some(reached) {
      lower_to(cell_byte(0, confidence + 1), edit cells[..reached])
      lower_to(cell_byte(0, confidence), edit cells[reached..])
      return
    }
  }

  if bits_at(layers, bit) != 0 or layers[bit.ceil_div(8)..].any(byte => byte != 0) {
    fail Damaged.bad_padding
  }
}

// Lowers the cells that the layer lists, and moves `start` past it. If the layer is cut off, this
// returns the first cell that it says nothing about.
simd fn read_layer(
  layers: [u8],
  edit start: Size,
  confidence: Confidence,
  edit cells: [u8],
) -> Size? fails Damaged {
  end = 8 * layers.size
  if start + width_bits > end { return 0 }
  width = Width(bits_at(layers, start) & ((1 << width_bits) - 1))
  low_bits = (u64(1) << width) - 1
  listed = cell_byte(0, confidence)

  var bit = start + width_bits, next: Size = 0
  loop {
    var word = bits_at(layers, bit), skipped = 0
    while word.trailing_zeros() > max_zeros {
      skipped += max_zeros
      bit += max_zeros
      if bit >= end { return next }
      word = bits_at(layers, bit)
    }

    zeros = word.trailing_zeros()
    bit += zeros + 1 + width
    if bit > end { return next }

    if skipped + zeros > cells.size { fail Damaged.past_the_end }  // So the shift can't overflow.
    position = next + ((skipped + zeros) << width) + Int((word >> (zeros + 1)) & low_bits)
    if position > cells.size { fail Damaged.past_the_end }
    if position == cells.size { break }
    cells[position] = min(cells[position], listed)
    next = position + 1
  }

  start = bit
  none
}

// Returns at least 57 bits, from this one on. Those after the last byte are zeros.
inline fn bits_at(bytes: [u8], bit: Size) -> u64 {
  require bit <= 8 * bytes.size

  at = bit >> 3
  word = if at + 8 <= bytes.size { bytes.load_le64(at) } else { bytes[at..].load_le64_padded() }
  word >> (bit & 7)
}

simd fn lower_to(limit: u8, edit cells: [u8]) {
  for edit cell in cells { cell = min(cell, limit) }
}

simd fn add_guesses(guesses: [u8], edit cells: [u8]) {
  require cells.size == 8 * guesses.size

  for word in 0..guesses.size / 4 {
    bits = guesses.load_le32(4 * word)
    edit block = cells[32 * word..32 * word + 32]
    for k in 0..32 {
      block[k] |= if (bits >> k) & 1 == 1 { u8(1) } else { 0 }
    }
  }

  for at in guesses.size / 4 * 32..cells.size { cells[at] |= (guesses[at / 8] >> (at % 8)) & 1 }
}
