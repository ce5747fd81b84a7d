// The unpacker, which turns a packed page into a byte for each cell, or finds it damaged.

part of pages

pub table Damaged | message: Literal {
  unfinished      | "a layer runs past its allowance"
  past_the_end    | "it lists a cell beyond its end"
  bad_padding     | "its padding isn't zero"
}

// Fills `cells` with a byte for each cell. `top` is the top confidence of the page's table.
pub fn unpack(packed: [u8], top: Confidence, edit cells: [u8]) fails Damaged {
  require cells.size % 8 == 0, cells.size <= max_cells, cells.size / 8 <= packed.size
  claim never panics
  claim terminates
  claim succeeds == (layers_in(packed, top, cells.size) is not none)
  claim if succeeds {
    every cell in 0..cells.size { (cells[cell] % 2 == 1) == has_one_for(packed, cell) }
  }

  claim if layers_in(packed, top, cells.size) is some(layers) {
    every cell in 0..cells.size { cells[cell] / 2 == confidence_after(layers, cell) }
  }

  guess_bytes = cells.size / 8
  unpack_layers(packed[guess_bytes..], top, edit cells)
  add_guesses(packed[..guess_bytes], edit cells)
}

// It's quicker to lower the few listed cells than to raise the rest. So this starts every cell at
// the top, and if some layers are missing, takes back the rises that they would have given.
fn unpack_layers(layers: [u8], top: Confidence, edit cells: [u8]) fails Damaged {
  require cells.size <= max_cells
  spec whole = read_layers(layers, 0, top, (old cells).size, [])
  claim succeeds == (whole is not none)
  claim if whole is some(all) {
    every cell in 0..cells.size { cells[cell] == 2 * confidence_after(all, cell) }
  }

  cells.fill(cell_byte(0, top))
  var bit: Size = 0, layer_count: Confidence = 0
  spec var seen: [Listing] = []
  while layer_count < top {
    invariant seen.size == 0 or seen[seen.size - 1].scale == 0
    invariant read_layers(layers, bit, top, cells.size, seen) == whole

    // The cells that no layer has listed yet are still at the top.
    invariant is_lowered_by(cells, seen, top)

    fields = bits_at(layers, bit)
    proof fields_match(fields, layers, bit)
    scale = Scale.of(Int(fields % (1 << field_bits)) - 1) else break
    width = Field((fields >> field_bits) % (1 << field_bits))
    (start, listed) = (bit + 2 * field_bits, cell_byte(0, layer_count))
    layer_count += 1
    spec before = cells
    spec found = read_groups(layers, start, width, count_groups(cells.size, scale), [])
    bit = read_layer(layers, start, scale, width, listed, edit cells)
    spec layer = Listing {
      scale,
      width,
      groups: if found is some((groups, _)) { groups } else { [] },
    }

    proof lowers_by_one_more(before, cells, seen, layer, top)
    spec seen = seen + [layer]
    if scale > 0 { break }
  }

  prove read_layers(layers, bit, top, cells.size, seen)
    == if is_padding(layers, bit) { some(seen) } else { none }
  if not is_all_zeros(layers, bit) { fail Damaged.bad_padding }
  if layer_count < top { lower_to(cell_byte(0, layer_count), edit cells) }
}

fn is_all_zeros(layers: [u8], bit: Size) -> Bool {
  require bit <= 8 * layers.size
  claim result == is_padding(layers, bit)

  word = bits_at(layers, bit)
  proof padding_is_zero_bytes(word, layers, bit)
  word == 0 and layers[bit.ceil_div(8)..].all(byte => byte == 0)
}

// Lowers the listed cells to the byte `listed`, and returns the bit after the layer.
simd fn read_layer(
  layers: [u8],
  start: Size,
  scale: Scale,
  width: Field,
  listed: u8,
  edit cells: [u8],
) -> Size fails Damaged {
  require cells.size <= max_cells
  spec whole = read_groups(layers, start, width, count_groups((old cells).size, scale), [])
  claim succeeds == (whole is not none)
  claim if succeeds and whole is some((groups, end)) {
    result == end
      and end <= 8 * layers.size
      and lowers_groups(old cells, cells, groups, scale, listed)
  }

  group_count = cells.size.ceil_div(1 << scale)
  proof counts_groups(cells.size, scale)
  var bit = start, next: Size = 0
  if bit > 8 * layers.size { fail Damaged.unfinished }
  spec var groups: [Int] = []
  loop {
    invariant bit <= 8 * layers.size and next <= group_count and next == next_group(groups)
    invariant read_groups(layers, bit, width, group_count, groups) == whole
    invariant lowers_groups(old cells, cells, groups, scale, listed)
    decreases group_count - next

    group = read_group(layers, edit bit, width, next, group_count)
    spec groups = groups + [group]
    if group == group_count { return bit }
    lower_group(group, scale, listed, edit cells)
    next = group + 1
  }
}

inline fn lower_group(group: Size, scale: Scale, listed: u8, edit cells: [u8]) {
  proved require cells.size <= max_cells and group < count_groups(cells.size, scale)
  claim every cell in 0..cells.size {
    cells[cell]
      == if cell >> scale == group { min((old cells)[cell], listed) } else { (old cells)[cell] }
  }

  if scale == 0 {
    cells[group] = min(cells[group], listed)
  } else {
    for edit cell in cells[group << scale..min((group + 1) << scale, cells.size)] {
      cell = min(cell, listed)
    }
  }
}

// Reads the code at `bit`, and returns the group that its gap reaches from `next`.
inline fn read_group(
  layers: [u8],
  edit bit: Size,
  width: Field,
  next: Size,
  group_count: Size,
) -> Size fails Damaged {
  require next <= group_count <= max_cells, bit <= 8 * layers.size
  spec code = read_code(layers, old bit, width, next)
  claim succeeds == (code.0 <= group_count and code.1 <= 8 * layers.size)
  claim if succeeds { result == code.0 and bit == code.1 }

  end = 8 * layers.size
  var word = bits_at(layers, bit), skipped = 0
  while word.trailing_zeros() > max_zeros {
    invariant zeros_at(layers, old bit) == skipped + zeros_at(layers, bit)
    decreases end - bit

    proof skips_word_zeros(word, layers, bit)
    skipped += max_zeros
    bit += max_zeros
    if bit >= end { fail Damaged.unfinished }
    word = bits_at(layers, bit)
  }

  zeros = word.trailing_zeros()
  proof word_has_code(word, layers, bit, width)
  bit += zeros + 1 + width
  if bit > end { fail Damaged.unfinished }

  if skipped + zeros > group_count { fail Damaged.past_the_end }  // So the shift can't overflow.
  low = (word >> (zeros + 1)) & ((u64(1) << width) - 1)
  group = next + ((skipped + zeros) << width) + Int(low)
  if group > group_count { fail Damaged.past_the_end }
  group
}

// Returns at least 57 bits, from this one on. Those after the last byte are zeros.
inline fn bits_at(bytes: [u8], bit: Size) -> u64 {
  require bit <= 8 * bytes.size
  claim is_word_at(result, bytes, bit)

  at = bit >> 3
  word = if at + 8 <= bytes.size { bytes.load_le64(at) } else { bytes[at..].load_le64_padded() }
  proof if at + 8 <= bytes.size {
    low_bits.load_matches(bytes, at)
  } else {
    low_bits.padded_load_matches(word, bytes, at)
  }

  proof low_bits.right_shift_matches(word, bytes, 8 * at, 64, bit & 7)
  word >> (bit & 7)
}

simd fn lower_to(limit: u8, edit cells: [u8]) {
  claim every cell in 0..cells.size { cells[cell] == min((old cells)[cell], limit) }

  for edit cell in cells { cell = min(cell, limit) }
}

simd fn add_guesses(guesses: [u8], edit cells: [u8]) {
  require cells.size == 8 * guesses.size
  claim every cell in 0..cells.size { (cells[cell] % 2 == 1) == has_one_for(guesses, cell) }
  claim every cell in 0..cells.size { cells[cell] / 2 == (old cells)[cell] / 2 }

  for word in 0..guesses.size / 4 {
    bits = guesses.load_le32(4 * word)
    prove every k in 0..32 { has_bit(bits, k) == has_one_for(guesses, 32 * word + k) }
    add_block(bits, edit cells[32 * word..32 * word + 32])
  }

  for at in guesses.size / 4 * 32..cells.size {
    cells[at] = with_guess(cells[at], (guesses[at / 8] >> (at % 8)) & 1 == 1)
  }
}

inline fn add_block(bits: u32, edit block: [u8]) {
  require block.size == 32
  claim every k in 0..32 { (block[k] % 2 == 1) == has_bit(bits, k) }
  claim every k in 0..32 { block[k] / 2 == (old block)[k] / 2 }

  for k in 0..32 { block[k] = with_guess(block[k], (bits >> k) & 1 == 1) }
}

inline fn with_guess(cell: u8, is_one: Bool) -> u8 {
  claim (result % 2 == 1) == is_one and result / 2 == cell / 2

  if is_one { cell | 1 } else { cell & 0xfe }
}
