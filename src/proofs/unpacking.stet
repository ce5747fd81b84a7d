// Terms and lemmas for the proof that the unpacker reads what the format says.

part of pages

// What `bits_at` returns.
spec fn is_word_at(word: u64, bytes: [u8], bit: Int) -> Bool {
  low_bits.word_matches(word, bytes, bit, 0, 57) and (if is_padding(bytes, bit) { word == 0 })
}

// Whether each cell that a layer has listed has its confidence, and the rest are still at the top.
spec fn is_lowered_by(cells: [u8], layers: [Listing], top: Int) -> Bool {
  every cell in 0..cells.size {
    confidence = confidence_after(layers, cell)
    cells[cell] == 2 * (if confidence < layers.size { confidence } else { top })
  }
}

spec fn lowers_groups(before: [u8], after: [u8], groups: [Int], scale: Scale, listed: u8) -> Bool {
  before.size == after.size and every cell in 0..after.size {
    after[cell] == if groups.has(cell >> scale) { min(before[cell], listed) } else { before[cell] }
  }
}

proof fn lowers_by_one_more(
  before: [u8],
  after: [u8],
  layers: [Listing],
  layer: Listing,
  top: Confidence,
) {
  require layers.size < top, is_lowered_by(before, layers, top)
  require lowers_groups(before, after, layer.groups, layer.scale, u8(2 * layers.size))
  claim is_lowered_by(after, layers + [layer], top)
}

proof fn counts_groups(cell_count: Size, scale: Scale) {
  require cell_count <= max_cells
  claim count_groups(cell_count, scale) == cell_count.ceil_div(1 << scale)
  claim 0 <= count_groups(cell_count, scale) <= cell_count
  claim every cell in 0..cell_count { cell >> scale < count_groups(cell_count, scale) }
}

proof fn fields_match(word: u64, bytes: [u8], bit: Int) {
  require is_word_at(word, bytes, bit)
  claim word % 32 == number_at(bytes, bit, 5) and (word >> 5) % 32 == number_at(bytes, bit + 5, 5)

  low_bits.field_is_number(word, bytes, bit, 0, 5)
  low_bits.field_is_number(word, bytes, bit, 5, 5)
}

proof fn skips_word_zeros(word: u64, bytes: [u8], bit: Size) {
  require is_word_at(word, bytes, bit), word.trailing_zeros() > max_zeros, bit <= 8 * bytes.size

  spec count = min(max_zeros, 8 * bytes.size - bit)
  claim zeros_at(bytes, bit) == count + zeros_at(bytes, bit + count)

  page_format.skips_zeros(bytes, bit, count)
}

proof fn word_has_code(word: u64, bytes: [u8], bit: Size, width: Field) {
  spec zeros = word.trailing_zeros()

  require is_word_at(word, bytes, bit), zeros <= max_zeros

  claim zeros_at(bytes, bit) == zeros
  claim number_at(bytes, bit + zeros + 1, width) == (word >> (zeros + 1)) & ((u64(1) << width) - 1)

  page_format.skips_zeros(bytes, bit, zeros)
  low_bits.field_is_number(word, bytes, bit, zeros + 1, width)
}

proof fn byte_is_zero(bytes: [u8], at: Size) {
  require at < bytes.size
  claim (bytes[at] == 0) == every i in 8 * at..8 * at + 8 { bit_at(bytes, i) == 0 }

  low_bits.byte_is_number(bytes, at)
}

proof fn padding_is_zero_bytes(word: u64, bytes: [u8], bit: Size) {
  require is_word_at(word, bytes, bit), bit <= 8 * bytes.size

  spec first = bit.ceil_div(8)
  claim is_padding(bytes, bit) == (word == 0 and every at in first..bytes.size { bytes[at] == 0 })

  if is_padding(bytes, bit) {
    prove every at in first..bytes.size { bytes[at] == 0 } by { byte_is_zero(bytes, at) }
  }
}
