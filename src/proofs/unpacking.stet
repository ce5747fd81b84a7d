// Terms and lemmas for the proof that the unpacker reads what the format says.

part of pages

// What `bits_at` returns.
spec fn is_word_at(word: u64, bytes: [u8], bit: Int) -> Bool {
  low_bits.word_matches(word, bytes, bit, 0, 57) and (if is_padding(bytes, bit) { word == 0 })
}

// Whether each cell that a layer has listed has its confidence, and the rest are still at the top.
spec fn is_lowered_by(cells: [u8], layers: [Listing], top: Int) -> Bool {
  every cell in 0..cells.size {
    confidence = confidence_after(layers, cell)
    cells[cell] == 2 * (if confidence < layers.size { confidence } else { top })
  }
}

spec fn lowers_groups(before: [u8], after: [u8], groups: [Int], scale: Scale, listed: u8) -> Bool {
  before.size == after.size and every cell in 0..after.size {
    after[cell] == if groups.has(cell >> scale) { min(before[cell], listed) } else { before[cell] }
  }
}

proof fn lowers_by_one_more(
  before: [u8],
  after: [u8],
  layers: [Listing],
  layer: Listing,
  top: Confidence,
) {
  require layers.size < top, is_lowered_by(before, layers, top)
  require lowers_groups(before, after, layer.groups, layer.scale, u8(2 * layers.size))
  claim is_lowered_by(after, layers + [layer], top)
}

proof fn counts_groups(cell_count: Size, scale: Scale) {
  require cell_count <= max_cells
  claim count_groups(cell_count, scale) == cell_count.ceil_div(1 << scale)
  claim 0 <= count_groups(cell_count, scale) <= cell_count
  claim every cell in 0..cell_count { cell >> scale < count_groups(cell_count, scale) }

  cases scale
}

proof fn group_has_cells(cell_count: Size, scale: Scale, group: Size) {
  require cell_count <= max_cells, group < count_groups(cell_count, scale)
  claim 0 <= group << scale < cell_count and group << scale < (group + 1) << scale <= 2 * max_cells
  claim every cell in 0..cell_count {
    (cell >> scale == group) == (group << scale <= cell < (group + 1) << scale)
  }

  cases scale
}

proof fn shift_grows(number: Int, width: Field) {
  require number >= 0
  claim number <= number << width <= number << 31

  cases width
}

proof fn fields_match(word: u64, bytes: [u8], bit: Int) {
  require is_word_at(word, bytes, bit)
  claim word % 32 == number_at(bytes, bit, 5) and (word >> 5) % 32 == number_at(bytes, bit + 5, 5)

  low_bits.field_is_number(word, bytes, bit, 0, 5)
  low_bits.field_is_number(word, bytes, bit, 5, 5)
}

proof fn trailing_zeros_are_clear(word: u64) {
  claim every k in 0..64 {
    if k < word.trailing_zeros() { not has_bit(word, k) }
  }

  claim word.trailing_zeros() == 64 or has_bit(word, word.trailing_zeros())
}

proof fn skips_word_zeros(word: u64, bytes: [u8], bit: Size) {
  require is_word_at(word, bytes, bit), word.trailing_zeros() > max_zeros, bit <= 8 * bytes.size

  spec count = min(max_zeros, 8 * bytes.size - bit)
  claim zeros_at(bytes, bit) == count + zeros_at(bytes, bit + count)

  trailing_zeros_are_clear(word)
  prove every i in bit..bit + count { bit_at(bytes, i) == Int(has_bit(word, i - bit)) }
  page_format.skips_zeros(bytes, bit, count)
}

proof fn word_has_code(word: u64, bytes: [u8], bit: Size, width: Field) {
  spec zeros = word.trailing_zeros()

  require is_word_at(word, bytes, bit), zeros <= max_zeros

  claim zeros_at(bytes, bit) == zeros
  claim number_at(bytes, bit + zeros + 1, width) == (word >> (zeros + 1)) & ((u64(1) << width) - 1)

  trailing_zeros_are_clear(word)
  prove every i in bit..bit + zeros + 1 { bit_at(bytes, i) == Int(has_bit(word, i - bit)) }
  prove bit_at(bytes, bit + zeros) == 1
  page_format.skips_zeros(bytes, bit, zeros)
  low_bits.field_is_number(word, bytes, bit, zeros + 1, width)
}

proof fn byte_is_zero(bytes: [u8], at: Size) {
  require at < bytes.size
  claim (bytes[at] == 0) == every i in 8 * at..8 * at + 8 { bit_at(bytes, i) == 0 }

  low_bits.byte_is_number(bytes, at)
  prove every k in 0..8 { bit_at(bytes, 8 * at + k) == Int(bytes[at] >> k) % 2 }
}

proof fn padding_is_zero_bytes(word: u64, bytes: [u8], bit: Size) {
  require is_word_at(word, bytes, bit), bit <= 8 * bytes.size

  spec first = bit.ceil_div(8)
  claim is_padding(bytes, bit) == (word == 0 and every at in first..bytes.size { bytes[at] == 0 })

  if is_padding(bytes, bit) {
    prove every at in first..bytes.size { bytes[at] == 0 } by { byte_is_zero(bytes, at) }
  } else if word == 0 {
    prove every i in bit..8 * first { bit_at(bytes, i) == Int(has_bit(word, i - bit)) }
    prove every i in 8 * first..8 * bytes.size { bytes[i / 8] != 0 or bit_at(bytes, i) == 0 }
  }
}
