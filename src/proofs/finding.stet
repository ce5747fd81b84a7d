// Terms and lemmas for the proof that the packer finds the cells that the table calls doubtful.

part of pages

proof fn is_in_two_bands(table: Table, confidence: Confidence, reading: u8) {
  require confidence < table.top_confidence()

  spec below = table.top_confidence() - confidence
  spec above = table.top_confidence() + confidence
  spec low = u8(table.boundaries[below - 1])
  spec high = u8(table.boundaries[above])
  claim (table.confidence(reading) == confidence)
    == (reading -% low < table.boundaries[below] - low
      or reading -% high < table.boundaries[above + 1] - high)
}

// The positions of a mask's set bits, counting from `first`.
spec fn set_bits(mask: u64, first: Int) -> [Int] {
  decreases mask
  claim result.size == mask.count_ones() by { clearing_counts_one_less(mask) }

  if mask == 0 { return [] }
  [first + masks.first_set_bit(mask)] + set_bits(masks.clear_first_set_bit(mask), first)
}

proof fn clearing_counts_one_less(mask: u64) {
  claim mask.count_ones()
    == if mask == 0 { 0 } else { (mask & (mask -% 1)).count_ones() + 1 } by bits
}

proof fn mask_lists_cells(
  table: Table,
  confidence: Int,
  readings: [u8],
  first: Size,
  mask: u64,
  from: Int,
) {
  require first + 64 <= readings.size, 0 <= from <= 64
  require every k in 0..64 {
    has_bit(mask, k) == (k >= from and table.confidence(readings[first + k]) == confidence)
  }

  decreases 64 - from
  claim cells_with(table, confidence, readings, first + from) + set_bits(mask, first)
    == cells_with(table, confidence, readings, first + 64)

  if from == 64 {
    prove mask == 0
  } else if has_bit(mask, from) {
    prove masks.first_set_bit(mask) == from
    mask_lists_cells(table, confidence, readings, first, masks.clear_first_set_bit(mask), from + 1)
  } else {
    mask_lists_cells(table, confidence, readings, first, mask, from + 1)
  }
}

// Whether `all` is stored up to `count`, which may be past its end, and the rest is still in
// `mask`.
spec fn is_stored(positions: [u32], count: Size, mask: u64, first: Int, all: [Int]) -> Bool {
  done = min(count, all.size)
  done <= positions.size
    and (every i in 0..done { positions[i] == all[i] })
    and set_bits(mask, first) == all[done..]
}

proof fn found_cells_are_groups(table: Table, confidence: Int, readings: [u8], count: Int) {
  require 0 <= count <= readings.size
  decreases count

  spec found = cells_with(table, confidence, readings, count)
  claim are_groups(found + [count], count)
  claim every cell in 0..readings.size {
    found.has(cell) == (cell < count and table.confidence(readings[cell]) == confidence)
  }

  if count > 0 {
    found_cells_are_groups(table, confidence, readings, count - 1)
  }
}
