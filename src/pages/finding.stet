// Finds the cells that a layer has to list, 64 readings at a time.

part of pages

// Those of the first `count` cells that the table gives this confidence, in order.
spec fn cells_with(table: Table, confidence: Int, readings: [u8], count: Int) -> [Int] {
  require 0 <= count <= readings.size
  claim result.size <= count

  if count == 0 { return [] }
  earlier = cells_with(table, confidence, readings, count - 1)
  if table.confidence(readings[count - 1]) == confidence { earlier + [count - 1] } else { earlier }
}

// Stores the positions of the cells that have this confidence, and returns how many there are.
simd fn find_cells(
  table: Table,
  confidence: Confidence,
  readings: [u8],
  edit positions: [u32],
) -> Size {
  require confidence < table.top_confidence(), positions.size >= readings.size + 8
  proved require readings.size <= max_cells
  claim result <= readings.size
    and positions[..result] == cells_with(table, confidence, readings, readings.size)

  // The cells are in two bands, one on each side of the guess's boundary.
  middle = table.top_confidence()
  (low, high) =
    (u8(table.boundaries[middle - 1 - confidence]), u8(table.boundaries[middle + confidence]))
  low_size = u8(table.boundaries[middle - confidence]) - low
  high_size = u8(table.boundaries[middle + confidence + 1]) - high

  var count: Size = 0
  for word in 0..readings.size / 64 {
    invariant count <= 64 * word
      and positions[..count] == cells_with(table, confidence, readings, 64 * word)

    block = readings[64 * word..64 * word + 64]
    found = masks.bitmask_x64(k => (block[k] -% low < low_size) | (block[k] -% high < high_size))
    prove every k in 0..64 {
      has_bit(found, k) == (table.confidence(readings[64 * word + k]) == confidence)
    } by {
      is_in_two_bands(table, confidence, block[k])
    }

    proof mask_lists_cells(table, confidence, readings, 64 * word, found, 0)
    count = store_positions(found, 64 * word, edit positions, count)
  }

  for at in readings.size / 64 * 64..readings.size {
    invariant count <= at and positions[..count] == cells_with(table, confidence, readings, at)

    positions[count] = u32(at)
    count += Int(table.confidence(readings[at]) == confidence)
  }

  count
}

// Adds a position for each set bit after the first `start` positions, and returns the new count.
// Storing four at a time, needed or not, saves a mispredicted branch in most blocks.
inline fn store_positions(mask: u64, first: Size, edit positions: [u32], start: Size) -> Size {
  proved require first + 64 <= max_cells, start + 68 <= positions.size
  spec all = (old positions)[..start] + set_bits(mask, first)
  claim result <= start + 64 and positions[..result] == all

  var found = mask, count = start
  loop {
    invariant start <= count <= all.size and is_stored(positions, count, found, first, all)
    decreases all.size - count

    found = store_four(found, first, edit positions[count..count + 4])
    prove is_stored(positions, count + 4, found, first, all)
    if found == 0 { return start + mask.count_ones() }
    count += 4
  }
}

// Stores the positions of the lowest four set bits, and returns the other bits.
inline fn store_four(mask: u64, first: Size, edit four: [u32]) -> u64 {
  require four.size == 4
  proved require first + 64 <= max_cells
  spec all = set_bits(mask, first)
  claim is_stored(four, 4, result, first, all)

  var found = mask
  for k in 0..4 {
    invariant is_stored(four, k, found, first, all)

    four[k] = u32.wrap(first + masks.first_set_bit(found))
    found = masks.clear_first_set_bit(found)
  }

  found
}
