// Blurs a layer until it fits the room that's left, and chooses the width of its codes.

part of pages

data Layer { scale: Scale, width: Field, gap_count: Size }

spec fn Layer.listing(self, positions: [u32]) -> Listing {
  require @gap_count <= positions.size

  Listing { scale: @scale, width: @width, groups: positions[..@gap_count] }
}

// No layer is longer than it would be at width 0, with a bit for each cell and one for the end.
spec fn longest_layer(cell_count: Int) -> Int { 2 * field_bits + cell_count + 1 }

// Returns the finest layer that takes at most `room_bits`. `positions` has the cells to list and
// then the page's end, and its first `gap_count` items are changed to count that layer's groups.
fn fit_layer(edit positions: [u32], room_bits: Int) -> Layer? {
  spec cells = old positions
  spec cell_count = Int(cells[cells.size - 1])
  require positions.size > 0
  proved require cell_count <= max_cells and are_groups(cells, cell_count)
  claim if result is some(layer) {
    layer.gap_count <= positions.size
      and covers(positions[..layer.gap_count], cells, layer.scale)
      and layer_bits(layer.listing(positions)).size <= min(room_bits, longest_layer(cell_count))
  }

  claim if room_bits >= longest_layer(cell_count) { result is some(layer) and layer.scale == 0 }

  var scale: Scale = 0, gap_count = positions.size
  loop {
    // Blurring never loses a doubtful cell.
    invariant 0 < gap_count <= positions.size and covers(positions[..gap_count], cells, scale)
    decreases 31 - scale

    group_count = Int(positions[gap_count - 1])
    spec groups: [Int] = positions[..gap_count]
    width = choose_width(group_count - (gap_count - 1), gap_count)
    proof zeros_are_few(groups, group_count, width, gap_count)
    bits = 2 * field_bits + gap_count * (1 + width) + count_zeros(positions[..gap_count], width)
    proof codes_are_short(groups, group_count, width)

    // The size that's worked out is the size that will be written.
    prove bits == layer_bits(Listing { scale, width, groups }).size
    if bits <= room_bits { return Layer { scale, width, gap_count } }
    if group_count <= 1 { return none }

    proof halves_groups(cell_count, scale)
    gap_count = merge_pairs(edit positions[..gap_count])
    proof covers_when_merged(groups, positions[..gap_count], cells, scale)
    scale += 1
  }
}

// The logarithm of the mean gap is close to the best width for cells that fall at random.
fn choose_width(gap_total: Size, gap_count: Size) -> Field {
  require gap_total <= max_cells, gap_count > 0
  claim result == 0 or gap_count << result <= gap_total

  mean_gap = gap_total / gap_count
  Field(max(u64(mean_gap).bit_width() - 1, 0))
}

// Returns how many zeros the gaps' codes begin with in all. The gaps add up to less than a page, so
// nothing wraps.
simd fn count_zeros(positions: [u32], width: Field) -> u32 {
  require positions.size > 0
  proved require are_groups(positions, positions[positions.size - 1])
  claim result == zeros_in(positions, width, positions.size)

  var zeros = positions[0] >> width
  for i in 1..positions.size {
    proof zeros_are_few(positions, positions[positions.size - 1], width, i + 1)
    zeros +%= (positions[i] -% positions[i - 1] -% 1) >> width
  }

  zeros
}

// Moves to groups that are twice as large, and returns how many positions are left.
fn merge_pairs(edit positions: [u32]) -> Size {
  spec groups = old positions
  spec group_count = Int(groups[groups.size - 1])
  require positions.size > 0
  proved require group_count <= max_cells and are_groups(groups, group_count)
  claim result <= positions.size and are_groups(positions[..result], (group_count + 1) / 2)
  claim every i in 0..groups.size - 1 { positions[..result].has(groups[i] / 2) }

  var count: Size = 0, previous = u32.max_value()
  for i in 0..positions.size - 1 {
    invariant if i == 0 {
      previous == u32.max_value()
    } else {
      count > 0 and previous == positions[count - 1] and previous == groups[i - 1] / 2
    }

    group = positions[i] >> 1
    positions[count] = group
    count += Int(group != previous)
    previous = group
  }

  positions[count] = positions[positions.size - 1].ceil_div(2)
  count + 1
}
