// Terms and lemmas for the proof that `fit_layer` lists every doubtful cell however far it blurs,
// and that its layer has the size that was worked out for it.

part of pages

// Whether `groups` has the group of each of `cells`, and at scale 0 no other. Both end with the
// page's end.
spec fn covers(groups: [Int], cells: [Int], scale: Scale) -> Bool {
  cells.size > 0
    and are_groups(groups, count_groups(cells[cells.size - 1], scale))
    and (every i in 0..cells.size - 1 { groups[..groups.size - 1].has(cells[i] >> scale) })
    and (if scale == 0 { groups == cells })
}

proof fn halves_groups(cell_count: Size, scale: Scale) {
  require cell_count <= max_cells, count_groups(cell_count, scale) > 1
  claim scale < 30
    and count_groups(cell_count, scale + 1) == (count_groups(cell_count, scale) + 1) / 2
}

proof fn halves_group(cell: Int, scale: Scale) {
  require cell >> scale >= 0
  claim (cell >> scale) / 2 == cell >> (scale + 1)
}

proof fn covers_when_merged(groups: [Int], merged: [Int], cells: [Int], scale: Scale) {
  require scale < 30, covers(groups, cells, scale)
  require every group in groups { group >= 0 }
  require are_groups(merged, count_groups(cells[cells.size - 1], scale + 1))
  require count_groups(cells[cells.size - 1], scale + 1) == (groups[groups.size - 1] + 1) / 2
  require every i in 0..groups.size - 1 { merged.has(groups[i] / 2) }
  claim covers(merged, cells, scale + 1)

  prove every i in 0..cells.size - 1 { merged[..merged.size - 1].has(cells[i] >> (scale + 1)) } by {
    halves_group(cells[i], scale)
  }
}

// How many zeros the first `count` codes begin with in all.
spec fn zeros_in(groups: [Int], width: Field, count: Int) -> Int {
  require 0 <= count <= groups.size

  if count == 0 { return 0 }
  zeros_in(groups, width, count - 1) + (gap_before(groups, count - 1) >> width)
}

proof fn zeros_are_few(groups: [Int], group_count: Int, width: Field, count: Int) {
  require are_groups(groups, group_count), 1 <= count <= groups.size
  decreases count

  spec zeros = zeros_in(groups, width, count)
  claim 0 <= zeros and zeros * (if width == 0 { 1 } else { 2 }) <= groups[count - 1] - (count - 1)
  claim gap_codes(groups, width, count).size == count * (1 + width) + zeros

  if count > 1 { zeros_are_few(groups, group_count, width, count - 1) }
}

// A width that suits the mean gap is never worse than width 0.
proof fn codes_are_short(groups: [Int], group_count: Int, width: Field) {
  require are_groups(groups, group_count)
  require width == 0 or groups.size << width <= group_count - (groups.size - 1)
  claim gap_codes(groups, width, groups.size).size <= group_count + 1

  zeros_are_few(groups, group_count, width, groups.size)
}

// A cell only rises past a confidence if it's in no listed group, and so doesn't have it.
proof fn adds_safe_layer(sent: [Listing], layer: Listing, table: Table, readings: [u8]) {
  spec cells = cells_with(table, sent.size, readings, readings.size) + [readings.size]
  spec top = table.top_confidence()

  require sent.size < top, are_layers(sent, top, readings.size), is_exact(sent, table, readings)
  require covers(layer.groups, cells, layer.scale)

  claim are_layers(sent + [layer], top, readings.size)
  claim never_overstates(sent + [layer], table, readings)
  claim if layer.scale == 0 { is_exact(sent + [layer], table, readings) }

  found_cells_are_groups(table, sent.size, readings, readings.size)
}
