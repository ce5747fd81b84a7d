// The format at the top of pages.stet, in words that claims can use. None of this is ever run.
//
// The packer is proved to write `layer_bits` for each layer, and the unpacker to do what
// `read_layers` does. `layers_read_back` joins the two.

import cursor/low_bits { bit_at, number_at }

part proofs/page_format

// What a layer says. `groups` has the listed groups in order, and then the page's count of groups.
pub spec data Listing { scale: Int, width: Int, groups: List<Int> }
  where 0 <= scale < 31 and 0 <= width < 32

pub spec fn Listing.lists(self, cell: Int) -> Bool { @groups.has(cell >> @scale) }

// Every cell starts at confidence 0, and only rises when a layer passes over its whole group.
pub spec fn confidence_after(layers: [Listing], cell: Int) -> Int {
  claim 0 <= result <= layers.size

  last = layers.last() else return 0
  before = confidence_after(layers[..layers.size - 1], cell)
  if before == layers.size - 1 and not last.lists(cell) { before + 1 } else { before }
}

pub spec fn count_groups(cell_count: Int, scale: Int) -> Int {
  require 0 <= scale < 31

  (cell_count + (1 << scale) - 1) >> scale
}

// Whether these are in order, with no repeats, and the last is the page's end.
pub spec fn are_groups(groups: [Int], group_count: Int) -> Bool {
  groups.size > 0
    and groups[groups.size - 1] == group_count
    and (every i in 0..groups.size - 1 { groups[i] < group_count })
    and (every i in 0..groups.size { gap_before(groups, i) >= 0 })
}

// No more than `top` layers are sent, and only the last may be blurred.
pub spec fn are_layers(layers: [Listing], top: Int, cell_count: Int) -> Bool {
  layers.size <= top
    and (every i in 0..layers.size - 1 { layers[i].scale == 0 })
    and (every layer in layers {
      are_groups(layer.groups, count_groups(cell_count, layer.scale))
    })
}

// Writing.

pub spec fn gap_before(groups: [Int], i: Int) -> Int {
  require 0 <= i < groups.size

  if i == 0 { groups[0] } else { groups[i] - groups[i - 1] - 1 }
}

pub spec fn number_bits(number: Int, count: Int) -> [Int] {
  claim result.size == max(count, 0)

  if count <= 0 { [] } else { [number % 2] + number_bits(number / 2, count - 1) }
}

pub spec fn zero_bits(count: Int) -> [Int] {
  claim result.size == max(count, 0) and every bit in result { bit == 0 }

  if count <= 0 { [] } else { zero_bits(count - 1) + [0] }
}

pub spec fn rice_code(gap: Int, width: Int) -> [Int] {
  require 0 <= width < 32

  zero_bits(gap >> width) + [1] + number_bits(gap, width)
}

// The codes for the first `count` gaps.
pub spec fn gap_codes(groups: [Int], width: Int, count: Int) -> [Int] {
  require 0 <= width < 32, 0 <= count <= groups.size

  if count == 0 { return [] }
  gap_codes(groups, width, count - 1) + rice_code(gap_before(groups, count - 1), width)
}

pub spec fn layer_bits(layer: Listing) -> [Int] {
  number_bits(layer.scale + 1, 5)
    + number_bits(layer.width, 5)
    + gap_codes(layer.groups, layer.width, layer.groups.size)
}

pub spec fn all_layer_bits(layers: [Listing]) -> [Int] {
  last = layers.last() else return []
  all_layer_bits(layers[..layers.size - 1]) + layer_bits(last)
}

pub spec fn holds_bits(bytes: [u8], at: Int, bits: [Int]) -> Bool {
  0 <= at
    and at + bits.size <= 8 * bytes.size
    and every i in 0..bits.size { bit_at(bytes, at + i) == bits[i] }
}

pub spec fn is_padding(bytes: [u8], at: Int) -> Bool {
  every i in at..8 * bytes.size { bit_at(bytes, i) == 0 }
}

// Reading. These give none for a damaged page.

// The number of zeros before the next one, or before the end.
pub spec fn zeros_at(bytes: [u8], at: Int) -> Int {
  decreases 8 * bytes.size - at
  claim result >= 0

  if at >= 8 * bytes.size or bit_at(bytes, at) == 1 { 0 } else { 1 + zeros_at(bytes, at + 1) }
}

// Returns the group that the code at `at` reaches from `next`, and the bit after that code.
pub spec fn read_code(bytes: [u8], at: Int, width: Int, next: Int) -> (Int, Int) {
  require 0 <= width < 32
  claim result.0 >= next and result.1 > at

  zeros = zeros_at(bytes, at)
  (next + (zeros << width) + number_at(bytes, at + zeros + 1, width), at + zeros + 1 + width)
}

pub spec fn next_group(groups: [Int]) -> Int {
  if groups.size == 0 { 0 } else { groups[groups.size - 1] + 1 }
}

// Returns a layer's groups and the bit after it, given the groups that came before `at`.
pub spec fn read_groups(
  bytes: [u8],
  at: Int,
  width: Int,
  group_count: Int,
  groups: [Int],
) -> ([Int], Int)? {
  require 0 <= width < 32
  decreases 8 * bytes.size - at

  (group, end) = read_code(bytes, at, width, next_group(groups))
  if end > 8 * bytes.size or group > group_count { return none }
  if group == group_count { return (groups + [group], end) }
  read_groups(bytes, end, width, group_count, groups + [group])
}

// Returns a page's layers, given those that came before `at`.
pub spec fn read_layers(
  bytes: [u8],
  at: Int,
  top: Int,
  cell_count: Int,
  layers: [Listing],
) -> [Listing]? {
  decreases top - layers.size

  (scale, width) = (number_at(bytes, at, 5) - 1, number_at(bytes, at + 5, 5))
  if layers.size >= top or (layers.last() is some(last) and last.scale > 0) or scale < 0 {
    return if is_padding(bytes, at) { layers } else { none }
  }

  (groups, end) = try read_groups(bytes, at + 10, width, count_groups(cell_count, scale), [])
  read_layers(bytes, end, top, cell_count, layers + [Listing { scale, width, groups }])
}

// Whatever layers are written, they're the ones that are read.
pub proof fn layers_read_back(bytes: [u8], top: Int, cell_count: Int, layers: [Listing]) {
  require are_layers(layers, top, cell_count)
  require holds_bits(bytes, 0, all_layer_bits(layers))
  require is_padding(bytes, all_layer_bits(layers).size)
  claim read_layers(bytes, 0, top, cell_count, []) == layers

  reads_first_layers(bytes, top, cell_count, layers)
  reads_zero(bytes, all_layer_bits(layers).size, 5)
}
