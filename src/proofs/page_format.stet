// Why reading undoes writing, from a single number up to a page's layers.

part of page_format

pub proof fn holds_both(bytes: [u8], at: Int, first: [Int], second: [Int]) {
  claim holds_bits(bytes, at, first + second)
    == (holds_bits(bytes, at, first) and holds_bits(bytes, at + first.size, second))
}

proof fn reads_zero(bytes: [u8], at: Int, count: Int) {
  require is_padding(bytes, at)
  decreases count
  claim number_at(bytes, at, count) == 0

  if count > 0 { reads_zero(bytes, at + 1, count - 1) }
}

proof fn reads_number(bytes: [u8], at: Int, number: Int, count: Int) {
  require 0 <= number, 0 <= count < 32, holds_bits(bytes, at, number_bits(number, count))
  decreases count
  claim ((number >> count) << count) + number_at(bytes, at, count) == number

  if count > 0 { reads_number(bytes, at + 1, number / 2, count - 1) }
}

pub proof fn skips_zeros(bytes: [u8], at: Int, count: Int) {
  require 0 <= count, at + count <= 8 * bytes.size
  require every i in at..at + count { bit_at(bytes, i) == 0 }
  decreases count
  claim zeros_at(bytes, at) == count + zeros_at(bytes, at + count)

  if count > 0 { skips_zeros(bytes, at + 1, count - 1) }
}

proof fn reads_code(bytes: [u8], at: Int, width: Int, next: Int, gap: Int) {
  require 0 <= width < 32, 0 <= gap, holds_bits(bytes, at, rice_code(gap, width))
  claim read_code(bytes, at, width, next) == (next + gap, at + rice_code(gap, width).size)

  zeros = gap >> width
  skips_zeros(bytes, at, zeros)
  reads_number(bytes, at + zeros + 1, gap, width)
}

proof fn reads_first_groups(
  bytes: [u8],
  at: Int,
  width: Int,
  group_count: Int,
  groups: [Int],
  count: Int,
) {
  require 0 <= width < 32, 0 <= count <= groups.size, are_groups(groups, group_count)
  require holds_bits(bytes, at, gap_codes(groups, width, count))
  decreases count

  spec end = at + gap_codes(groups, width, count).size
  claim read_groups(bytes, at, width, group_count, [])
    == if count == groups.size {
      some((groups, end))
    } else {
      read_groups(bytes, end, width, group_count, groups[..count])
    }

  if count > 0 {
    (earlier, gap) = (gap_codes(groups, width, count - 1), gap_before(groups, count - 1))
    reads_first_groups(bytes, at, width, group_count, groups, count - 1)
    reads_code(bytes, at + earlier.size, width, next_group(groups[..count - 1]), gap)
  }
}

proof fn reads_layer(bytes: [u8], at: Int, group_count: Int, layer: Listing) {
  require are_groups(layer.groups, group_count), holds_bits(bytes, at, layer_bits(layer))
  claim number_at(bytes, at, 5) == layer.scale + 1 and number_at(bytes, at + 5, 5) == layer.width
  claim read_groups(bytes, at + 10, layer.width, group_count, [])
    == some((layer.groups, at + layer_bits(layer).size))

  (scale_bits, width_bits) = (number_bits(layer.scale + 1, 5), number_bits(layer.width, 5))
  holds_both(
    bytes,
    at,
    scale_bits + width_bits,
    gap_codes(layer.groups, layer.width, layer.groups.size),
  )
  reads_number(bytes, at, layer.scale + 1, 5)
  reads_first_groups(bytes, at + 10, layer.width, group_count, layer.groups, layer.groups.size)
}

proof fn reads_first_layers(bytes: [u8], top: Int, cell_count: Int, layers: [Listing]) {
  require are_layers(layers, top, cell_count), holds_bits(bytes, 0, all_layer_bits(layers))
  decreases layers.size
  claim read_layers(bytes, 0, top, cell_count, [])
    == read_layers(bytes, all_layer_bits(layers).size, top, cell_count, layers)

  if layers.last() is some(last) {
    earlier = layers[..layers.size - 1]
    reads_first_layers(bytes, top, cell_count, earlier)
    reads_layer(bytes, all_layer_bits(earlier).size, count_groups(cell_count, last.scale), last)
  }
}
