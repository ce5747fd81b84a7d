// The bit writer, which writes a layer's fields and the codes for its gaps.

part of pages

simd fn write_layer(layer: Layer, positions: [u32], start: Writer, edit bytes: [u8]) -> Writer {
  spec groups = positions[..layer.gap_count]
  spec all = start.written(old bytes) + layer_bits(layer.listing(positions))
  proved require 0 < layer.gap_count <= positions.size
    and are_groups(groups, groups[groups.size - 1])
  proved require start.is_stored_in(bytes) and all.size / 8 + 8 <= bytes.size
  claim result.is_stored_in(bytes) and result.written(bytes) == all

  var writer = start, next = u64(0)
  writer.put(u64(layer.scale + 1), field_bits, edit bytes)
  writer.put(u64(layer.width), field_bits, edit bytes)
  spec header = writer.written(bytes)
  for i, position in positions[..layer.gap_count] {
    invariant writer.is_stored_in(bytes)
      and writer.written(bytes) == header + gap_codes(groups, layer.width, i)

    proof codes_only_grow(groups, layer.width, i + 1, groups.size)
    prove position - next == gap_before(groups, i)
    writer.put_code(u64(position) - next, layer.width, edit bytes)
    next = u64(position) + 1
  }

  writer
}

// The bits after the last whole byte are in `pending`, and have been stored as well.
data Writer { whole_bytes: Size = 0, pending: u64 = 0, pending_bits: Int where 0 <= it < 8 = 0 }

fn Writer.bit_count(self) -> Int { 8 * @whole_bytes + @pending_bits }

inline fn Writer.put_code(edit self, gap: u64, width: Field, edit bytes: [u8]) {
  spec before = (old self).written(old bytes)
  proved require gap <= u32.max_value() and @is_stored_in(bytes)
  proved require (before.size + rice_code(gap, width).size) / 8 + 8 <= bytes.size
  claim @is_stored_in(bytes) and @written(bytes) == before + rice_code(gap, width)

  var zeros = Int(gap >> width)
  while zeros > max_zeros {
    invariant @written(bytes) == before + zero_bits(Int(gap >> width) - zeros)

    @put(0, max_zeros, edit bytes)
    proof adds_zeros(Int(gap >> width) - zeros, max_zeros)
    zeros -= max_zeros
  }

  proof code_is_in_word(gap, width, zeros)
  proof adds_zeros(Int(gap >> width) - zeros, zeros)
  @put((((gap & ((u64(1) << width) - 1)) << 1) | 1) << zeros, zeros + 1 + width, edit bytes)
}

inline fn Writer.put(edit self, bits: u64, count: Int, edit bytes: [u8]) {
  require 0 <= count <= 56
  proved require bits >> count == 0 and @is_stored_in(bytes) and @whole_bytes + 8 <= bytes.size
  claim @is_stored_in(bytes)
  claim @written(bytes) == (old self).written(old bytes) + number_bits(bits, count)

  spec (before, earlier) = (self, bytes)
  proof joins_words(@pending, @pending_bits, bits, count)
  word = @pending | (bits << @pending_bits)
  bytes.store_le64(@whole_bytes, word)
  proof stores_bits(before, earlier, bytes, word, bits, count)

  filled = @pending_bits + count
  @whole_bytes += filled >> 3
  @pending = word >> (filled & 56)
  @pending_bits = filled & 7
}
