// Terms and lemmas for the proof that a Writer stores the bits that the format says.

part of pages

spec fn first_bits(bytes: [u8], count: Int) -> [Int] {
  opaque

  require count >= 0
  claim result.size == count and every i in 0..count { result[i] == bit_at(bytes, i) }

  if count == 0 { [] } else { first_bits(bytes, count - 1) + [bit_at(bytes, count - 1)] }
}

// All the bits so far.
spec fn Writer.written(self, bytes: [u8]) -> [Int] {
  first_bits(bytes, 8 * @whole_bytes + @pending_bits)
}

// Whether the last byte, if it's partly filled, has the pending bits and only zeros above them.
spec fn Writer.is_stored_in(self, bytes: [u8]) -> Bool {
  @pending >> @pending_bits == 0
    and (@pending_bits == 0 or (@whole_bytes < bytes.size and bytes[@whole_bytes] == @pending))
}

proof fn number_has_bits(number: u64, count: Int) {
  require 0 <= count <= 64
  decreases count
  claim every k in 0..count { number_bits(number, count)[k] == Int(has_bit(number, k)) }

  if count > 0 {
    number_has_bits(number / 2, count - 1)
    prove every k in 1..64 { has_bit(number, k) == has_bit(number / 2, k - 1) }
  }
}

proof fn joins_words(pending: u64, pending_bits: Int, bits: u64, count: Int) {
  require 0 <= pending_bits < 8, 0 <= count <= 56, pending >> pending_bits == 0, bits >> count == 0

  spec word = pending | (bits <<% pending_bits)
  spec filled = pending_bits + count
  claim bits << pending_bits == bits <<% pending_bits
  claim (word >> (filled & 56)) >> (filled & 7) == 0 and word >> (filled & 56) < 128
}

proof fn stores_bits(writer: Writer, before: [u8], after: [u8], word: u64, bits: u64, count: Int) {
  spec at = writer.whole_bytes
  spec start = 8 * at + writer.pending_bits

  require 0 <= count <= 56,
    writer.is_stored_in(before),
    word == writer.pending | (bits <<% writer.pending_bits)
  require at + 8 <= after.size,
    before.size == after.size,
    before[..at] == after[..at],
    after.load_le64(at) == word

  claim first_bits(after, start + count) == first_bits(before, start) + number_bits(bits, count)

  low_bits.load_matches(after, at)
  number_has_bits(bits, count)

  prove every i in 8 * at..start { bit_at(after, i) == bit_at(before, i) }
}

proof fn adds_zeros(first: Size, more: Size) {
  require more <= 64
  claim zero_bits(first) + zero_bits(more) == zero_bits(first + more)
  claim number_bits(0, more) == zero_bits(more)
}

proof fn code_is_in_word(gap: u64, width: Field, zeros: Int) {
  require 0 <= zeros <= max_zeros

  spec low = gap & ((u64(1) <<% width) -% 1)
  spec word = ((low <<% 1) | 1) <<% zeros
  spec count = zeros + 1 + width
  claim word >> count == 0 and word == ((low <<% 1) | 1) << zeros
  claim number_bits(word, count) == zero_bits(zeros) + [1] + number_bits(gap, width)

  number_has_bits(word, count)
  number_has_bits(gap, width)
}

proof fn codes_only_grow(groups: [Int], width: Field, fewer: Int, more: Int) {
  require 0 <= fewer <= more <= groups.size
  decreases more
  claim gap_codes(groups, width, fewer).size <= gap_codes(groups, width, more).size

  if fewer < more { codes_only_grow(groups, width, fewer, more - 1) }
}

proof fn copies_and_pads(writer: Writer, bytes: [u8], room: [u8]) {
  spec count = writer.bit_count()
  spec used = count.ceil_div(8)

  require writer.is_stored_in(bytes), used <= bytes.size, used <= room.size
  require room[..used] == bytes[..used], every at in used..room.size { room[at] == 0 }

  claim holds_bits(room, 0, writer.written(bytes)) and is_padding(room, count)
}
