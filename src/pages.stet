// Packs a page of readings into a fixed number of bytes, and unpacks it.
//
// Bits fill each byte lowest first. A packed page has:
//
//   the guesses   one bit for each cell
//   the layers    one for each confidence below the top, from 0 up, and not aligned to bytes
//   the padding   zeros, up to the allowance
//
// A layer divides the page into groups of 2^scale cells, and lists each group that has a cell of
// the layer's confidence. It has scale + 1 in 5 bits, a width in 5 bits, and then the gap before
// each listed group, which is the number of groups passed over. One more gap reaches the page's
// end. A gap g is a Rice code: g >> width zeros, a one, and the low `width` bits of g.
//
// Scale 0 is exact. If that doesn't fit, the layer is blurred to the finest scale that does, or
// left out if none does, and no layers follow it. That's safe because every cell starts at
// confidence 0, and only rises when a layer passes over its whole group. So a doubtful cell may
// cast doubt on its neighbors, but is never taken for a confident one.
//
// This file has the format's sizes and terms, and the code is in the parts in pages/. For each
// layer, packing.stet calls on finding.stet, blurring.stet and writing.stet in turn, and
// unpacking.stet reads the page back. A file in proofs/ has the lemmas for the part with the same
// name.

import masks
import cursor/low_bits { bit_at, number_at }
import ./page_format {
  Listing, all_layer_bits, are_groups, are_layers, confidence_after, count_groups, gap_before,
  gap_codes, holds_bits, is_padding, layer_bits, next_group, number_bits, read_code, read_groups,
  read_layers, rice_code, zero_bits, zeros_at,
}
import ./tables { Bit, Confidence, Table }

part pages/packing, pages/finding, pages/blurring, pages/writing, pages/unpacking
part proofs/finding, proofs/blurring, proofs/writing, proofs/unpacking

// The most cells in a page. With no more, a scale and a width each fit in their field.
pub const max_cells = 1 << 30

const field_bits = 5
type Field = Int where 0 <= it < 1 << field_bits
type Scale = Int where 0 <= it < (1 << field_bits) - 1

// The most zeros of a code that are handled at once, so that they and the rest of it fit in a word.
const max_zeros = 24

// Returns an allowance that any page of this many cells fits with all of its detail. No layer is
// longer than it would be at width 0, which takes a bit for each cell and one for the end.
pub fn full_size(cell_count: Size) -> Size {
  (cell_count + 3 * (2 * field_bits + cell_count + 1)).ceil_div(8)
}

// An unpacked cell is a byte, with the guess in its lowest bit and the confidence above that.
pub fn cell_byte(guess: Bit, confidence: Confidence) -> u8 { u8(2 * confidence + guess) }

// How many different bytes a cell can arrive as.
pub const cell_byte_count = 2 * tables.confidence_count

// The guess that a packed page holds for a cell.
spec fn has_one_for(packed: [u8], cell: Int) -> Bool { has_bit(packed[cell / 8], cell % 8) }

// The layers of a packed page, or none if it's damaged.
spec fn layers_in(packed: [u8], top: Int, cell_count: Int) -> [Listing]? {
  require 0 <= cell_count <= 8 * packed.size

  read_layers(packed[cell_count / 8..], 0, top, cell_count, [])
}
