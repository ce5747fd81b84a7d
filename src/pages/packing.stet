// The packer, which sends a page's guesses, and then as many layers as fit its allowance.

part of pages

// Whether these layers leave no cell with more confidence than the table gives it.
spec fn never_overstates(layers: [Listing], table: Table, readings: [u8]) -> Bool {
  every cell in 0..readings.size {
    confidence_after(layers, cell) <= table.confidence(readings[cell])
  }
}

// Whether these layers give every cell just the confidence that the table does.
spec fn keeps_all_detail(layers: [Listing], table: Table, readings: [u8]) -> Bool {
  every cell in 0..readings.size {
    confidence_after(layers, cell) == table.confidence(readings[cell])
  }
}

// Whether none of these layers is blurred, and each cell rises as far as it should by them.
spec fn is_exact(layers: [Listing], table: Table, readings: [u8]) -> Bool {
  (every layer in layers { layer.scale == 0 }) and every cell in 0..readings.size {
    confidence_after(layers, cell) == min(table.confidence(readings[cell]), layers.size)
  }
}

// Scratch space that's reused from page to page.
pub type Packer { positions: List<u32>, layers: List<u8> }

pub fn Packer.new() -> Packer { Packer { positions: [], layers: [] } }

// Fills `packed`, whose size is the allowance. Returns false if some detail was dropped.
pub fn Packer.pack(edit self, table: Table, readings: [u8], edit packed: [u8]) -> Bool {
  require readings.size % 8 == 0, readings.size <= max_cells, readings.size / 8 <= packed.size
  claim never panics
  claim terminates
  claim every cell in 0..readings.size {
    has_one_for(packed, cell) == (table.guess(readings[cell]) == 1)
  }

  claim layers_in(packed, table.top_confidence(), readings.size) is some(layers)
    and never_overstates(layers, table, readings)
    and result == keeps_all_detail(layers, table, readings)

  claim if packed.size >= full_size(readings.size) { result }

  guess_bytes = readings.size / 8
  pack_guesses(table, readings, edit packed[..guess_bytes])
  @pack_layers(table, readings, edit packed[guess_bytes..])
}

simd fn pack_guesses(table: Table, readings: [u8], edit guesses: [u8]) {
  require readings.size == 8 * guesses.size
  claim every cell in 0..readings.size {
    has_one_for(guesses, cell) == (table.guess(readings[cell]) == 1)
  }

  boundary = u8(table.guess_boundary())
  flip = if table.low_bit == 1 { u64.max_value() } else { 0 }
  for word in 0..guesses.size / 8 {
    // Each word leaves the earlier guesses alone.
    invariant every cell in 0..64 * word {
      has_one_for(guesses, cell) == (table.guess(readings[cell]) == 1)
    }

    block = readings[64 * word..64 * word + 64]
    bits = masks.bitmask_x64(k => block[k] >= boundary) ^ flip
    prove every k in 0..64 {
      has_bit(bits, k) == (table.guess(readings[64 * word + k]) == 1)
    }

    store_guesses(edit guesses, word, bits)
  }

  for at in guesses.size / 8 * 8..guesses.size {
    guesses[at] = guess_byte(table, readings[8 * at..8 * at + 8])
  }
}

inline fn store_guesses(edit guesses: [u8], word: Size, bits: u64) {
  require 8 * word + 8 <= guesses.size
  claim guesses[..8 * word] == (old guesses)[..8 * word]
  claim every cell in 64 * word..64 * word + 64 {
    has_one_for(guesses, cell) == has_bit(bits, cell - 64 * word)
  }

  guesses.store_le64(8 * word, bits)
}

fn guess_byte(table: Table, readings: [u8]) -> u8 {
  require readings.size == 8
  claim every k in 0..8 { has_bit(result, k) == (table.guess(readings[k]) == 1) }

  var byte = u8(0)
  for k in 0..8 { byte |= u8(table.guess(readings[k])) << k }
  byte
}

fn Packer.pack_layers(edit self, table: Table, readings: [u8], edit room: [u8]) -> Bool {
  proved require readings.size <= max_cells
  claim read_layers(room, 0, table.top_confidence(), readings.size, []) is some(layers)
    and never_overstates(layers, table, readings)
    and result == keeps_all_detail(layers, table, readings)

  claim if 8 * room.size >= 3 * longest_layer(readings.size) { result }

  // Both have slack, since they're written several items at a time.
  @positions.grow_to(readings.size + 8, 0)
  @layers.grow_to(full_size(readings.size) + 8, 0)

  var writer = Writer {}, is_whole = true
  spec var sent: [Listing] = []
  for confidence in 0..table.top_confidence() {
    invariant is_whole and sent.size == confidence and is_exact(sent, table, readings)
    invariant are_layers(sent, table.top_confidence(), readings.size)
    invariant writer.is_stored_in(@layers) and writer.written(@layers) == all_layer_bits(sent)
    invariant writer.bit_count() <= min(8 * room.size, confidence * longest_layer(readings.size))

    count = find_cells(table, confidence, readings, edit @positions)
    @positions[count] = u32(readings.size)
    spec cells = cells_with(table, confidence, readings, readings.size) + [readings.size]
    proof found_cells_are_groups(table, confidence, readings, readings.size)
    prove @positions[..count + 1] == cells
    prove (confidence + 1) * longest_layer(readings.size) <= 3 * longest_layer(readings.size) by {
      cases confidence
    }

    fitted = fit_layer(edit @positions[..count + 1], 8 * room.size - writer.bit_count())
    layer = fitted else {
      is_whole = none_above(table, confidence, readings)
      break
    }

    spec listing = layer.listing(@positions)
    prove listing == layer.listing(@positions[..count + 1])
    writer = write_layer(layer, @positions, writer, edit @layers)
    proof adds_safe_layer(sent, listing, table, readings)
    spec sent = sent + [listing]
    if layer.scale > 0 {
      groups = @positions[..layer.gap_count]
      is_whole = blurs_nothing(table, confidence, readings, groups, layer.scale)
        and none_above(table, confidence + 1, readings)
      break
    }
  }

  used = writer.bit_count().ceil_div(8)
  room[..used].copy_from(@layers[..used])
  room[used..].fill(0)
  proof copies_and_pads(writer, @layers, room)
  proof page_format.layers_read_back(room, table.top_confidence(), readings.size, sent)
  is_whole
}

// Whether the table gives none of these readings more than this confidence.
fn none_above(table: Table, confidence: Confidence, readings: [u8]) -> Bool {
  confidence >= table.top_confidence()
    or readings.all(reading => table.confidence(reading) <= confidence)
}

// Whether every cell in these groups can be held at this confidence without losing any of its own.
fn blurs_nothing(
  table: Table,
  confidence: Confidence,
  readings: [u8],
  groups: [u32],
  scale: Scale,
) -> Bool {
  claim result == every cell in 0..readings.size {
    if groups.any(group => group == cell >> scale) {
      table.confidence(readings[cell]) <= confidence
    }
  }

  for group in groups {
    start = min(Int(group) << scale, readings.size)
    if not none_above(table, confidence, readings[start..].first_items(1 << scale)) { return false }
  }

  true
}
