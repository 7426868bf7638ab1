part of shape

pub proof fn longer_code_has_index(code: [Bool], longer: [Bool], start: Int, width: Int) {
  require code.is_prefix_of(longer), width <= max(code.size - start, 0)
  decreases width
  claim index_at(longer, start, width) == index_at(code, start, width)

  if width > 0 { longer_code_has_index(code, longer, start, width - 1) }
}

pub proof fn longer_code_walks(
  shape: Shape,
  code: [Bool],
  longer: [Bool],
  size: Int,
  slots: [u32],
) {
  require code.is_prefix_of(longer)
  decreases slots.size
  claim if shape.walk(code, size, slots) is some(place) { shape.walk(longer, size, slots) == place }

  if slots.size > 0 and shape.walk(code, size, slots[..slots.size - 1]) is some(before) {
    longer_code_walks(shape, code, longer, size, slots[..slots.size - 1])
  }
}

pub proof fn bits_add_up(shape: Shape, opening_count: Int, symbol_count: Int) {
  spec ons = (symbol_count + Int(opening_count % 2 == 0)) / 2

  require opening_count >= 0, symbol_count >= 0
  decreases symbol_count

  claim shape.bit_count(opening_count, symbol_count)
    == ons * shape.symbol_width(true) + (symbol_count - ons) * shape.symbol_width(false)

  if symbol_count > 0 { bits_add_up(shape, opening_count, symbol_count - 1) }
}

pub proof fn bits_grow(shape: Shape, opening_count: Int, fewer: Int, symbol_count: Int) {
  require fewer <= symbol_count
  decreases symbol_count - fewer
  claim shape.bit_count(opening_count, fewer) <= shape.bit_count(opening_count, symbol_count)

  if fewer < symbol_count { bits_grow(shape, opening_count, fewer, symbol_count - 1) }
}

// A walk passes each of its earlier places, and never goes back a frame.
pub proof fn walk_passes(shape: Shape, code: [Bool], size: Int, slots: [u32], count: Int) {
  require 0 <= count <= slots.size
  decreases slots.size
  claim if shape.walk(code, size, slots) is some(end) {
    shape.walk(code, size, slots[..count]) is some(place) and place.played <= end.played
  }

  if count < slots.size {
    walk_passes(shape, code, size, slots[..slots.size - 1], count)
  }
}
