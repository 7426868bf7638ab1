part of spelling

pub proof fn field_has_its_value(value: Int, width: Int) {
  require 0 <= width, 0 <= value < pow2(width)

  about field_bits(value, width)

  decreases width

  claim value_of(field_bits(value, width)) == value

  if width > 0 { field_has_its_value(value / 2, width - 1) }
}

pub proof fn value_has_its_field(bits: [Bool]) {
  decreases bits.size
  claim field_bits(value_of(bits), bits.size) == bits

  if bits.size > 0 { value_has_its_field(bits[1..]) }
}

pub proof fn bits_have_number(bytes: [u8], start: Int, count: Int) {
  require count >= 0
  decreases count
  claim value_of(bits_between(bytes, start, start + count)) == number_at(bytes, start, count)

  if count > 0 { bits_have_number(bytes, start + 1, count - 1) }
}

pub proof fn field_has_low_bits(value: Int, width: Int) {
  require value >= 0
  decreases width
  claim field_bits(value % pow2(width), width) == field_bits(value, width)

  if width > 0 { field_has_low_bits(value / 2, width - 1) }
}

pub proof fn field_splits(value: Int, low: Int, high: Int) {
  require value >= 0, low >= 0, high >= 0
  decreases low
  claim field_bits(value, low + high)
    == field_bits(value, low) + field_bits(value / pow2(low), high)

  if low > 0 { field_splits(value / 2, low - 1, high) }
}

pub proof fn power_of_two_is_unary(zeros: Int) {
  require zeros >= 0
  decreases zeros
  claim field_bits(pow2(zeros), zeros + 1) == unary_bits(zeros)

  if zeros > 0 { power_of_two_is_unary(zeros - 1) }
}

pub proof fn top_bit_is(number: Int, bit: Int) {
  require bit >= 0, pow2(bit) <= number < 2 * pow2(bit)
  decreases bit
  claim top_bit(number) == bit

  if bit > 0 { top_bit_is(number / 2, bit - 1) }
}

pub proof fn top_bit_is_below(number: Int, width: Int) {
  require width > 0, number < pow2(width)
  decreases width
  claim top_bit(number) < width

  if width > 1 { top_bit_is_below(number / 2, width - 1) }
}

pub proof fn field_is_in_array(numbers: [Int], width: Int, index: Int) {
  require width >= 0, 0 <= index < numbers.size
  decreases numbers.size
  claim 0 <= index * width and index * width + width <= numbers.size * width
  claim fields_bits(numbers, width)[index * width..index * width + width]
    == field_bits(numbers[index], width)

  if index < numbers.size - 1 { field_is_in_array(numbers[..numbers.size - 1], width, index) }
}

pub proof fn byte_is_a_field(bytes: [u8], at: Int) {
  require 0 <= at < bytes.size
  claim bits_between(bytes, 8 * at, 8 * at + 8) == field_bits(bytes[at], 8)
}

pub proof fn field_has_bit(value: Int, width: Int, index: Int) {
  require value >= 0, 0 <= index < width
  decreases index
  claim field_bits(value, width)[index] == (value / pow2(index) % 2 == 1)

  if index > 0 { field_has_bit(value / 2, width - 1, index - 1) }
}

pub proof fn same_bits_are_same_bytes(whole: [u8], start: Int, part: [u8]) {
  require 0 <= start, start + part.size <= whole.size
  require bits_between(whole, 8 * start, 8 * (start + part.size))
    == bits_between(part, 0, 8 * part.size)
  claim whole[start..start + part.size] == part

  prove every i, byte in part { whole[start + i] == byte } by {
    byte_is_a_field(part, i)
    byte_is_a_field(whole, start + i)
  }
}

pub spec fn are_no_longer(short: [List<Bool>], long: [List<Bool>]) -> Bool {
  short.size == long.size and every i, section in short { section.size <= long[i].size }
}

pub proof fn shorter_sections_make_shorter_table(short: [List<Bool>], long: [List<Bool>]) {
  claim if are_no_longer(short, long) { table_bits(short).size <= table_bits(long).size }

  if are_no_longer(short, long) {
    shorter_sections_end_sooner(short, long)
    last_end_is_largest(short)
    (narrow, wide) = (bit_width(joined(short).size), bit_width(joined(long).size))
    top_bit_grows(joined(short).size, joined(long).size)
    width_bits_grow(narrow, wide)
  }
}

proof fn shorter_sections_end_sooner(short: [List<Bool>], long: [List<Bool>]) {
  require are_no_longer(short, long)
  decreases short.size
  claim joined(short).size <= joined(long).size

  if short.size > 0 {
    shorter_sections_end_sooner(short[..short.size - 1], long[..long.size - 1])
  }
}

proof fn last_end_is_largest(sections: [List<Bool>]) {
  claim largest(ends_of(sections)) == joined(sections).size
}

proof fn top_bit_grows(small: Int, large: Int) {
  require small <= large
  decreases small
  claim top_bit(small) <= top_bit(large)

  if small > 1 { top_bit_grows(small / 2, large / 2) }
}

proof fn width_bits_grow(narrow: Int, wide: Int) {
  require 0 <= narrow <= wide
  claim number_bits(narrow, 2).size <= number_bits(wide, 2).size

  top_bit_grows(narrow / 4 - 3, wide / 4 - 3)
}
