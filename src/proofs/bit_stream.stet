part of bit_stream

spec fn is_split(bits: [Bool], number: Int, order: Int) -> Bool {
  high = number / pow2(order)
  low = number % pow2(order)
  number_bits(number, order) == quotient_bits(high) + field_bits(low, order)
    and quotient_bits(high).is_prefix_of(bits)
    and field_bits(low, order).is_prefix_of(bits[quotient_bits(high).size..])
    and 0 <= high < (1 << max_width) >> order
    and number == (high << order) + low
}

proof fn number_splits(bits: [Bool], number: Number, order: Order) {
  require number_bits(number, order).is_prefix_of(bits)
  claim is_split(bits, number, order)

  spelling.field_has_low_bits(number, order)
  pow2_is_shift(order)
}

proof fn unary_is_counted(reader: Reader, word: u64, zeros: Int) {
  require 0 <= zeros < 57, reader.is_at(unary_bits(zeros))
  require low_bits.is_buffer_at(word, reader.bytes, reader.at, 64 - (reader.at & 7))
  claim word.trailing_zeros() == zeros

  low_bits.buffer_has_number(word, reader.bytes, reader.at, 64 - (reader.at & 7), zeros + 1)
  spelling.bits_have_number(reader.bytes, reader.at, zeros + 1)
  spelling.power_of_two_is_unary(zeros)
  prove bits_between(reader.bytes, reader.at, reader.at + zeros + 1) == unary_bits(zeros)
  prove word & low_bits.low_mask(zeros + 1) == pow2(zeros)
  pow2_is_shift(zeros)
}
