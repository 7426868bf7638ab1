part of bit_stream

spec fn is_split(bits: [Bool], number: Int, order: Int) -> Bool {
  high = number / pow2(order)
  low = number % pow2(order)
  number_bits(number, order) == quotient_bits(high) + field_bits(low, order)
    and quotient_bits(high).is_prefix_of(bits)
    and field_bits(low, order).is_prefix_of(bits[quotient_bits(high).size..])
    and 0 <= high < (1 << max_width) >> order
    and number == (high << order) + low
}

proof fn number_splits(bits: [Bool], number: Number, order: Order) {
  require number_bits(number, order).is_prefix_of(bits)
  claim is_split(bits, number, order)

  spelling.field_has_low_bits(number, order)
  pow2_is_shift(order)
}

proof fn unary_is_counted(reader: Reader, word: u64, zeros: Int) {
  require 0 <= zeros < 57, reader.is_at(unary_bits(zeros))
  require low_bits.is_buffer_at(word, reader.bytes, reader.at, 64 - (reader.at & 7))
  claim word.trailing_zeros() == zeros

  low_bits.buffer_has_number(word, reader.bytes, reader.at, 64 - (reader.at & 7), zeros + 1)
  spelling.bits_have_number(reader.bytes, reader.at, zeros + 1)
  spelling.power_of_two_is_unary(zeros)
  prove bits_between(reader.bytes, reader.at, reader.at + zeros + 1) == unary_bits(zeros)
  prove word & low_bits.low_mask(zeros + 1) == pow2(zeros)
  pow2_is_shift(zeros)
}

spec fn is_array_at(bits: [Bool], numbers: [Int]) -> Bool {
  width = spelling.bit_width(spelling.largest(numbers))
  size_bits = number_bits(numbers.size, 0)
  width_bits = number_bits(width, 2)
  fields = spelling.fields_bits(numbers, width)
  0 <= width <= max_width
    and array_bits(numbers) == size_bits + width_bits + fields
    and size_bits.is_prefix_of(bits)
    and width_bits.is_prefix_of(bits[size_bits.size..])
    and fields.is_prefix_of(bits[size_bits.size + width_bits.size..])
}

proof fn array_splits(bits: [Bool], numbers: Numbers) {
  require fits_array(numbers), array_bits(numbers.list).is_prefix_of(bits)
  claim is_array_at(bits, numbers.list)

  spelling.top_bit_is_below(spelling.largest(numbers.list), max_width)
}

proof fn array_holds(array: Array, numbers: [Int]) {
  require every number in numbers { number >= 0 }
  require array.size == numbers.size, array.width == spelling.bit_width(spelling.largest(numbers))
  require array.fields.rest() == spelling.fields_bits(numbers, array.width)
  claim array.holds(numbers)

  prove every i, number in numbers { array.item(i) == number } by {
    spelling.field_is_in_array(numbers, array.width, i)
  }
}

spec fn is_table_at(bits: [Bool], sections: [List<Bool>]) -> Bool {
  ends = spelling.ends_of(sections)
  table_bits(sections) == array_bits(ends) + spelling.joined(sections)
    and array_bits(ends).is_prefix_of(bits)
    and spelling.joined(sections).is_prefix_of(bits[array_bits(ends).size..])
    and (ends.last() else 0) == spelling.joined(sections).size
    and fits_array(Numbers { list: ends })
}

spec fn Table.has_at(self, sections: [List<Bool>], index: Int) -> Bool {
  start = (if index == 0 { some(0) } else { @ends.item(index - 1) }) else return false
  end = @ends.item(index) else return false
  0 <= start <= end <= @contents.remaining() and sections.get(index) == @contents.rest()[start..end]
}

spec fn Reader.has_bytes(self, written: [u8]) -> Bool {
  size_bits = number_bits(written.size, 0)
  start = (@at + size_bits.size + 7) / 8
  @is_at(size_bits)
    and @at + bytes_bits(written).size == 8 * (start + written.size)
    and @bytes.slice(start, start + written.size) == written
}

proof fn bytes_come_next(reader: Reader, written: [u8]) {
  require reader.is_aligned(), reader.is_at(bytes_bits(written))
  claim reader.has_bytes(written)

  start = (reader.at + number_bits(written.size, 0).size + 7) / 8
  spelling.same_bits_are_same_bytes(reader.bytes, start, written)
}
