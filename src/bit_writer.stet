// Writes what bit_stream reads.

part proofs/bit_writer

import cursor/low_bits
import ./bit_stream { Number, Order, Width, unary_limit, width_of }
import ./spelling {
  array_bits, fields_bits, sized_bits, table_bits, bits_between, field_bits, number_bits,
  quotient_bits, unary_bits, value_of,
}

pub type Writer { bits: low_bits.Writer }

pub spec fn Writer.written(self) -> List<Bool> { bits_in(@bits) }

pub fn Writer.new() -> Writer {
  claim result.written() == []

  Writer { bits: low_bits.Writer.new() }
}

// Writes the low bits of the value.
inline fn Writer.put(edit self, value: Size, width: Int) {
  require 0 <= width <= 32
  claim @written() == old @written() + field_bits(value, width)

  spec before = @bits
  @bits.put(value, width)
  proof put_adds_field(before, @bits, value, width)
}

// Returns how many bits have been written.
pub fn Writer.size(self) -> Size {
  claim result == @written().size

  8 * @bits.out.size + @bits.pending
}

pub fn Writer.field(edit self, value: Number, width: Width) {
  require value >> width == 0
  claim @written() == old @written() + field_bits(value, width)

  @put(value, min(width, 32))
  if width > 32 {
    @put(value >> 32, width - 32)
    proof spelling.field_splits(value, 32, width - 32)
  }
}

pub fn Writer.flag(edit self, flag: Bool) {
  claim @written() == old @written() + [flag]

  @put(Int(flag), 1)
}

pub fn Writer.number(edit self, number: Number, order: Order = 0) {
  claim @written() == old @written() + number_bits(number, order)

  proof pow2_is_shift(order)
  @quotient(number >> order)
  @put(number, order)
}

inline fn Writer.quotient(edit self, quotient: Number) {
  claim @written() == old @written() + quotient_bits(quotient)

  if quotient <= unary_limit { return @unary(quotient) }
  beyond = quotient - unary_limit + 1
  extra = width_of(beyond) - 1
  proof pow2_is_shift(extra)
  @put(0, unary_limit)
  @unary(extra)
  @field(beyond - (1 << extra), extra)
}

inline fn Writer.unary(edit self, zeros: Width) {
  claim @written() == old @written() + unary_bits(zeros)

  proof pow2_is_shift(zeros)
  proof spelling.power_of_two_is_unary(zeros)
  @field(1 << zeros, zeros + 1)
}

pub fn Writer.width(edit self, width: Width) {
  claim @written() == old @written() + number_bits(width, 2)

  @number(width, 2)
}

pub fn Writer.order(edit self, order: Order) {
  claim @written() == old @written() + number_bits(order, 2)

  @number(order, 2)
}

pub fn Writer.append(edit self, other: Writer) {
  claim @written() == old @written() + other.written()

  @bytes(other.bits.out)
  @put(Int(other.bits.buffer), other.bits.pending)
  proof writer_has_bytes_and_buffer(other.bits)
}

inline fn Writer.bytes(edit self, bytes: [u8]) {
  claim @written() == old @written() + bits_between(bytes, 0, 8 * bytes.size)

  for at, byte in bytes {
    @put(byte, 8)
    proof spelling.byte_is_a_field(bytes, at)
  }
}

pub fn Writer.sized_section(edit self, section: Writer, order: Order) {
  claim @written() == old @written() + sized_bits(section.written(), order)

  @number(section.size(), order)
  @append(section)
}

pub fn Writer.byte_string(edit self, bytes: [u8]) {
  claim if old @written().size % 8 == 0 {
    @written() == old @written() + spelling.bytes_bits(bytes)
  }

  @number(bytes.size)
  @put(0, (8 - @size() % 8) % 8)
  @bytes(bytes)
}

pub fn Writer.array(edit self, numbers: [Number]) {
  claim @written() == old @written() + array_bits(numbers)

  width = width_of(numbers.max() else 0)
  prove (numbers.max() else 0) == spelling.largest(numbers)
  @number(numbers.size)
  @width(width)
  spec head = @written()
  for at, number in numbers {
    invariant @written() == head + fields_bits(numbers[..at], width)

    @field(number, width)
  }
}

pub fn Writer.table(edit self, sections: [Writer]) {
  claim @written() == old @written() + table_bits(all_written(sections))

  spec all = all_written(sections)
  var ends = List<Number>(), end = 0
  for at, section in sections {
    invariant end == spelling.joined(all[..at]).size and ends == spelling.ends_of(all)[..at]

    end += section.size()
    ends.push(end)
  }

  @array(ends)
  for at, section in sections {
    invariant @written() == old @written() + array_bits(ends) + spelling.joined(all[..at])

    @append(section)
  }
}

pub spec fn all_written(writers: [Writer]) -> List<List<Bool>> {
  writers.map(writer => writer.written())
}

// Pads the last byte with zeros.
pub fn Writer.finish(take self) -> List<u8> {
  claim (old @written()).is_prefix_of(bits_between(result, 0, 8 * result.size))
  claim result.size == (old @written().size + 7) / 8

  var bits = take @bits
  bits.align()
  bits.finish()
}

// Returns how many bits `Writer.number` writes.
pub fn number_size(number: Number, order: Order) -> Int {
  quotient = number >> order
  if quotient <= unary_limit { return quotient + 1 + order }
  unary_limit + 2 * width_of(quotient - unary_limit + 1) - 1 + order
}

// Returns an order that writes these numbers in few bits. It starts from their mean width, which a
// few wild values hardly move, and goes whichever way is better for as long as that helps.
pub fn best_order(numbers: [Number]) -> Order {
  if numbers.is_empty() { return 0 }

  var best = min(numbers.sum(number => width_of(number)) / numbers.size, 32)
  var best_size = total_size(numbers, best)
  for direction in [-1, 1] {
    while Order.of(best + direction) is some(order) {
      size = total_size(numbers, order)
      if size >= best_size { break }
      (best, best_size) = (order, size)
    }
  }

  best
}

fn total_size(numbers: [Number], order: Order) -> Int {
  numbers.sum(number => number_size(number, order))
}

spec fn bits_in(writer: low_bits.Writer) -> List<Bool> {
  opaque

  claim result.size == writer.position()
  claim every i, bit in result {
    bit == (low_bits.written_bit(writer.out, writer.out.size, writer.buffer, i) == 1)
  }

  range_list(0, writer.position())
    .map(at => low_bits.written_bit(writer.out, writer.out.size, writer.buffer, at) == 1)
}
