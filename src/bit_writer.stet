// Writes what bit_stream reads.

import cursor/low_bits
import ./bit_stream { Number, Order, Width, unary_limit, width_of }

pub type Writer { bits: low_bits.Writer }

pub fn Writer.new() -> Writer { Writer { bits: low_bits.Writer.new() } }

// Returns how many bits have been written.
pub fn Writer.size(self) -> Size { 8 * @bits.out.size + @bits.pending }

pub fn Writer.field(edit self, value: Number, width: Width) {
  require value >> width == 0

  @bits.put(value, min(width, 32))
  if width > 32 { @bits.put(value >> 32, width - 32) }
}

pub fn Writer.flag(edit self, flag: Bool) { @bits.put(Int(flag), 1) }

pub fn Writer.number(edit self, number: Number, order: Order = 0) {
  quotient = number >> order
  if quotient <= unary_limit {
    @field(1 << quotient, quotient + 1)
  } else {
    beyond = quotient - unary_limit + 1
    extra = width_of(beyond) - 1
    @bits.unary(u32(unary_limit + extra))
    @field(beyond - (1 << extra), extra)
  }

  @bits.put(number, order)
}

pub fn Writer.width(edit self, width: Width) { @number(width, 2) }

pub fn Writer.order(edit self, order: Order) { @number(order, 2) }

pub fn Writer.append(edit self, other: Writer) {
  for byte in other.bits.out { @bits.put(byte, 8) }
  @bits.put(Int(other.bits.buffer), other.bits.pending)
}

pub fn Writer.sized_section(edit self, section: Writer, order: Order) {
  @number(section.size(), order)
  @append(section)
}

pub fn Writer.byte_string(edit self, bytes: [u8]) {
  @number(bytes.size)
  @bits.align()
  for byte in bytes { @bits.put(byte, 8) }
}

pub fn Writer.array(edit self, numbers: [Number]) {
  width = width_of(numbers.max() else 0)
  @number(numbers.size)
  @width(width)
  for number in numbers { @field(number, width) }
}

pub fn Writer.table(edit self, sections: [Writer]) {
  var ends = List<Number>(), end = 0
  for section in sections {
    end += section.size()
    ends.push(end)
  }

  @array(ends)
  for section in sections { @append(section) }
}

// Pads the last byte with zeros.
pub fn Writer.finish(take self) -> List<u8> { (take @bits).finish() }

// Returns how many bits `Writer.number` writes.
pub fn number_size(number: Number, order: Order) -> Int {
  quotient = number >> order
  if quotient <= unary_limit { return quotient + 1 + order }
  unary_limit + 2 * width_of(quotient - unary_limit + 1) - 1 + order
}

// Returns an order that writes these numbers in few bits. It starts from their mean width, which a
// few wild values hardly move, and goes whichever way is better for as long as that helps.
pub fn best_order(numbers: [Number]) -> Order {
  if numbers.is_empty() { return 0 }

  var best = min(numbers.sum(number => width_of(number)) / numbers.size, 32)
  var best_size = total_size(numbers, best)
  for direction in [-1, 1] {
    while Order.of(best + direction) is some(order) {
      size = total_size(numbers, order)
      if size >= best_size { break }
      (best, best_size) = (order, size)
    }
  }

  best
}

fn total_size(numbers: [Number], order: Order) -> Int {
  numbers.sum(number => number_size(number, order))
}
