// Fields of any number of bits, lowest bit first, and the one variable-length code that a pack
// uses.
//
// A *number of order k* is split into its low k bits and the quotient q that's left. Zeros and a
// one give q, and the low bits follow:
//
//   q = 0 to 4    q zeros and a one
//   q = 5 or 6    5 zeros, a one, and 1 more bit
//   q = 7 to 10   6 zeros, a one, and 2 more bits, and so on
//
// So it's a Rice code for the small values that jitter gives, and an exponential Golomb code for
// the rest, which keeps one wild value from costing thousands of bits.

part proofs/bit_stream

must not panic

import cursor/low_bits
import ./spelling {
  Numbers, Sections, array_bits, bytes_bits, table_bits, bits_between, field_bits, number_bits,
  quotient_bits, unary_bits, value_of,
}

const max_width = 50
pub const unary_limit = 4

pub type Width = Int where 0 <= it <= max_width
pub type Order = Int where 0 <= it <= 32
pub type Number = Int where 0 <= it < 1 << max_width

// The bits aren't what the packer would have written.
pub data Damaged {}

// Returns the fewest bits that can hold the number.
pub fn width_of(number: Number) -> Width {
  claim result == spelling.bit_width(number)

  width = u64(number).bit_width()
  prove if number > 0 { spelling.top_bit(number) == width - 1 } by {
    pow2_is_shift(width - 1)
    spelling.top_bit_is(number, width - 1)
  }

  width
}

// Returns the fewest bits that can tell this many things apart.
pub fn index_width(count: Number) -> Width {
  claim result == spelling.bit_width(count - 1) and count <= pow2(result)

  width_of(max(count - 1, 0))
}

// Maps 0, -1, 1, -2, 2… to 0, 1, 2, 3, 4…
pub fn zigzag(difference: Int) -> Number {
  require -(1 << 40) <= difference <= 1 << 40
  claim unzigzag(result) == difference

  if difference < 0 { -2 * difference - 1 } else { 2 * difference }
}

pub fn unzigzag(code: Number) -> Int {
  if code % 2 == 1 { -(code + 1) / 2 } else { code / 2 }
}

// Reads the bits from `at` up to `end` where they are, and never any outside that range.
pub type Reader { bytes: [u8], at: Number, end: Number } where at <= end
  claim @end <= 8 * @bytes.size
  claim every method { @remaining() <= old @remaining() }

// The bits that are left to read.
pub spec fn Reader.rest(self) -> List<Bool> { bits_between(@bytes, @at, @end) }

pub spec fn Reader.is_at(self, bits: [Bool]) -> Bool { bits.is_prefix_of(@rest()) }

pub spec fn Reader.is_aligned(self) -> Bool { @at % 8 == 0 }

pub fn Reader.new(bytes: [u8]) -> Reader {
  claim succeeds == (8 * bytes.size < 1 << max_width)
  claim if succeeds {
    result.is_aligned() and result.rest() == bits_between(bytes, 0, 8 * bytes.size)
  }

  Reader { bytes, at: 0, end: Number.of(8 * bytes.size) else fail Damaged {} }
}

pub fn Reader.remaining(self) -> Number { @end - @at }

pub fn Reader.is_empty(self) -> Bool { @at == @end }

pub fn Reader.skip(edit self, count: Size) {
  claim succeeds == (count <= old @remaining())
  claim if succeeds { @rest() == (old @rest())[count..] }

  if count > @remaining() { fail Damaged {} }
  @at += count
}

// Returns the field that begins `offset` bits ahead, and doesn't move.
pub fn Reader.field_at(self, offset: Size, width: Width) -> Number {
  claim succeeds == (offset + width <= @remaining())
  claim if succeeds { result == value_of(@rest()[offset..offset + width]) }

  if offset + width > @remaining() { fail Damaged {} }
  spec start = @at + offset
  proof low_bits.buffer_has_number(
    low_bits.peek_at(@bytes, start),
    @bytes,
    start,
    64 - (start & 7),
    width,
  )
  proof spelling.bits_have_number(@bytes, start, width)
  Int(low_bits.peek_at(@bytes, @at + offset) & ((u64(1) << width) - 1))
}

pub fn Reader.field(edit self, width: Width) -> Number {
  claim every written: Number {
    if written < pow2(width) and (old self).is_at(field_bits(written, width)) {
      succeeds and result == written and old @rest() == field_bits(written, width) + @rest()
    }
  }

  value = @field_at(0, width)
  @skip(width)
  value
}

pub fn Reader.flag(edit self) -> Bool {
  claim succeeds == (old @remaining() > 0)
  claim if succeeds {
    old @rest() == [result] + @rest() and @remaining() < old @remaining()
  }

  @field(1) == 1
}

pub fn Reader.number(edit self, order: Order = 0) -> Number {
  claim every written: Number {
    if (old self).is_at(number_bits(written, order)) {
      succeeds and result == written and old @rest() == number_bits(written, order) + @rest()
    }
  }

  prove every written: Number {
    if @is_at(number_bits(written, order)) { is_split(@rest(), written, order) }
  } by {
    number_splits(@rest(), written, order)
  }

  quotient = @quotient()
  if quotient >= (1 << max_width) >> order { fail Damaged {} }
  Number.of((quotient << order) + @field(order)) else fail Damaged {}
}

inline fn Reader.quotient(edit self) -> Size {
  claim every written: Number {
    if (old self).is_at(quotient_bits(written)) {
      succeeds and result == written and old @rest() == quotient_bits(written) + @rest()
    }
  }

  prove every written: Number { spelling.top_bit(written - 3) < max_width } by {
    spelling.top_bit_is_below(written - 3, max_width)
  }

  zeros = @unary()
  if zeros <= unary_limit { return zeros }
  extra = Width.of(zeros - unary_limit) else fail Damaged {}
  proof pow2_is_shift(extra)
  (1 << extra) + @field(extra) + unary_limit - 1
}

inline fn Reader.unary(edit self) -> Size {
  claim every zeros in 0..=unary_limit + max_width {
    if (old self).is_at(unary_bits(zeros)) {
      succeeds and result == zeros and old @rest() == unary_bits(zeros) + @rest()
    }
  }

  word = low_bits.peek_at(@bytes, @at)
  prove every zeros in 0..=unary_limit + max_width {
    if @is_at(unary_bits(zeros)) { word.trailing_zeros() == zeros }
  } by {
    unary_is_counted(self, word, zeros)
  }

  zeros = word.trailing_zeros()
  @skip(zeros + 1)
  zeros
}

pub fn Reader.width(edit self) -> Width {
  claim every written: Width {
    if (old self).is_at(number_bits(written, 2)) {
      succeeds and result == written and old @rest() == number_bits(written, 2) + @rest()
    }
  }

  Width.of(@number(2)) else fail Damaged {}
}

pub fn Reader.order(edit self) -> Order {
  claim every written: Order {
    if (old self).is_at(number_bits(written, 2)) {
      succeeds and result == written and old @rest() == number_bits(written, 2) + @rest()
    }
  }

  Order.of(@number(2)) else fail Damaged {}
}

// Moves past `count` bits, and returns a reader of just those.
pub fn Reader.section(edit self, count: Size) -> Reader {
  claim succeeds == (count <= old @remaining())
  claim if succeeds {
    result.remaining() == count and old @rest() == result.rest() + @rest()
  }

  start = @at
  @skip(count)
  Reader { bytes: @bytes, at: start, end: @at }
}

// Reads a section that has its size in front of it, as a number of the given order.
pub fn Reader.sized_section(edit self, order: Order) -> Reader {
  claim every size: Number {
    if (old self).is_at(number_bits(size, order))
        and number_bits(size, order).size + size <= old @remaining() {
      succeeds
        and result.remaining() == size
        and old @rest() == number_bits(size, order) + result.rest() + @rest()
    }
  }

  @section(@number(order))
}

// Reads a count of bytes, and then those bytes, from the next byte boundary.
pub fn Reader.byte_string(edit self) -> [u8] {
  claim every written: List<u8> {
    if (old self).is_aligned() and (old self).is_at(bytes_bits(written)) {
      succeeds
        and result == written
        and old @rest() == bytes_bits(written) + @rest()
        and @is_aligned()
    }
  }

  prove every written: List<u8> {
    if @is_aligned() and @is_at(bytes_bits(written)) { @has_bytes(written) }
  } by {
    bytes_come_next(self, written)
  }

  size = @number()
  @skip((8 - @at % 8) % 8)
  start = @at / 8
  @skip(8 * size)
  @bytes.slice(start, start + size) else fail Damaged {}
}

// Numbers that all have one width, so that any of them can be read without the others.
pub type Array { pub readonly size: Number, width: Width, fields: Reader }

// The number at an index, if the array has it.
pub spec fn Array.item(self, index: Int) -> Int? {
  start = index * @width
  if index < 0 or index >= @size or start < 0 or start + @width > @fields.remaining() {
    return none
  }

  value_of(@fields.rest()[start..start + @width])
}

pub spec fn Array.holds(self, numbers: [Int]) -> Bool {
  @size == numbers.size and every i, number in numbers { @item(i) == number }
}

// Whether an array can have this many numbers, and each of them.
pub spec fn fits_array(numbers: Numbers) -> Bool {
  numbers.list.size < 1 << max_width
    and every number in numbers.list { 0 <= number < 1 << max_width }
}

pub fn Reader.array(edit self) -> Array {
  claim every numbers: Numbers {
    if fits_array(numbers) and (old self).is_at(array_bits(numbers.list)) {
      succeeds and result.holds(numbers.list) and old @rest() == array_bits(numbers.list) + @rest()
    }
  }

  prove every numbers: Numbers {
    if fits_array(numbers) and @is_at(array_bits(numbers.list)) {
      is_array_at(@rest(), numbers.list)
    }
  } by {
    array_splits(@rest(), numbers)
  }

  size = @number()
  width = @width()
  found = Array { size, width, fields: @section(size * width) }
  prove every numbers: Numbers {
    if fits_array(numbers) and (old self).is_at(array_bits(numbers.list)) {
      found.holds(numbers.list)
    }
  } by {
    array_holds(found, numbers.list)
  }

  found
}

pub fn Array.get(self, index: Number) -> Number {
  claim if @item(index) is some(number) { succeeds and result == number }

  if index >= @size { fail Damaged {} }
  @fields.field_at(index * @width, @width)
}

// Sections of any size, after an array that says where each one ends.
pub type Table { ends: Array, contents: Reader }

pub spec fn Table.holds(self, sections: [List<Bool>]) -> Bool {
  @ends.holds(spelling.ends_of(sections)) and @contents.rest() == spelling.joined(sections)
}

pub fn Reader.table(edit self) -> Table {
  claim every sections: Sections {
    if sections.list.size <= Size.max_items() and (old self).is_at(table_bits(sections.list)) {
      succeeds
        and result.holds(sections.list)
        and old @rest() == table_bits(sections.list) + @rest()
    }
  }

  prove every sections: Sections {
    if sections.list.size <= Size.max_items() and @is_at(table_bits(sections.list)) {
      is_table_at(@rest(), sections.list)
    }
  }

  ends = @array()
  Table { ends, contents: @section(if ends.size == 0 { 0 } else { ends.get(ends.size - 1) }) }
}

pub fn Table.size(self) -> Number { @ends.size }

pub fn Table.get(self, index: Number) -> Reader {
  claim every sections: Sections {
    if @holds(sections.list) and index < sections.list.size {
      succeeds and result.rest() == sections.list[index]
    }
  }

  prove every sections: Sections {
    if @holds(sections.list) and index < sections.list.size { @has_at(sections.list, index) }
  }

  start = if index == 0 { 0 } else { @ends.get(index - 1) }
  size = Size.of(@ends.get(index) - start) else fail Damaged {}
  var contents = @contents
  contents.skip(start)
  contents.section(size)
}
