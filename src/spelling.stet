// How FORMAT.md spells each of its parts, as a list of bits. This is only for proofs: a writer
// claims to add a part's bits, and its reader claims to return the same value if they come next.

part proofs/spelling

import cursor/low_bits { bit_at, number_at }

pub spec fn field_bits(value: Int, width: Int) -> List<Bool> {
  decreases width
  claim result.size == max(width, 0)

  if width <= 0 { [] } else { [value % 2 == 1] + field_bits(value / 2, width - 1) }
}

pub spec fn number_bits(number: Int, order: Int) -> List<Bool> {
  opaque

  claim result.size > 0

  quotient_bits(number / pow2(order)) + field_bits(number, order)
}

pub spec fn quotient_bits(quotient: Int) -> List<Bool> {
  if quotient <= 4 { return unary_bits(quotient) }
  extra = top_bit(quotient - 3)
  unary_bits(4 + extra) + field_bits(quotient - 3 - pow2(extra), extra)
}

pub spec fn unary_bits(zeros: Int) -> List<Bool> {
  decreases zeros
  claim result.size == max(zeros, 0) + 1
  claim every i, bit in result { bit == (i == result.size - 1) }

  if zeros <= 0 { [true] } else { [false] + unary_bits(zeros - 1) }
}

pub spec fn top_bit(number: Int) -> Int {
  decreases number
  claim result >= 0
  claim if number >= 1 { pow2(result) <= number < 2 * pow2(result) }

  if number <= 1 { 0 } else { 1 + top_bit(number / 2) }
}

pub spec fn sized_bits(section: [Bool], order: Int) -> List<Bool> {
  number_bits(section.size, order) + section
}

// Bytes that are written from a byte boundary.
pub spec fn bytes_bits(bytes: [u8]) -> List<Bool> {
  opaque

  claim result.size % 8 == 0

  size_bits = number_bits(bytes.size, 0)
  size_bits + field_bits(0, (8 - size_bits.size % 8) % 8) + bits_between(bytes, 0, 8 * bytes.size)
}

pub spec fn array_bits(numbers: [Int]) -> List<Bool> {
  opaque
  width = bit_width(largest(numbers))
  number_bits(numbers.size, 0) + number_bits(width, 2) + fields_bits(numbers, width)
}

pub spec fn fields_bits(numbers: [Int], width: Int) -> List<Bool> {
  claim if width >= 0 { result.size == numbers.size * width }

  last = numbers.last() else return []
  fields_bits(numbers[..numbers.size - 1], width) + field_bits(last, width)
}

pub spec fn largest(numbers: [Int]) -> Int {
  claim result >= 0 and every number in numbers { number <= result }
  claim result == 0 or numbers.has(result)

  last = numbers.last() else return 0
  max(largest(numbers[..numbers.size - 1]), last)
}

pub spec fn bit_width(number: Int) -> Int {
  if number <= 0 { 0 } else { top_bit(number) + 1 }
}

pub spec fn table_bits(sections: [List<Bool>]) -> List<Bool> {
  opaque
  array_bits(ends_of(sections)) + joined(sections)
}

pub spec fn ends_of(sections: [List<Bool>]) -> List<Int> {
  range_list(0, sections.size).map(i => joined(sections[..i + 1]).size)
}

pub spec fn joined(sections: [List<Bool>]) -> List<Bool> { sections.flat_map(section => section) }

// The record of a button that has no description.
pub spec fn separate_bits(durations: [u32], order: Int) -> List<Bool> {
  number_bits(order, 2) + sized_bits(durations_bits(durations, order), 9)
}

pub spec fn durations_bits(durations: [u32], order: Int) -> List<Bool> {
  durations.flat_map(duration => number_bits(duration, order))
}

// `every` covers lists of any size only if they're in a spec record.
pub spec data Numbers { list: List<Int> }
pub spec data Sections { list: List<List<Bool>> }

// The number that a field with these bits holds.
pub spec fn value_of(bits: [Bool]) -> Int {
  decreases bits.size
  claim 0 <= result < pow2(bits.size)

  if bits.size == 0 { 0 } else { Int(bits[0]) + 2 * value_of(bits[1..]) }
}

// The bits of the bytes, from one position up to another.
pub spec fn bits_between(bytes: [u8], start: Int, end: Int) -> List<Bool> {
  opaque

  claim result.size == max(end - start, 0)
  claim every i, bit in result { bit == (bit_at(bytes, start + i) == 1) }

  range_list(start, end).map(at => bit_at(bytes, at) == 1)
}
