// How FORMAT.md spells each of its parts, as a list of bits. This is only for proofs: a writer
// claims to add a part's bits, and its reader claims to return the same value if they come next.

part proofs/spelling

import cursor/low_bits { bit_at, number_at }

pub spec fn field_bits(value: Int, width: Int) -> List<Bool> {
  decreases width
  claim result.size == max(width, 0)

  if width <= 0 { [] } else { [value % 2 == 1] + field_bits(value / 2, width - 1) }
}

pub spec fn number_bits(number: Int, order: Int) -> List<Bool> {
  opaque

  claim result.size > 0

  quotient_bits(number / pow2(order)) + field_bits(number, order)
}

pub spec fn quotient_bits(quotient: Int) -> List<Bool> {
  if quotient <= 4 { return unary_bits(quotient) }
  extra = top_bit(quotient - 3)
  unary_bits(4 + extra) + field_bits(quotient - 3 - pow2(extra), extra)
}

pub spec fn unary_bits(zeros: Int) -> List<Bool> {
  decreases zeros
  claim result.size == max(zeros, 0) + 1
  claim every i, bit in result { bit == (i == result.size - 1) }

  if zeros <= 0 { [true] } else { [false] + unary_bits(zeros - 1) }
}

pub spec fn top_bit(number: Int) -> Int {
  decreases number
  claim result >= 0
  claim if number >= 1 { pow2(result) <= number < 2 * pow2(result) }

  if number <= 1 { 0 } else { 1 + top_bit(number / 2) }
}

// The number that a field with these bits holds.
pub spec fn value_of(bits: [Bool]) -> Int {
  decreases bits.size
  claim 0 <= result < pow2(bits.size)

  if bits.size == 0 { 0 } else { Int(bits[0]) + 2 * value_of(bits[1..]) }
}

// The bits of the bytes, from one position up to another.
pub spec fn bits_between(bytes: [u8], start: Int, end: Int) -> List<Bool> {
  opaque

  claim result.size == max(end - start, 0)
  claim every i, bit in result { bit == (bit_at(bytes, start + i) == 1) }

  range_list(start, end).map(at => bit_at(bytes, at) == 1)
}
