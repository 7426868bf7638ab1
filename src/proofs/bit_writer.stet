part of bit_writer

proof fn written_bits_have_number(writer: low_bits.Writer, start: Int, count: Int) {
  require 0 <= start, 0 <= count, start + count <= writer.position()
  decreases count
  claim value_of(bits_in(writer)[start..start + count]) == writer.number_at(start, count)

  if count > 0 { written_bits_have_number(writer, start + 1, count - 1) }
}

proof fn put_adds_field(before: low_bits.Writer, after: low_bits.Writer, value: Int, width: Int) {
  require value >= 0,
    width >= 0,
    after.extends(before),
    after.position() == before.position() + width
  require after.number_at(before.position(), width) == value % pow2(width)
  claim bits_in(after) == bits_in(before) + field_bits(value, width)

  written_bits_have_number(after, before.position(), width)
  spelling.value_has_its_field(bits_in(after)[before.position()..])
  spelling.field_has_low_bits(value, width)
}

proof fn writer_has_bytes_and_buffer(writer: low_bits.Writer) {
  claim bits_in(writer)
    == bits_between(writer.out, 0, 8 * writer.out.size) + field_bits(writer.buffer, writer.pending)

  prove every i, bit in field_bits(writer.buffer, writer.pending) {
    bit == has_bit(writer.buffer, i)
  } by {
    spelling.field_has_bit(writer.buffer, writer.pending, i)
  }
}
