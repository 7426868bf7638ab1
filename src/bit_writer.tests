import ./bit_stream { Damaged, Reader }

// Returns the bits in the order that they were written.
fn spelled(writer: Writer) -> Text {
  bytes = writer.finish()
  List.filled_by(writer.size(), i => "{(bytes[i / 8] >> (i % 8)) & 1}").join("")
}

fn code(number: Number, order: Order) -> Text {
  var writer = Writer.new()
  writer.number(number, order)
  spelled(writer)
}

test "the code for numbers, worked by hand" {
  expect code(0, 0) == "1" and code(1, 0) == "01" and code(4, 0) == "00001"
  expect code(5, 0) == "000001" + "0" and code(6, 0) == "000001" + "1"
  expect code(7, 0) == "0000001" + "00" and code(10, 0) == "0000001" + "11"
  expect code(0b10_011, 3) == "001" + "110"
}

test "numbers read back, and take as many bits as was said" (numbers: List<(Number, Order)>) {
  var writer = Writer.new()
  for (number, order) in numbers { writer.number(number, order) }
  expect writer.size() == numbers.sum(((number, order)) => number_size(number, order))

  bytes = writer.finish()
  var reader = Reader.new(bytes)
  for (number, order) in numbers { expect reader.number(order) == number }
  expect reader.remaining() < 8
}

test "the largest number and the widest field read back at every alignment" {
  largest = (1 << 50) - 1
  offset = each(0..8)
  order = each(0, 1, 32)

  var writer = Writer.new()
  writer.field(0, offset)
  writer.number(largest, order)
  writer.field(largest, 50)

  bytes = writer.finish()
  var reader = Reader.new(bytes)
  reader.skip(offset)
  expect reader.number(order) == largest and reader.field(50) == largest
}

test "appending joins the bits with no padding" (first: List<Bool>, second: List<Bool>) {
  var writer = Writer.new(), other = Writer.new()
  for flag in first { writer.flag(flag) }
  for flag in second { other.flag(flag) }
  writer.append(other)
  expect spelled(writer) == (first + second).map(flag => "{Int(flag)}").join("")
}

test "a section can't read the bits that follow it" {
  bytes: List<u8> = [0b1111_1000]
  var reader = Reader.new(bytes)
  var section = reader.section(3)
  expect section.field_at(0, 4) fails Damaged {}
  expect section.number() fails Damaged {}
  expect reader.field(5) == 0b11111
  expect reader.flag() fails Damaged {}
}

test "a number that's too large is refused" {
  var bytes = List.filled(each(7, 8), u8(0))
  bytes.grow_by(16, 0xff)
  var reader = Reader.new(bytes)
  expect reader.number() fails Damaged {}
}

test "the order suits the usual value, and not one wild one" {
  expect best_order([0, 0, 0, 0]) == 0
  expect best_order(List.filled_by(256, i => i)) is 6 | 7
  expect best_order(List.filled_by(100, i => if i == 7 { 1 << 30 } else { 0 })) == 0
}

test "a table's sections can be read in any order" (sections: List<List<Bool>>, label: List<u8>) {
  var writer = Writer.new()
  writer.table(sections.map(flags => {
    var section = Writer.new()
    for flag in flags { section.flag(flag) }
    section
  }))

  writer.byte_string(label)

  bytes = writer.finish()
  var reader = Reader.new(bytes)
  found = reader.table()
  expect reader.byte_string() == label and reader.is_empty()
  expect found.get(sections.size) fails Damaged {}
  for index, flags in reverse sections {
    var section = found.get(index)
    for flag in flags { expect section.flag() == flag }
    expect section.is_empty()
  }
}
