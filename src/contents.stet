// What a pack and each of its devices hold, and how FORMAT.md spells that. This is only for proofs.

part proofs/contents

import crc
import ./bit_stream { Number, Order, Width }
import ./recording { describes }
import ./spelling { Sections, field_bits, number_bits, separate_bits, table_bits }

// Each name in the two lists ends with a line feed.
pub spec data StoredPack {
  device_names: List<u8>,
  button_names: List<u8>,
  name_width: Width,
  devices: Sections,
}

pub spec fn StoredPack.bits(self) -> List<Bool> {
  spelling.bytes_bits(@device_names)
    + spelling.bytes_bits(@button_names)
    + number_bits(@name_width, 2)
    + table_bits(@devices.list)
}

pub spec fn StoredPack.is_in(self, bytes: [u8]) -> Bool {
  bytes.size < 1 << 47
    and is_sealed(bytes, @bits())
    and are_names(@device_names)
    and are_names(@button_names)
    and @devices.list.size <= Size.max_items()
}

// Whether the bytes have the version, then these bits, and then their checksum.
pub spec fn is_sealed(bytes: [u8], bits: [Bool]) -> Bool {
  end = bytes.size - 4
  end >= 4
    and bytes[..4] == ['I', 'R', 'P', 1]
    and bytes.load_le32(end) == crc.crc32_of(0, bytes[..end])
    and bits.is_prefix_of(spelling.bits_between(bytes[4..end], 0, 8 * (end - 4)))
}

// Whether this is text with no control character but line feeds.
pub spec fn are_names(names: [u8]) -> Bool {
  names.size <= Size.max_items()
    and is_utf8(names)
    and every code in utf8_chars(names) { code == '\n' or is_printable(code) }
}

pub spec fn is_printable(code: Int) -> Bool {
  u32.of(code) is some(number) and Char.of(number) is some(c) and not c.is_unsafe_to_print()
}

pub spec data StoredButton {
  name_index: Number,
  choice: Number,
  record: List<Bool>,
  durations: List<u32>,
}

pub spec data StoredDevice {
  descriptions: Sections,
  name_width: Width,
  choice_width: Width,
  buttons: List<StoredButton>,
}

pub spec fn StoredDevice.bits(self) -> List<Bool> {
  table_bits(@descriptions.list)
    + number_bits(@choice_width, 2)
    + buttons_bits(@buttons, @name_width, @choice_width)
}

pub spec fn buttons_bits(
  buttons: [StoredButton],
  name_width: Int,
  choice_width: Int,
) -> List<Bool> {
  decreases buttons.size

  last = buttons.last() else return []
  earlier = buttons[..buttons.size - 1]
  buttons_bits(earlier, name_width, choice_width)
    + name_bits(last.name_index, next_name_index(earlier), name_width)
    + field_bits(last.choice, choice_width)
    + last.record
}

pub spec fn next_name_index(buttons: [StoredButton]) -> Int {
  last = buttons.last() else return 0
  last.name_index + 1
}

pub spec fn name_bits(index: Int, expected: Int, width: Int) -> List<Bool> {
  if index == expected { [true] } else { [false] + field_bits(index, width) }
}

pub spec fn StoredDevice.is_sound(self) -> Bool {
  @descriptions.list.size <= Size.max_items() and every i, button in @buttons {
    (button.name_index == next_name_index(@buttons[..i]) or button.name_index < pow2(@name_width))
      and button.choice < pow2(@choice_width)
      and button.is_recorded(@descriptions)
  }
}

// Whether the button's record stands for its durations.
pub spec fn StoredButton.is_recorded(self, descriptions: Sections) -> Bool {
  if @durations.size > Size.max_items() { return false }
  if @choice == descriptions.list.size {
    return any order: Order { @record == separate_bits(@durations, order) }
  }

  descriptions.list.get(@choice) is some(description)
    and describes(description, @record, @durations)
}
