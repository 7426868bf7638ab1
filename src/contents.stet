// What a pack and each of its devices hold, and how FORMAT.md spells that. This is only for proofs.

part proofs/contents

import ./bit_stream { Number, Order, Width }
import ./recording { describes }
import ./spelling { Sections, field_bits, number_bits, separate_bits, table_bits }

pub spec data StoredButton {
  name_index: Number,
  choice: Number,
  record: List<Bool>,
  durations: List<u32>,
}

pub spec data StoredDevice {
  descriptions: Sections,
  name_width: Width,
  choice_width: Width,
  buttons: List<StoredButton>,
}

pub spec fn StoredDevice.bits(self) -> List<Bool> {
  table_bits(@descriptions.list)
    + number_bits(@choice_width, 2)
    + buttons_bits(@buttons, @name_width, @choice_width)
}

pub spec fn buttons_bits(
  buttons: [StoredButton],
  name_width: Int,
  choice_width: Int,
) -> List<Bool> {
  decreases buttons.size

  last = buttons.last() else return []
  earlier = buttons[..buttons.size - 1]
  buttons_bits(earlier, name_width, choice_width)
    + name_bits(last.name_index, next_name_index(earlier), name_width)
    + field_bits(last.choice, choice_width)
    + last.record
}

pub spec fn next_name_index(buttons: [StoredButton]) -> Int {
  last = buttons.last() else return 0
  last.name_index + 1
}

pub spec fn name_bits(index: Int, expected: Int, width: Int) -> List<Bool> {
  if index == expected { [true] } else { [false] + field_bits(index, width) }
}

pub spec fn StoredDevice.is_sound(self) -> Bool {
  @descriptions.list.size <= Size.max_items() and every i, button in @buttons {
    (button.name_index == next_name_index(@buttons[..i]) or button.name_index < pow2(@name_width))
      and button.choice < pow2(@choice_width)
      and button.is_recorded(@descriptions)
  }
}

// Whether the button's record stands for its durations.
pub spec fn StoredButton.is_recorded(self, descriptions: Sections) -> Bool {
  if @durations.size > Size.max_items() { return false }
  if @choice == descriptions.list.size {
    return any order: Order { @record == separate_bits(@durations, order) }
  }

  descriptions.list.get(@choice) is some(description)
    and describes(description, @record, @durations)
}
