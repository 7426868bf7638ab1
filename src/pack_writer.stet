// Turns captured remotes into a pack (FORMAT.md).

part proofs/pack_writer

import crc
import parallel
import ./bit_stream { Width, index_width }
import ./bit_writer { Writer }
import ./captures { Device, Name, are_named_apart }
import ./contents { StoredButton, StoredDevice, StoredPack }
import ./description { Description, encode_separate, write_descriptions }
import ./name_writer { NameList }
import ./pack_check
import ./pack_reader { name_list }
import ./planner
import ./spelling { Sections }

pub fn pack(devices: [Device]) -> List<u8> {
  proved require are_named_apart(devices)
  claim pack_check.plays_back(result, devices)

  // Every button is found by its name, as `play` and a controller find it, and plays exactly.
  claim every device in devices {
    every button in device.buttons {
      pack_reader.open(result).find_button(device.name, button.name).plays(button.durations)
    }
  }

  // A search ignores case, but each name is stored with the capitals that it was captured with.
  claim name_list(pack_reader.open(result).device_names) == devices.map(device => device.name.bytes)
  claim every device in devices {
    every button in device.buttons {
      pack_reader.open(result).player_of(device.name, button.name) is not none
    }
  }

  // Its size depends only on the names, and on each device's size.
  claim any sections: Sections {
    are_sections_of(sections, devices, list_button_names(devices))
      and result.size == size_with(list_device_names(devices), list_button_names(devices), sections)
  }

  bytes = encode(devices)
  if not pack_check.plays_back(bytes, devices) {
    // Refusing isn't what keeps the claims true: only a pack of 128 TiB could get here.
    prove bytes.size >= 1 << 47
    panic("the pack doesn't play back what was captured")
  }

  bytes
}

fn encode(devices: [Device]) -> List<u8> {
  // The check in `pack` passes, for any pack of less than 128 TiB.
  claim if are_named_apart(devices) and result.size < 1 << 47 {
    pack_check.plays_back(result, devices)
  }

  claim any sections: Sections {
    are_sections_of(sections, devices, list_button_names(devices))
      and result.size == size_with(list_device_names(devices), list_button_names(devices), sections)
  }

  (device_names, button_names) = (list_device_names(devices), list_button_names(devices))
  name_width = index_width(button_names.size())
  sections = parallel.map(devices, device => encode_device(device, button_names, name_width))

  var stream = Writer.new()
  stream.byte_string(device_names.text)
  stream.byte_string(button_names.text)
  stream.width(name_width)
  stream.table(sections)

  spec stored = StoredPack {
    device_names: device_names.text.bytes,
    button_names: button_names.text.bytes,
    name_width,
    devices: Sections { list: bit_writer.all_written(sections) },
  }

  proof name_writer.names_are_distinct(button_names)
  prove every i, device in devices { pack_check.has_device(stored, i, device) }
  prove stream.written() == stored.bits()
  bytes = seal(stream)
  prove if bytes.size < 1 << 47 { stored.is_in(bytes) }
  prove bytes.size == size_with(device_names, button_names, stored.devices)
  prove are_sections_of(stored.devices, devices, button_names)
  bytes
}

// The bits that the device takes in a pack that has these names of buttons.
pub fn device_size(device: Device, button_names: NameList) -> Size {
  encode_device(device, button_names, index_width(button_names.size())).size()
}

fn list_device_names(devices: [Device]) -> NameList {
  claim if are_named_apart(devices) { result.names() == devices.map(device => device.name.bytes) }

  list_of(devices.map(device => device.name))
}

pub fn list_button_names(devices: [Device]) -> NameList {
  list_of(devices.flat_map(device => device.buttons.map(button => button.name)))
}

fn list_of(names: [Name]) -> NameList {
  claim if names.all_distinct(name => name) { result.names() == names.map(name => name.bytes) }

  var list = NameList.new()
  for name in names { list.add(name) }
  list
}

// Puts the version before the bits, and the checksum after them.
fn seal(take stream: Writer) -> List<u8> {
  claim contents.is_sealed(result, old stream.written())
  claim result.size == 8 + (old stream.written().size + 7) / 8

  var bytes = concat([pack_reader.magic, stream.finish()])
  bytes.put_le32(crc.crc32(0, bytes))
  bytes
}

// Which description a button has, and which of its records.
data Assignment { choice: Size, record: Size }

fn encode_device(device: Device, names: NameList, name_width: Width) -> Writer {
  claim any stored: StoredDevice {
    result.written() == stored.bits()
      and stored.name_width == name_width
      and pack_check.stores(stored, device.buttons, names.names())
  }

  descriptions = planner.plan(device.buttons)
  assignments = assignments_of(descriptions, device.buttons.size)
  var stream = Writer.new(), next_name_index = 0
  choice_width = write_descriptions(edit stream, descriptions, device.buttons.size)
  spec head = stream.written()
  spec var stored = StoredDevice {
    descriptions: description.all_bits(descriptions),
    name_width,
    choice_width,
    buttons: [],
  }

  for i, button in device.buttons {
    invariant stored == StoredDevice {
      descriptions: description.all_bits(descriptions),
      name_width,
      choice_width,
      buttons: stored.buttons,
    }

    invariant stream.written()
      == head + contents.buttons_bits(stored.buttons, name_width, choice_width)
    invariant next_name_index == contents.next_name_index(stored.buttons)
    invariant pack_check.stores(stored, device.buttons[..i], names.names())

    name_index = names.index_of(button.name)
    stream.flag(name_index == next_name_index)
    if name_index != next_name_index { stream.field(name_index, name_width) }
    prove name_index == next_name_index or name_index < pow2(name_width)
    next_name_index = name_index + 1

    choice = assignments[i]?.choice else descriptions.size
    stream.field(choice, choice_width)
    prove choice < pow2(choice_width)
    spec start = stream.written()
    if assignments[i] is some(assigned) {
      stream.append(descriptions[assigned.choice].records[assigned.record])
    } else {
      stream.append(encode_separate(button.durations))
    }

    spec added = StoredButton {
      name_index,
      choice,
      record: stream.written()[start.size..],
      durations: button.durations,
    }

    prove stream.written() == start + added.record
    prove added.is_recorded(stored.descriptions) by {
      if assignments[i] is some(assigned) {
        description.record_describes(descriptions[assigned.choice], device.buttons, assigned.record)
      }
    }

    spec stored = StoredDevice { ..stored, buttons: stored.buttons + [added] }
  }

  stream
}

// Returns each button's assignment, or none if it has no description.
fn assignments_of(descriptions: [Description], button_count: Size) -> List<Assignment?> {
  claim are_assignments(result, descriptions)

  var assignments: List<Assignment?> = List.filled(button_count, none)
  for choice, described in descriptions {
    for record, button in described.buttons { assignments[button] = Assignment { choice, record } }
  }

  assignments
}

spec fn are_assignments(assignments: [Assignment?], descriptions: [Description]) -> Bool {
  every button, found in assignments {
    if found is some(assigned) {
      descriptions.get(assigned.choice) is some(described)
        and described.buttons.get(assigned.record) == button
    }
  }
}
