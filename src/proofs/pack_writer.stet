part of pack_writer

// The bytes that a pack takes, if it has these names, and these sections for its devices.
spec fn size_with(device_names: NameList, button_names: NameList, sections: Sections) -> Int {
  bits = spelling.bytes_bits(device_names.text.bytes).size
    + spelling.bytes_bits(button_names.text.bytes).size
    + spelling.number_bits(spelling.bit_width(button_names.names().size - 1), 2).size
    + spelling.table_bits(sections.list).size

  8 + (bits + 7) / 8
}

spec fn are_sections_of(sections: Sections, devices: [Device], button_names: NameList) -> Bool {
  sections.list.size == devices.size
    and every i, device in devices { sections.list[i].size == device_size(device, button_names) }
}

pub spec fn have_same_names(devices: [Device], others: [Device]) -> Bool {
  devices.size == others.size and every i, device in devices {
    others[i].name == device.name
      and others[i].buttons.map(button => button.name) == device.buttons.map(button => button.name)
  }
}

pub proof fn smaller_devices_make_smaller_pack(devices: [Device], smaller: [Device]) {
  require are_named_apart(devices), are_named_apart(smaller), have_same_names(devices, smaller)
  require every i, device in devices {
    device_size(smaller[i], list_button_names(devices))
      <= device_size(device, list_button_names(devices))
  }

  claim if pack(devices) returns large and pack(smaller) returns small { small.size <= large.size }

  prove devices.map(device => device.name) == smaller.map(device => device.name)
  prove devices.flat_map(device => device.buttons.map(button => button.name))
    == smaller.flat_map(device => device.buttons.map(button => button.name))

  if pack(devices) returns large and pack(smaller) returns small {
    (device_names, button_names) = (list_device_names(devices), list_button_names(devices))
    prove identical(device_names, list_device_names(smaller))
    prove identical(button_names, list_button_names(smaller))
    prove every long: Sections {
      every short: Sections {
        if are_sections_of(long, devices, button_names)
            and are_sections_of(short, smaller, button_names) {
          size_with(device_names, button_names, short)
            <= size_with(device_names, button_names, long)
        }
      }
    } by {
      spelling.shorter_sections_make_shorter_table(short.list, long.list)
    }

    prove small.size <= large.size
  }
}
