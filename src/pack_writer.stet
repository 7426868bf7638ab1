// Turns captured remotes into a pack (FORMAT.md).

import crc
import parallel
import ./bit_stream { Damaged, Number, Width, index_width }
import ./bit_writer { Writer }
import ./captures { Device }
import ./description { encode_separate, write_descriptions }
import ./pack_reader
import ./planner
import ./player { Player }

pub fn pack(devices: [Device]) -> List<u8> {
  claim plays_back(result, devices)

  bytes = encode(devices)
  if not plays_back(bytes, devices) { panic("the pack doesn't play back what was captured") }
  bytes
}

fn encode(devices: [Device]) -> List<u8> {
  var device_names = "", button_names = "", name_indexes = Map<Text, Number>()
  for device in devices {
    device_names.add("{device.name}\n")
    for button in device.buttons {
      if name_indexes.has(button.name) { continue }
      name_indexes[button.name] = name_indexes.size
      button_names.add("{button.name}\n")
    }
  }

  name_width = index_width(name_indexes.size)
  var stream = Writer.new()
  stream.byte_string(device_names)
  stream.byte_string(button_names)
  stream.width(name_width)
  stream.table(parallel.map(devices, device => encode_device(device, name_indexes, name_width)))

  var bytes = concat([pack_reader.magic, stream.finish()])
  bytes.put_le32(crc.crc32(0, bytes))
  bytes
}

// Which description a button has, and which of its records.
data Place { choice: Size, record: Size }

fn encode_device(device: Device, name_indexes: Map<Text, Number>, name_width: Width) -> Writer {
  descriptions = planner.plan(device.buttons)
  var places: List<Place?> = List.filled(device.buttons.size, none)
  for choice, described in descriptions {
    for record, button in described.buttons { places[button] = Place { choice, record } }
  }

  var stream = Writer.new(), next_name_index = 0
  choice_width = write_descriptions(edit stream, descriptions, device.buttons.size)
  for i, button in device.buttons {
    name_index = name_indexes.get(button.name) else panic("every name was given an index")
    stream.flag(name_index == next_name_index)
    if name_index != next_name_index { stream.field(name_index, name_width) }
    next_name_index = name_index + 1

    if places[i] is some(place) {
      stream.field(place.choice, choice_width)
      stream.append(descriptions[place.choice].records[place.record])
    } else {
      stream.field(descriptions.size, choice_width)
      stream.append(encode_separate(button.durations))
    }
  }

  stream
}

// Whether the controller's own code finds exactly these names and durations in the bytes.
pub fn plays_back(bytes: [u8], devices: [Device]) -> Bool {
  { has_exactly(pack_reader.open(bytes), devices) } catch _ { false }
}

fn has_exactly(opened: pack_reader.Pack, devices: [Device]) -> Bool {
  device_names = pack_reader.split_names(opened.device_names)
  button_names = pack_reader.split_names(opened.button_names)
  if device_names.size != devices.size { return false }

  for index, device in devices {
    if device_names[index] != device.name { return false }
    var buttons = opened.device(index)
    for button in device.buttons {
      entry = buttons.next() else return false
      name = button_names.get(entry.name_index) else return false
      if name != button.name or not plays(entry.player, button.durations) { return false }
    }

    if buttons.next() is not none { return false }
  }

  true
}

fn plays(take playing: Player, durations: [u32]) -> Bool {
  for duration in durations {
    if playing.next() != duration { return false }
  }

  playing.next() is none
}
