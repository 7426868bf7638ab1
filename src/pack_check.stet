// Checks a new pack against its captures, with the code that a controller runs.

import ./bit_stream
import ./captures
import ./contents
import ./pack_reader
import ./player

// `stores` and the next two say what the packer is proved to write. The check is proved to pass
// then.
pub spec fn stores(
  stored: contents.StoredDevice,
  buttons: [captures.Button],
  names: [List<u8>],
) -> Bool {
  stored.is_sound() and stored.buttons.size == buttons.size and every i, button in buttons {
    stored.buttons[i].durations == button.durations
      and names.get(stored.buttons[i].name_index) == button.name.bytes
  }
}

pub spec fn has_device(pack: contents.StoredPack, index: Int, device: captures.Device) -> Bool {
  any stored: contents.StoredDevice {
    pack.devices.list.get(index) == stored.bits()
      and stored.name_width == pack.name_width
      and stores(stored, device.buttons, pack_reader.name_list(pack.button_names))
  }
}

spec fn has_devices(pack: contents.StoredPack, devices: [captures.Device]) -> Bool {
  captures.are_named_apart(devices)
    and pack_reader.name_list(pack.device_names) == devices.map(device => device.name.bytes)
    and pack_reader.name_list(pack.button_names).all_distinct(name => name)
    and every i, device in devices { has_device(pack, i, device) }
}

// Whether the controller's own code finds exactly these names and durations in the bytes. Looking
// each button up by name would take quadratic time, so this walks them, and checks that no name
// hides a later one.
pub fn plays_back(bytes: [u8], devices: [captures.Device]) -> Bool {
  claim every stored: contents.StoredPack {
    if stored.is_in(bytes) and has_devices(stored, devices) { result }
  }

  { has_exactly(pack_reader.open(bytes), devices) } catch _ { false }
}

fn has_exactly(opened: pack_reader.Pack, devices: [captures.Device]) -> Bool {
  claim if succeeds and result {
    every device in devices {
      every button in device.buttons {
        opened.player_of(device.name, button.name) is some(found) and found.plays(button.durations)
      }
    }
  }

  claim every stored: contents.StoredPack {
    if opened.holds(stored) and has_devices(stored, devices) { succeeds and result }
  }

  device_names = pack_reader.split_names(opened.device_names)
  button_names = pack_reader.split_names(opened.button_names)
  if device_names.size != devices.size { return false }
  if not are_distinct(device_names) or not are_distinct(button_names) { return false }

  for index, device in devices {
    if device_names[index] != device.name { return false }
    if not has_buttons(opened.device(index), button_names, device.buttons) { return false }
  }

  true
}

fn has_buttons(take stored: pack_reader.Buttons, names: [Str], buttons: [captures.Button]) -> Bool {
  claim if succeeds and result {
    every button in buttons { is_found(old stored, names, button) }
  }

  claim every device: contents.StoredDevice {
    if (old stored).is_at(pack_reader.Visit { stored: device, at: 0 })
        and stores(device, buttons, names)
        and buttons.all_distinct(button => button.name) {
      succeeds and result
    }
  }

  var seen = Set<bit_stream.Number>()
  for at, button in buttons {
    invariant every earlier in buttons[..at] { is_found(old stored, names, earlier) }
    invariant every index in seen {
      any earlier in buttons[..at] { names.get(index) == earlier.name }
    }

    invariant every device: contents.StoredDevice {
      if (old stored).is_at(pack_reader.Visit { stored: device, at: 0 })
          and stores(device, buttons, names) {
        stored.is_at(pack_reader.Visit { stored: device, at })
      }
    }

    invariant every index: bit_stream.Number {
      seen.has(index) or identical(stored.player_of(index), (old stored).player_of(index))
    }

    entry = stored.next() else return false
    if names.get(entry.name_index) != button.name or seen.has(entry.name_index) { return false }
    if not plays(entry.player, button.durations) { return false }
    seen.add(entry.name_index)
  }

  stored.next() is none
}

spec fn is_found(stored: pack_reader.Buttons, names: [Str], button: captures.Button) -> Bool {
  any index, name in names {
    name == button.name and stored.player_of(index) is some(found) and found.plays(button.durations)
  }
}

fn are_distinct(names: [Str]) -> Bool {
  claim result == names.all_distinct(name => name)

  Set.of(names).size == names.size
}

fn plays(take playing: player.Player, durations: [u32]) -> Bool {
  claim (succeeds and result) == (old playing).plays(durations)

  for at, duration in durations {
    invariant playing.plays(durations[at..]) == (old playing).plays(durations)

    if playing.next() != duration { return false }
  }

  playing.next() is none
}
