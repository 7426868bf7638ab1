part of pack_reader

pub spec fn Pack.holds(self, stored: StoredPack) -> Bool {
  @device_names == stored.device_names
    and @button_names == stored.button_names
    and @name_width == stored.name_width
    and @devices.holds(stored.devices.list)
}

pub spec fn Pack.has_device(self, index: Int, stored: StoredDevice) -> Bool {
  stored.is_sound() and stored.name_width == @name_width and any devices: spelling.Sections {
    @devices.holds(devices.list) and devices.list.get(index) == stored.bits()
  }
}

// A device, and how many of its buttons have been visited.
pub spec data Visit { stored: StoredDevice, at: Int }

pub spec fn Visit.bits_before(self, count: Int) -> List<Bool> {
  contents.buttons_bits(
    @stored.buttons.slice(0, count) else [],
    @stored.name_width,
    @stored.choice_width,
  )
}

pub spec fn Buttons.is_at(self, visit: Visit) -> Bool {
  stored = visit.stored
  stored.is_sound()
    and 0 <= visit.at <= stored.buttons.size
    and @descriptions.holds(stored.descriptions.list)
    and @choice_width == stored.choice_width
    and @name_width == stored.name_width
    and @next_name_index == contents.next_name_index(stored.buttons[..visit.at])
    and visit.bits_before(visit.at) + @stream.rest() == visit.bits_before(stored.buttons.size)
}

spec fn Buttons.is_before_button(self, visit: Visit) -> Bool {
  button = visit.stored.buttons.get(visit.at) else return @stream.remaining() == 0
  bits = contents.name_bits(button.name_index, @next_name_index, @name_width)
    + spelling.field_bits(button.choice, @choice_width)
    + button.record
  @stream.is_at(bits) and visit.bits_before(visit.at + 1) == visit.bits_before(visit.at) + bits
}

proof fn button_comes_next(buttons: Buttons, visit: Visit) {
  require buttons.is_at(visit)
  claim buttons.is_before_button(visit)

  if visit.at < visit.stored.buttons.size {
    contents.earlier_buttons_come_first(
      visit.stored.buttons,
      visit.at + 1,
      buttons.name_width,
      buttons.choice_width,
    )
  }
}
