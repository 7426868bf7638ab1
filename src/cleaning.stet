// Takes the jitter out of captures. src/intent.stet guesses what each duration was meant to be, and
// this decides which guesses to follow, so the rules of cleaning hold however bad the guesses are.

import parallel
import ./captures { Button, Device, are_named_apart }
import ./intent
import ./name_writer { NameList }
import ./pack_writer

// A saving of less than a byte may leave the pack as large as it was.
const least_saving = 8

pub type Percent = Int where 0 <= it <= 100, "must be from 0 to 100"

// A duration may move by `ticks`, or by `percent` of its captured value, whichever is more.
pub data Tolerance { ticks: u32 = 0, percent: Percent = 0 }

fn Tolerance.allows(self, captured: u32, meant: u32) -> Bool {
  limit = max(Int(@ticks), Int(captured) * @percent / 100)
  captured > 0 and meant > 0 and (Int(meant) - captured).abs() <= limit
}

spec fn is_allowed(captured: Int, cleaned: Int, tolerance: Tolerance) -> Bool {
  distance = (cleaned - captured).abs()
  (distance <= tolerance.ticks or 100 * distance <= tolerance.percent * captured)
    and (cleaned == 0) == (captured == 0)
}

spec fn keeps_button(captured: Button, cleaned: Button, tolerance: Tolerance) -> Bool {
  cleaned.name == captured.name
    and cleaned.durations.size == captured.durations.size
    and every i, ticks in captured.durations { is_allowed(ticks, cleaned.durations[i], tolerance) }
}

spec fn keeps_device(captured: Device, cleaned: Device, tolerance: Tolerance) -> Bool {
  cleaned.name == captured.name
    and cleaned.buttons.size == captured.buttons.size
    and every i, button in captured.buttons { keeps_button(button, cleaned.buttons[i], tolerance) }
}

pub fn clean(devices: [Device], tolerance: Tolerance) -> List<Device> {
  // Nothing is added, dropped, renamed or reordered, and no duration moves further than it may.
  claim result.size == devices.size
  claim every i, device in devices { keeps_device(device, result[i], tolerance) }

  // A device is smaller in the pack, or else it's as it was.
  claim every i, device in devices {
    result[i] == device
      or pack_writer.device_size(result[i], pack_writer.list_button_names(devices)) + 8
        <= pack_writer.device_size(device, pack_writer.list_button_names(devices))
  }

  button_names = pack_writer.list_button_names(devices)
  parallel.map(devices, device => clean_device(device, tolerance, button_names))
}

pub proof fn cleaning_never_makes_a_larger_pack(devices: [Device], tolerance: Tolerance) {
  require are_named_apart(devices)
  claim are_named_apart(clean(devices, tolerance))
  claim if clean(devices, tolerance) returns cleaned
      and pack_writer.pack(devices) returns before
      and pack_writer.pack(cleaned) returns after {
    after.size <= before.size
  }

  if clean(devices, tolerance) returns cleaned {
    prove pack_writer.have_same_names(devices, cleaned)
    prove are_named_apart(cleaned)
    pack_writer.smaller_devices_make_smaller_pack(devices, cleaned)
  }
}

fn clean_device(device: Device, tolerance: Tolerance, button_names: NameList) -> Device {
  claim keeps_device(device, result, tolerance)
  claim result == device
    or pack_writer.device_size(result, button_names) + 8
      <= pack_writer.device_size(device, button_names)

  meant = intent.durations(device.buttons)
  buttons = List.filled_by(device.buttons.size, i => moved(device.buttons[i], meant[i], tolerance))
  if buttons == device.buttons { return device }

  cleaned = Device { name: device.name, buttons }
  saving =
    pack_writer.device_size(device, button_names) - pack_writer.device_size(cleaned, button_names)
  if saving >= least_saving { cleaned } else { device }
}

fn moved(button: Button, meant: [u32], tolerance: Tolerance) -> Button {
  claim keeps_button(button, result, tolerance)

  // Each duration that may move does.
  claim every i, captured in button.durations {
    meant.get(i) is some(ticks)
      and result.durations[i]
        == if is_allowed(captured, ticks, tolerance) { ticks } else { captured }
  }

  durations = List.filled_by(button.durations.size, i => {
    if tolerance.allows(button.durations[i], meant[i]) { meant[i] } else { button.durations[i] }
  })

  Button { name: button.name, durations }
}
