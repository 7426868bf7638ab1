// Takes the jitter out of captures. src/intent.stet guesses what each duration was meant to be, and
// this decides which guesses to follow, so the rules of cleaning hold however bad the guesses are.

import parallel
import ./captures { Button, Device }
import ./intent
import ./name_writer { NameList }
import ./pack_writer

// A saving of less than a byte may leave the pack as large as it was.
const least_saving = 8

pub type Percent = Int where 0 <= it <= 100, "must be from 0 to 100"

// A duration may move by `ticks`, or by `percent` of its captured value, whichever is more.
pub data Tolerance { ticks: u32 = 0, percent: Percent = 0 }

fn Tolerance.allows(self, captured: u32, meant: u32) -> Bool {
  limit = max(Int(@ticks), Int(captured) * @percent / 100)
  captured > 0 and meant > 0 and (Int(meant) - captured).abs() <= limit
}

pub fn clean(devices: [Device], tolerance: Tolerance) -> List<Device> {
  (_, button_names) = pack_writer.list_names(devices)
  parallel.map(devices, device => clean_device(device, tolerance, button_names))
}

fn clean_device(device: Device, tolerance: Tolerance, button_names: NameList) -> Device {
  meant = intent.durations(device.buttons)
  buttons = List.filled_by(device.buttons.size, i => moved(device.buttons[i], meant[i], tolerance))
  if buttons == device.buttons { return device }

  cleaned = Device { name: device.name, buttons }
  saving =
    pack_writer.device_size(device, button_names) - pack_writer.device_size(cleaned, button_names)
  if saving >= least_saving { cleaned } else { device }
}

fn moved(button: Button, meant: [u32], tolerance: Tolerance) -> Button {
  durations = List.filled_by(button.durations.size, i => {
    if tolerance.allows(button.durations[i], meant[i]) { meant[i] } else { button.durations[i] }
  })

  Button { name: button.name, durations }
}
