import ./captures { Button }
import ./pack_reader { Missing, NotAPack }

fn device_of(name: Str, signals: [List<u32>]) -> Device {
  buttons = List.filled_by(signals.size, i => Button { name: "b{i}", durations: signals[i] })
  Device { name, buttons }
}

fn play(bytes: [u8], device_name: Str, button_name: Str) -> List<u32> {
  var playing = pack_reader.open(bytes).find_button(device_name, button_name)
  var durations = List<u32>()
  while playing.next() is some(duration) { durations.push(duration) }
  durations
}

fn expect_round_trip(devices: [Device]) {
  bytes = pack(devices)
  for device in devices {
    for button in device.buttons {
      expect play(bytes, device.name, button.name) == button.durations
    }
  }
}

fn sample() -> List<Device> {
  [device_of("tv", [[9000, 4500, 560], [], [0, 4294967295]]), device_of("fan", [[7]])]
}

test "any durations play back" (remotes: List<List<List<u32>>>) {
  expect_round_trip(List.filled_by(remotes.size, i => device_of("d{i}", remotes[i])))
}

test "names are found in whatever order each device has them" {
  var devices = sample()
  devices.push(devices[0])
  devices[2].name = "t"
  devices[2].buttons.reverse()
  expect_round_trip(devices)

  bytes = pack(devices)
  expect pack_reader.open(bytes).button_names == "b0\nb1\nb2\n"
  expect play(bytes, each("", "tv2", "tv\nfan"), "b0") fails Missing.device
  expect play(bytes, "fan", each("", "b", "b1")) fails Missing.button
}

test "the check notices any difference from the captures" {
  bytes = pack(sample())
  expect plays_back(bytes, sample())

  var other = sample()
  match each(0..8) {
    0 => other[0].buttons[0].durations[2] += 1
    1 => other[0].buttons[0].durations.push(1)
    2 => other[0].buttons[0].durations.truncate(2)
    3 => other[0].buttons[0].name = "b9"
    4 => other[0].buttons.truncate(2)
    5 => other[1].buttons.push(Button { name: "b1", durations: [] })
    6 => other[1].name = "lamp"
    else => other.truncate(1)
  }

  expect not plays_back(bytes, other)
}

test "a pack that's cut short, or has any bit flipped, is refused" {
  bytes = pack(sample())
  for size in 0..4 { expect pack_reader.open(bytes[..size]) fails NotAPack {} }
  for size in 4..bytes.size { expect pack_reader.open(bytes[..size]) fails Damaged {} }
  for bit in 32..8 * bytes.size {
    var damaged = copy bytes
    damaged[bit / 8] ^= u8(1) << (bit % 8)
    expect pack_reader.open(damaged) fails Damaged {}
  }
}
