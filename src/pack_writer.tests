import random
import ./bit_stream { Damaged }
import ./captures { Button }
import ./fixtures { device_of }
import ./pack_check
import ./pack_reader { Missing, NotAPack }
import ./protocols { Protocol, Sender, Signal }

fn play(bytes: [u8], device_name: Str, button_name: Str) -> List<u32> {
  var playing = pack_reader.open(bytes).find_button(device_name, button_name)
  var durations = List<u32>()
  while playing.next() is some(duration) { durations.push(duration) }
  durations
}

fn expect_round_trip(devices: [Device]) {
  bytes = pack(devices)
  for device in devices {
    for button in device.buttons {
      expect play(bytes, device.name, button.name) == button.durations
    }
  }
}

fn sample() -> List<Device> {
  [device_of("tv", [[9000, 4500, 560], [], [0, 4294967295]]), device_of("fan", [[7]])]
}

test "any durations play back" (remotes: List<List<List<u32>>>) {
  expect_round_trip(List.filled_by(remotes.size, i => device_of("d{i}", remotes[i])))
}

// With so few pieces, one name often begins another. Some could be taken for spacing.
const name_pieces = ["a", "b", " ", ":", "]", "é", "\u{a0}", "\u{200d}", "\u{feff}"]

type Piece = Int where 0 <= it < name_pieces.size
type Spelling = List<Piece> where 1 <= it.size <= 3

fn names_of(spellings: [Spelling]) -> List<Text> {
  Set.of(spellings.map(pieces => pieces.map(piece => name_pieces[piece]).join(""))).keys()
}

test "any names are packed, and each finds its own button" (
  device_names: List<Spelling>,
  button_names: List<Spelling>,
  seed: u64,
) {
  var rng = random.new(seed), devices = List<Device>()
  for i, name in names_of(device_names) {
    names = names_of(button_names)
    chosen = rng.sample(names, rng.between(0, names.size))
    buttons =
      List.filled_by(chosen.size, j => Button { name: chosen[j], durations: [u32(i), u32(j)] })
    devices.push(Device { name, buttons })
  }

  expect_round_trip(devices)
}

test "names are found in whatever order each device has them" {
  var devices = sample()
  devices.push(devices[0])
  devices[2].name = "t"
  devices[2].buttons.reverse()
  expect_round_trip(devices)

  bytes = pack(devices)
  expect pack_reader.open(bytes).button_names == "b0\nb1\nb2\n"
  expect play(bytes, each("", "tv2", "tv\nfan"), "b0") fails Missing.device
  expect play(bytes, "fan", each("", "b", "b1")) fails Missing.button
}

// The ends of the alphabet, and other pairs whose bytes differ as a capital's and a small letter's
// do. Unicode would also take the Kelvin sign for a K.
const near_names = [
  "az",
  "Az",
  "aZ",
  "AZ",
  "a",
  "A",
  "@",
  "`",
  "[",
  "\{",
  "é",
  "É",
  "k",
  "\u{212a}",
]

type NearName = Int where 0 <= it < near_names.size

fn in_capitals(name: Str) -> List<u8> {
  name.bytes.map(byte => if byte is 'a'..='z' { byte - 32 } else { byte })
}

// A plain model of which name is meant.
fn meant(names: [Text], typed: Text) -> Int? {
  names.find(typed) else names.find_where(name => in_capitals(name) == in_capitals(typed))
}

test "whatever is typed finds what a plain search does" (drawn: List<(NearName, List<NearName>)>) {
  var devices = List<Device>()
  for device, buttons in Map.of_pairs(drawn) {
    devices.push(Device {
      name: near_names[device],
      buttons: Set.of(buttons)
        .map(i => Button { name: near_names[i], durations: [u32(device), u32(i)] }),
    })
  }

  bytes = pack(devices)
  for device_name in near_names {
    for button_name in near_names {
      if meant(devices.map(device => device.name), device_name) is some(i) {
        buttons = devices[i].buttons
        if meant(buttons.map(button => button.name), button_name) is some(j) {
          expect play(bytes, device_name, button_name) == buttons[j].durations
        } else {
          expect play(bytes, device_name, button_name) fails Missing.button
        }
      } else {
        expect play(bytes, device_name, button_name) fails Missing.device
      }
    }
  }
}

test "the check notices any difference from the captures" {
  bytes = pack(sample())
  expect pack_check.plays_back(bytes, sample())

  var other = sample()
  match each(0..8) {
    0 => other[0].buttons[0].durations[2] += 1
    1 => other[0].buttons[0].durations.push(1)
    2 => other[0].buttons[0].durations.truncate(2)
    3 => other[0].buttons[0].name = "b9"
    4 => other[0].buttons.truncate(2)
    5 => other[1].buttons.push(Button { name: "b1", durations: [] })
    6 => other[1].name = "lamp"
    else => other.truncate(1)
  }

  expect not pack_check.plays_back(bytes, other)
}

test "the check notices a name that hides a later one, though all play in order" {
  var devices = [device_of("d0", [[1], [2]]), device_of("d1", [[3]])]
  var bytes = pack(devices)
  match each(0..3) {
    0 => {
      devices[1].name = "d0"
      bytes = bytes.replace("d1\n", "d0\n")
    }
    1 => {
      devices[0].buttons[1].name = "b0"
      bytes = bytes.replace("b1\n", "b0\n")
    }
    else => {
      devices[0].buttons[1].name = "b0"
      bytes = encode(devices)
    }
  }

  bytes.store_le32(bytes.size - 4, crc.crc32(0, bytes[..bytes.size - 4]))
  expect pack_reader.open(bytes) succeeds
  expect not pack_check.plays_back(bytes, devices)
}

test "a pack that's cut short, or has any bit flipped, is refused" {
  bytes = pack(sample())
  for size in 0..4 { expect pack_reader.open(bytes[..size]) fails NotAPack {} }
  for size in 4..bytes.size { expect pack_reader.open(bytes[..size]) fails Damaged {} }
  for bit in 32..8 * bytes.size {
    var damaged = copy bytes
    damaged[bit / 8] ^= u8(1) << (bit % 8)
    expect pack_reader.open(damaged) fails Damaged {}
  }
}

type Command = Int where 0 <= it < 64
type Repeats = Int where 0 <= it <= 3

// What can go wrong with a capture. A position wraps around the signal.
type Mishap = jitter(u8) | glitch(u8, u32) | lose(u8) | cut(u8) | add(u32)

fn spoil(edit signal: Signal, mishap: Mishap) {
  if signal.is_empty() { return }

  match mishap {
    :jitter(seed) => {
      var rng = random.new(seed)
      for edit duration in signal { duration ^= u32(rng.below(64)) }
    }
    :glitch(at, duration) => signal[at % signal.size] = duration
    :lose(at) => _ = signal.remove(at % signal.size)
    :cut(at) => signal.truncate(at % signal.size)
    :add(duration) => signal.push(duration)
  }
}

// Arbitrary durations are nearly always stored separately, so these begin as real signals.
test "badly captured buttons play back" (
  usual: Protocol,
  presses: List<(Protocol?, Command, Repeats, Mishap?, Mishap?)>,
) {
  signals = presses.map(((protocol, command, repeats, first, second)) => {
    sender = Sender { protocol: protocol else usual, repeats, toggle: repeats % 2 == 1 }
    var signal = sender.button(command)
    for mishap in [first, second] {
      if mishap is some(happened) { spoil(edit signal, happened) }
    }

    signal
  })

  expect_round_trip([device_of("d", signals)])
}

// With so few values, patterns and repeats arise by themselves, even at the ends of the range.
test "buttons made of a few odd durations play back" (seed: u64) {
  var rng = random.stream(seed, each(0..4))
  choices: List<u32> = [0, 1, 2, 3, 500, 1000, 40_000, 2147483648, 4294967294, 4294967295]
  durations = rng.sample(choices, rng.between(1, 4))
  size = rng.between(1, 40)
  signals = List.filled_by(rng.between(1, 12), _ => {
    frame = List.filled_by(size, _ => durations[rng.below(durations.size)])
    frame.repeat(rng.between(1, 4))
  })

  expect_round_trip([device_of("d", signals)])
}

test "a pack that's damaged behind a good checksum plays something or is refused" {
  var signals = [0, 1, 2].list().flat_map(i => [protocols.nec(4, i, i), protocols.rc5(5, i)])
  signals[0][9] += 3
  var bytes = pack([device_of("d", signals + [[7, 8]])])
  end = bytes.size - 4

  var refusals = 0
  for bit in 32..8 * end {
    bytes[bit / 8] ^= u8(1) << (bit % 8)
    bytes.store_le32(end, crc.crc32(0, bytes[..end]))
    for button in 0..=signals.size {
      {
        var playing = pack_reader.open(bytes).find_button("d", "b{button}")
        for _ in 0..200 { _ = playing.next() }
      } catch _ {
        refusals += 1
      }
    }

    bytes[bit / 8] ^= u8(1) << (bit % 8)
  }

  expect 0 < refusals < (8 * end - 32) * (signals.size + 1)
}
