import random
import ./fixtures { device_of }
import ./protocols { Protocol, Sender, Signal, jittered, nec }

const any_move = Tolerance { ticks: 4294967295, percent: 100 }

fn cleaned(signals: [Signal], tolerance: Tolerance) -> List<Signal> {
  clean([device_of("remote", signals)], tolerance)[0].buttons.map(button => button.durations)
}

fn meant_by(signals: [Signal]) -> List<Signal> {
  intent.durations(device_of("remote", signals).buttons)
}

fn remote(button: fn(Int) -> Signal) -> List<Signal> { List.filled_by(12, i => button(11 * i)) }

// Moves every fifth duration by up to `most` ticks, so that most of each timing's are still exact.
fn roughened(signals: [Signal], most: Int, edit rng: random.Rng) -> List<Signal> {
  var rough = copy signals
  for button, signal in signals {
    for i, duration in jittered(signal, most, edit rng) {
      if (button + i) % 5 == 0 { rough[button][i] = duration }
    }
  }

  rough
}

fn pressed(protocol: Protocol, command: Int, repeats: Size) -> Signal {
  // At this address, RC6 has an on of a third length, which only the odd commands send.
  address: Int? = if protocol is :rc6 { 0x84 } else { none }
  Sender { protocol, address, repeats, toggle: command % 2 == 0 }.button(command)
}

// A single frame, with no gap after it.
fn tapped(protocol: Protocol, command: Int) -> Signal {
  signal = pressed(protocol, command, repeats: 0)
  if signal.size % 2 == 0 { protocols.without_last(signal) } else { signal }
}

// Up to three frames. Sharp's inverted second frame is always sent.
fn held(protocol: Protocol, command: Int) -> Signal {
  repeats = if protocol is :sharp { 1 + command % 2 } else { command % 3 }
  pressed(protocol, command, repeats)
}

test "exact captures are unchanged, however wide the tolerance" (commands: List<u8>) {
  protocol = each(Protocol.all)
  exact = commands.map(command => held(protocol, command))

  // This doesn't rely on the device's being no smaller.
  expect meant_by(exact) == exact
}

test "exact captures of several protocols are unchanged" (commands: List<u8>, seed: u64) {
  var rng = random.new(seed)
  exact = commands.map(command => held(Protocol.all[rng.below(Protocol.all.size)], command))
  expect cleaned(exact, any_move) == exact
}

test "two protocols on one remote each keep their own timings" {
  var rng = random.new(1)
  (first, second) = (each(Protocol.all), each(Protocol.all))
  exact = remote(command => held(first, command)) + remote(command => held(second, command + 1))
  expect cleaned(roughened(exact, 40, edit rng), any_move) == exact
}

test "two code tables keep their own timings, and one button that's a little off doesn't" {
  exact = remote(command => nec(4, command))
  longer = exact.map(signal => signal.map(duration => duration + 4))
  expect cleaned(exact + longer[..2], any_move) == exact + longer[..2]
  expect cleaned(exact + longer[..1], any_move) == exact + exact[..1]
}

test "a capture that began late is cleaned to the others' timings" {
  var rng = random.new(each(0..4))
  exact = remote(command => nec(4, command))
  late = copy exact[0][20..]
  expect cleaned(exact + [jittered(late, 40, edit rng)], any_move) == exact + [late]
}

test "a glitch moves neither its frame's gap nor the others'" {
  var rng = random.new(1), exact = remote(command => held(:sony, command))
  var signals = roughened(exact, 40, edit rng)
  position = each(0, 3)
  (exact[2][position], signals[2][position]) = (exact[2][position] + 700, exact[2][position] + 700)
  signals[2][25] += 9
  expect cleaned(signals, any_move) == exact
}

test "each timing takes the value that most of its durations have, however wide the tolerance" {
  var rng = random.new(each(0..3))
  protocol = each(Protocol.all)
  is_held = each(false, true)
  exact =
    remote(command => if is_held { held(protocol, command) } else { tapped(protocol, command) })
  tolerance = each(Tolerance { ticks: 40 }, any_move)
  expect cleaned(roughened(exact, 40, edit rng), tolerance) == exact
}

test "jitter in every duration leaves one value for each timing" {
  var rng = random.new(each(0..3))
  protocol = each(Protocol.all)
  exact = remote(command => tapped(protocol, command))
  var values = Map<(Int, u32), u32>()
  for button, signal in cleaned(exact.map(signal => jittered(signal, 40, edit rng)), any_move) {
    for i, duration in signal {
      expect values.get_or_insert((i % 2, exact[button][i]), duration) == duration
      expect (Int(duration) - exact[button][i]).abs() <= 40
    }
  }
}

test "the limit is the larger of the two, is allowed, and is a share of the captured value" {
  (tolerance, position, farthest, too_far) = each(
    (Tolerance { ticks: 100 }, 2, 660, 661),
    (Tolerance { ticks: 100, percent: 10 }, 2, 460, 459),
    (Tolerance { percent: 10 }, 2, 622, 623),
    (Tolerance { percent: 10 }, 2, 510, 509),
    (Tolerance { ticks: 100, percent: 10 }, 0, 10_000, 10_001),
  )

  var rng = random.new(1), exact = remote(command => nec(4, command))
  var signals = roughened(exact, 40, edit rng)
  (signals[0][position], signals[1][position]) = (u32(farthest), u32(too_far))
  exact[1][position] = u32(too_far)
  expect cleaned(signals, tolerance) == exact
}

test "zeros, glitches and a garbled button stay, and the rest is still cleaned" {
  var rng = random.new(each(0..4)), exact = remote(command => nec(4, command))
  var signals = roughened(exact, 40, edit rng)
  for (button, position, ticks) in [(0, 4, 0), (1, 0, 0), (2, 10, 1260), (3, 10, 1270), (4, 6, 1)] {
    (exact[button][position], signals[button][position]) = (u32(ticks), u32(ticks))
  }

  odd: List<Signal> = [[], [5], protocols.noise(67, edit rng)]
  expect cleaned(signals + odd, any_move) == exact + odd
}

test "a device that would be no smaller is left as it was" {
  // These are stored separately, where either value takes as many bits.
  signals: List<Signal> = [[900, 450, 560, 561, 562, 563, 564]]
  expect meant_by(signals) != signals
  expect cleaned(signals, any_move) == signals
}

// Checks the rules that have to hold for any captures, without the helpers that cleaning uses.
fn expect_rules_kept(devices: [Device], tolerance: Tolerance) {
  after = clean(devices, tolerance)
  expect after.map(device => device.name) == devices.map(device => device.name)
  expect pack_writer.pack(after).size <= pack_writer.pack(devices).size
  for d, device in devices {
    expect after[d] == device or pack_writer.pack([after[d]]).size < pack_writer.pack([device]).size
    expect after[d].buttons.map(button => (button.name, button.durations.size))
      == device.buttons.map(button => (button.name, button.durations.size))

    for b, button in device.buttons {
      for i, captured in button.durations {
        now = after[d].buttons[b].durations[i]
        distance = (Int(now) - captured).abs()
        expect distance <= tolerance.ticks or 100 * distance <= tolerance.percent * captured
        expect (now == 0) == (captured == 0)
      }
    }
  }
}

test "the rules hold for any durations" (remotes: List<List<Signal>>, tolerance: Tolerance) {
  expect_rules_kept(List.filled_by(remotes.size, i => device_of("d{i}", remotes[i])), tolerance)
}

test "the rules hold for remotes with any jitter and glitches" (
  seed: u64,
  ticks: u8,
  percent: Percent,
  glitches: [u32; 3],
) {
  var rng = random.new(seed)
  (protocol, jitter) = (Protocol.all[rng.below(Protocol.all.size)], rng.below(160))
  var signals = List.filled_by(rng.between(1, 6), _ => {
    jittered(held(protocol, rng.below(128)), jitter, edit rng)
  })

  for glitch in glitches {
    edit signal = signals[rng.below(signals.size)]
    signal[rng.below(signal.size)] = glitch
  }

  expect_rules_kept([device_of("remote", signals)], Tolerance { ticks, percent })
}

type ShortPulse = Int where 100 <= it <= 600
type Digit = Int where 0 <= it <= 15
type Codes = List<[Digit; 6]> where 1 <= it.size <= 12

// As in XMP, each off sends a digit. The symbols are as close as README.md allows for the jitter.
test "a cleaned button sends the digits that were captured, however rare or long their symbols" (
  unit: ShortPulse,
  roughness: Percent,
  codes: Codes,
  seed: u64,
) {
  var rng = random.new(seed), exact = List<Signal>(), learned = List<Signal>()
  jitter = unit * roughness / 600
  spacing = max(unit / 2 + jitter, unit / 3 + 2 * jitter) + 2
  for code in List.filled(1, [Digit(0); 6]) + codes {
    digits = [0, 0, 15].list() + code.list()
    signal = digits.flat_map(digit => [u32(unit), u32(4 * unit + spacing * digit)]) + [u32(unit)]
    exact.append([signal].repeat(3))
    learned.append(protocols.jittered_both_ways(signal, jitter, edit rng))
  }

  meant = meant_by(learned)
  for button, signal in meant {
    for i, ticks in signal { expect (Int(ticks) - exact[button][i]).abs() <= jitter }
  }

  // A rare symbol may keep its jitter, but the first code has none.
  expect meant[..3] == exact[..3]
}

// A few buttons or many, of one address, with up to `jitter` in every duration.
fn learned_remote(
  button: fn(Int, Int) -> Signal,
  jitter: Int,
  edit rng: random.Rng,
) -> List<Signal> {
  address = rng.below(32)
  List.filled_by([1, 2, 3, 10, 20][rng.below(5)], _ => {
    jittered(button(address, rng.below(128)), jitter, edit rng)
  })
}

test "a protocol is cleaned as it is alone, beside one whose symbols differ" {
  // Sony's longer frames can have as many pulses as one of RC6's.
  sony = Sender { protocol: :sony, sony_bits: each(12, 15, 20) }
  sharp = Sender { protocol: :sharp, repeats: 1 }
  (rc5, rc6) = (Sender { protocol: :rc5 }, Sender { protocol: :rc6 })
  (first, second) = each((sony, rc5), (sony, rc6), (sony, sharp), (rc6, sharp))
  jitter = each(40, 70, 100)
  var rng = random.new(1)
  for _ in 0..100 {
    a = learned_remote(
      (address, command) => Sender { ..first, address }.button(command),
      jitter,
      edit rng,
    )
    b = learned_remote(
      (address, command) => Sender { ..second, address }.button(command),
      jitter,
      edit rng,
    )
    expect meant_by(a + b) == meant_by(a) + meant_by(b)
  }
}

// Many protocols are NEC with other lengths, as JVC and Samsung are. The scales are percentages.
data NecLike { opening_scale: Int, symbol_scale: Int, bits: Size }

fn NecLike.button(self, address: Int, command: Int) -> Signal {
  opening = [9000, 4500].map(ticks => u32(ticks * @opening_scale / 100))
  (short, long) = (u32(560 * @symbol_scale / 100), u32(1690 * @symbol_scale / 100))
  bits = protocols.low_first(address | (command << 8) | (1 << 15), @bits)
  protocols.pulse_distance(opening, bits, short, short, long)
}

test "a protocol is cleaned as it is alone, beside one whose symbols are alike" {
  jitter = each(0, 40, 70, 100)
  other_bits = each(16, 28, 32, 48)
  var rng = random.new(1)
  for _ in 0..100 {
    // Where the frames are as long, the openings have to be over a quarter apart.
    scales = if other_bits == 32 { [50, 70, 140, 200] } else { [50, 88, 93, 107] }
    other = NecLike {
      opening_scale: scales[rng.below(4)],
      symbol_scale: rng.between(94, 106),
      bits: other_bits,
    }

    a = learned_remote((address, command) => nec(address, command), jitter, edit rng)
    b = learned_remote((address, command) => other.button(address, command), jitter, edit rng)

    // There, too, one button may be taken for the others with a glitch, but it keeps its opening.
    if other_bits == 32 and min(a.size, b.size) == 1 {
      expect meant_by(a + b).map(signal => signal[0])
        == (meant_by(a) + meant_by(b)).map(signal => signal[0])
    } else {
      expect meant_by(a + b) == meant_by(a) + meant_by(b)
    }
  }
}

type Ratio = Int where 4 <= it <= 28

test "a common off is cleaned as a symbol, and not as a gap, however long it is" (
  ratio: Ratio,
  commands: List<u8>,
  seed: u64,
) {
  var rng = random.new(seed)
  offs = [410, u32(330 * ratio), u32(410 * ratio)]
  exact = commands.map(command => protocols.zenith(command, offs, frames: 1 + command % 3))
  for button, signal in meant_by(exact.map(signal => jittered(signal, 40, edit rng))) {
    for i, ticks in signal {
      if exact[button][i] < 90_000 { expect (Int(ticks) - exact[button][i]).abs() <= 40 }
    }
  }
}
