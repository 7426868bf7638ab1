import random
import ./bit_stream { index_width }
import ./captures { Device }
import ./fixtures { device_of }
import ./pack_writer
import ./protocols { Sender, Signal, jittered, nec, sony }

// Plans a remote with these buttons, after checking that its pack plays them back.
fn plan_of(signals: [Signal]) -> List<Description> {
  device = device_of("remote", signals)
  _ = pack_writer.pack([device])
  plan(device.buttons)
}

// The size of each description's family, largest first, with how many bits it stores for a button.
fn summary(signals: [Signal]) -> List<(Int, Int)> {
  plan_of(signals)
    .map(described => (described.buttons.size, described.rules.count(rule => rule is :stored)))
    .sorted()
    .reversed()
}

// Makes 32 buttons, whose commands need five bits.
fn remote(button: fn(Int) -> Signal) -> List<Signal> { List.filled_by(32, i => button(i)) }

const senders: List<Sender> = [
  Sender { protocol: :nec },
  Sender { protocol: :nec, repeats: 2 },
  Sender { protocol: :samsung },
  Sender { protocol: :sony, repeats: 2 },
  Sender { protocol: :sharp, repeats: 2 },
  Sender { protocol: :jvc, repeats: 2 },
  Sender { protocol: :rcmm },
  Sender { protocol: :rc5, repeats: 1 },
  Sender { protocol: :rc6 },
  Sender { protocol: :rc6, address: 0x84, toggle: true },
]

type SenderIndex = Int where 0 <= it < senders.size

fn remote_of(sender: Sender) -> List<Signal> { remote(command => sender.button(command)) }

test "an exact button takes only the bits of its command" {
  [described] = plan_of(remote_of(each(senders))) else panic("expected one description")
  expect described.records.map(record => record.size()) == List.filled(32, 5)
  expect described.bits.size() < 400
}

test "jitter doesn't hide the structure, and costs little more than its own entropy" {
  var rng = random.new(each(0..4))
  signals = remote_of(each(senders)).map(signal => jittered(signal, 40, edit rng))
  expect summary(signals) == [(32, 5)]

  // There are 81 equally likely errors, which is 6.3 bits. The command and the size take 16 more.
  spent = plan_of(signals)[0].records.sum(record => record.size())
  expect spent < signals.sum(signal => 7 * signal.size + 16)
}

test "buttons that were held for different times share a description" {
  expect summary(remote(i => nec(4, i, repeats: i % 4))) == [(32, 5)]
  expect summary(remote(i => sony(1, i, frames: 1 + i % 5))) == [(32, 5)]
  expect summary(remote(i => protocols.sharp(1, i, frames: 2 + i % 3))) == [(32, 5)]
}

test "Zenith's longest off is a symbol, and not a gap" {
  buttons = List.filled_by(40, i => Button { name: "k{i}", durations: protocols.zenith(i) })
  expect pack_writer.pack([Device { name: "tv", buttons }]).size <= 300
}

type ShortOff = Int where 200 <= it <= 600

// In tenths of the short off, up to README.md's limit.
type Ratio = Int where 40 <= it <= 320

test "an exact button takes only the bits of its command, however long its common offs are" (
  short: ShortOff,
  ratio: Ratio,
  is_held: Bool,
) {
  (off, long) = (u32(short), u32(short * ratio / 10))
  expect summary(remote(i => {
    protocols.zenith(i, [off, long - long / 5, long], frames: if is_held { 1 + i % 4 } else { 1 })
  })) == [(32, 5)]

  // As in NEC, but with this off for a 1.
  expect summary(remote(i => {
    bits = protocols.low_first(i | ((255 - i) << 8), 16)
    protocols.pulse_distance([9000, 4500], bits, 560, off, long)
  })) == [(32, 5)]
}

test "an air conditioner's 208 bits come down to a few" {
  [(count, stored)] = summary(remote(i => protocols.air_conditioner(16 + i % 8, i / 8)))
    else panic("expected one description")

  expect count == 32 and stored <= 10
}

test "two protocols on one remote get a description each" {
  expect summary(remote(i => if i % 2 == 0 { nec(4, i) } else { sony(1, i) })) == [(16, 4), (16, 4)]
}

test "an RC6 remote that was captured with its toggle bit both ways gets two descriptions" {
  signals = remote(i => protocols.rc6(22, i, toggle: i >= 16))
  expect summary(signals) == [(16, 4), (16, 4)]
  expect plan_of(signals).all(described => described.records.all(record => record.size() == 4))
}

test "noise and empty buttons are stored separately" {
  var rng = random.new(each(0..8))
  odd: List<Signal> = [[], [5], protocols.noise(67, edit rng), protocols.noise(400, edit rng)]
  expect summary(odd + remote(i => nec(4, i))) == [(32, 5)]
}

test "a device that's larger than the sample still gets one description" {
  expect summary(List.filled_by(256, i => nec(4, i))) == [(256, 8)]
}

test "a button that breaks the others' rules leaves their description" {
  var signals = remote(i => nec(4, i))
  signals[each(0, 13, 31)] = protocols.nec_frame(0x5a3c_96e7)
  expect summary(signals) == [(31, 5), (1, 0)]
}

test "several odd buttons leave, and the rest still take five bits" {
  odd = [0x5a3c_96e7, 0x1234_5678, 0x0bad_cafe].map(word => protocols.nec_frame(word))
  expect summary(remote(i => nec(4, i)) + odd)[0] == (32, 5)
}

test "a second address is one more bit, which isn't worth a description" {
  expect summary(remote(i => nec(4, i)) + remote(i => nec(0x5d, i))) == [(64, 6)]
}

test "a button with one glitch stays, since a correction is cheaper than a description" {
  var signals = remote(i => nec(4, i))
  signals[each(0, 16, 31)][10] = 2900
  expect summary(signals) == [(32, 5)]
}

test "protocols with one shape but different timings are parted" {
  var rng = random.new(1)
  jitter = each(0, 40)
  signals = remote(i => nec(4, i)) + remote(i => protocols.samsung(7, i))
  expect summary(signals.map(signal => jittered(signal, jitter, edit rng))) == [(32, 5), (32, 5)]

  slower = remote(i => nec(4, i).map(ticks => ticks + ticks / 20))
  expect plan_of(remote(i => nec(4, i)) + slower).map(described => described.records[0].size())
    == [5, 5]
}

test "buttons that run slow leave no symbols behind, and take none with them" {
  slow = [32, 33].map(command => nec(4, command).map(ticks => ticks + ticks / 10))
  expect plan_of(remote(i => nec(4, i)) + slow)
      .map(described => described.layout.symbols(false).map(symbol => symbol.ticks))
      .sorted()
    == [[560, 1690], [616, 1859]]
}

type Many = Int where 16 <= it <= 40

// A family may be read as another one with a few glitches, as RC6 may with its toggle flipped.
test "no exact button needs corrections, whichever two families share a remote" (
  first: SenderIndex,
  second: SenderIndex,
  address: u8,
  counts: (Many, Many),
  seed: u64,
) {
  var rng = random.new(seed)
  commands = rng.sample(List.filled_by(128, i => i), counts.0 + counts.1)
  toggled =
    List.filled_by(commands.size, i => protocols.rc6(address, commands[i], toggle: i < counts.0))

  for pair in [remote_of(senders[first]) + remote_of(senders[second]), toggled] {
    var signals = copy pair
    rng.shuffle(edit signals)
    descriptions = plan_of(signals)
    expect descriptions.sum(described => described.buttons.size) == signals.size
    for described in descriptions {
      // Beside its code, a record has up to three bits to say how long the button was held.
      most = described.rules.count(rule => rule is :stored) + 3
      expect described.records.all(record => record.size() <= most)
    }
  }
}

type Count = Int where 3 <= it <= 12
type Percent = Int where 50 <= it <= 200
type Fault = garbled | scaled(Percent) | glitch(u8, u16) | foreign(SenderIndex)
type Faults = List<Fault> where it.size <= 3

fn spoiled(take signal: Signal, fault: Fault, edit rng: random.Rng) -> Signal {
  match fault {
    :garbled => signal = protocols.noise(signal.size, edit rng)
    :scaled(percent) => signal = signal.map(ticks => u32(Int(ticks) * percent / 100))
    :glitch(at, ticks) => signal[at % signal.size] = ticks
    :foreign(sender) => signal = remote_of(senders[sender])[rng.below(32)]
  }

  signal
}

// A symbol's timing is a median, so it's a duration that one of its senders has at that level.
test "every symbol of a description is sent by one of its own buttons" (
  sender: SenderIndex,
  count: Count,
  faults: Faults,
  has_jitter: Bool,
  seed: u64,
) {
  var rng = random.new(seed)
  exact = remote_of(senders[sender])
  var signals = rng.sample(exact, count)
  for fault in faults { signals.push(spoiled(exact[rng.below(32)], fault, edit rng)) }
  if has_jitter {
    for edit signal in signals { signal = signal.map(ticks => ticks + u32(rng.below(40))) }
  }

  rng.shuffle(edit signals)
  for described in plan_of(signals) {
    // The format requires a short and a long at each level.
    if described.layout.is_biphase { continue }
    for on in [true, false] {
      var sent = Set<u32>()
      for button in described.buttons {
        for i in Int(not on)..signals[button].size by 2 { sent.add(signals[button][i]) }
      }

      for symbol in described.layout.symbols(on) { expect sent.has(symbol.ticks) }
    }
  }
}

// A receiver lengthens the ons and shortens the offs, and then the learner rounds them.
fn learned(signal: Signal, interval: Int, edit rng: random.Rng) -> Signal {
  List.filled_by(signal.size, i => {
    ticks = Int(signal[i]) + (if i % 2 == 0 { 40 } else { -40 }) + rng.between(-25, 25)
    u32((ticks + interval / 2) / interval * interval)
  })
}

// Puts the odd buttons anywhere among the usual ones, and checks that this takes no more room than
// giving them a device of their own, beyond each button's choice of description.
fn expect_unspoiled(usual: [Signal], odd: [Signal], edit rng: random.Rng) {
  var mixed = copy usual, at = 0
  for signal in odd {
    at = [at, rng.between(at, mixed.size), mixed.size][rng.below(3)]
    mixed.insert(at, signal)
    at += 1
  }

  var apart = [device_of("remote", usual), device_of("odd", odd)]
  for i, edit button in apart[1].buttons { button.name = "b{usual.size + i}" }
  choices = apart.sum(device => plan(device.buttons).size) + 1
  choice_bytes = (mixed.size * index_width(choices)).ceil_div(8)
  expect pack_writer.pack([device_of("remote", mixed)]).size
    <= pack_writer.pack(apart).size + choice_bytes
}

type Interval = Int where 2 <= it <= 128
type ManyOrFew = Int where 4 <= it <= 80
type Source = code_table | receiver(Interval) | fine_receiver | one_tick_off
type Sources = List<Source> where 1 <= it.size <= 3

test "a few buttons that are off the others' interval cost what they would as a device" (
  sender: SenderIndex,
  count: ManyOrFew,
  interval: Interval,
  sources: Sources,
  seed: u64,
) {
  var rng = random.new(seed)
  exact = remote_of(senders[sender])
  usual = List.filled_by(count, i => learned(exact[i % 32], interval, edit rng))
  odd = sources.map(source => {
    var signal = exact[rng.below(32)]
    match source {
      :code_table => {}
      :receiver(other) => signal = learned(signal, other, edit rng)
      :fine_receiver => signal = learned(signal, 1, edit rng)
      :one_tick_off => {
        signal = learned(signal, interval, edit rng)
        signal[rng.below(signal.size)] += 1
      }
    }

    signal
  })

  expect_unspoiled(
    usual,
    odd.filter(signal => signal.any(ticks => ticks % interval != 0)),
    edit rng,
  )
}

test "odd buttons that only pay when they're parted from each other too are found" {
  var rng = random.new(each(0..16))
  usual = List.filled_by(4, i => learned(nec(4, i), 113, edit rng))
  var odd = [113, 54].map(interval => learned(nec(4, rng.below(32)), interval, edit rng))
  odd[0][rng.below(67)] += 1
  expect_unspoiled(usual, odd, edit rng)
}

test "the interval is found though most of its buttons share a multiple of it" {
  var rng = random.new(each(0..4))
  var usual = List.filled_by(12, i => sony(1, i))
  for edit signal in usual[..3] {
    at = 2 * rng.between(1, 11)
    signal[at] += 200
    signal[at + 1] -= 200
  }

  odd = [20, 41].map(command => learned(sony(1, command), 1, edit rng))
  expect_unspoiled(usual, odd, edit rng)
}

test "a sampled protocol isn't spoiled where most of the remote has another" {
  var rng = random.new(each(0..4))
  usual =
    List.filled_by(12, i => learned(nec(4, i), 50, edit rng)) + remote(i => protocols.rc5(5, i))
  expect_unspoiled(usual, [nec(4, 20), nec(4, 21)], edit rng)
}

test "in a large device, odd buttons get no descriptions that would widen every button's choice" {
  var rng = random.new(1)
  usual = List.filled_by(1500, i => learned(sony(1, i % 128, frames: 1), 50, edit rng))
  odd = [protocols.rc5(5, 1), protocols.rc6(0, 1), protocols.rcmm(0x1b2c00)]
  expect summary(usual + odd) == [(1500, 7)]
}

// A remote of each protocol, learned at 50 ticks, with odd buttons that are on that interval too.
fn expect_unspoiled_by(oddity: fn(Signal, edit random.Rng) -> Signal) {
  var rng = random.new(each(0..2))
  exact = remote_of(each(senders))
  usual = exact[..each(8, 24)].map(signal => learned(signal, 50, edit rng))
  odd = exact[30..].map(signal => oddity(signal, edit rng))
  expect_unspoiled(usual, odd, edit rng)
}

test "garbled captures by the same learner cost what they would as a device" {
  expect_unspoiled_by((signal, edit rng) => signal.map(_ => u32(50 * rng.between(2, 40))))
}

test "slow buttons from the same learner cost what they would as a device" {
  expect_unspoiled_by(
    (signal, edit rng) => learned(signal.map(ticks => ticks + ticks / 10), 50, edit rng)
  )
}

test "exact timings that happen to be on the interval cost what they would as a device" {
  var rng = random.new(each(0..4))
  interval = each(10, 25, 50)
  usual = List.filled_by(12, i => learned(sony(1, i), interval, edit rng))
  expect_unspoiled(usual, [sony(1, 46), sony(1, 47)], edit rng)
}

test "three buttons from a code table don't spoil eight learned ones" {
  var rng = random.new(each(0..16))
  usual = List.filled_by(8, i => learned(sony(1, i, frames: 1), 25, edit rng))
  expect_unspoiled(usual, List.filled_by(3, i => sony(1, 45 + i, frames: 1)), edit rng)
}

test "exact timings cost what they would as a device, so long as most buttons were learned" {
  var rng = random.new(each(0..2))
  count = each(5, 8, 12)
  interval = each(2, 4, 10, 25, 50)
  usual = List.filled_by(count, i => learned(sony(1, i), interval, edit rng))
  expect_unspoiled(usual, List.filled_by(each(1..count), i => sony(1, 40 + i)), edit rng)
}

test "a button that leaves a description takes the frames that only it sends" {
  held = protocols.nec_frame(0x5a3c_96e7) + [40_000, 9000, 2250, 560]
  expect plan_of(remote(i => nec(4, i)) + [held])[0].layout
    == plan_of(remote(i => nec(4, i)))[0].layout
}
