// Signals of real protocols, in microseconds, for the other tests. These are written from the
// protocols' published timings, and use nothing of the packer's.

import random

pub type Signal = List<u32>

pub fn low_first(value: Int, count: Size) -> List<Bool> {
  List.filled_by(count, i => (value >> i) & 1 == 1)
}

// Adds the gap that makes the frame last for the whole period.
fn padded(frame: Signal, period: Int) -> Signal { frame + [u32(period - frame.sum(d => Int(d)))] }

pub fn without_last(signal: Signal) -> Signal { copy signal[..signal.size - 1] }

// Each bit is in the length of an off, and one more on ends the last of them.
pub fn pulse_distance(opening: Signal, bits: [Bool], on: u32, zero: u32, one: u32) -> Signal {
  opening + bits.flat_map(bit => [on, if bit { one } else { zero }]) + [on]
}

pub fn nec_frame(word: Int) -> Signal {
  pulse_distance([9000, 4500], low_first(word, 32), 560, 560, 1690)
}

// An address and a command, each followed by its inverse, and then a short frame for each repeat.
pub fn nec(address: Int, command: Int, repeats: Size = 0) -> Signal {
  frame = nec_frame(address | ((255 - address) << 8) | (command << 16) | ((255 - command) << 24))
  without_last(padded(frame, 108_000) + padded([9000, 2250, 560], 108_000).repeat(repeats))
}

// Like NEC, but with a shorter opening, and the address twice.
pub fn samsung(address: Int, command: Int) -> Signal {
  word = address | (address << 8) | (command << 16) | ((255 - command) << 24)
  pulse_distance([4500, 4500], low_first(word, 32), 560, 560, 1690)
}

// Each bit is in the length of an on, and the whole frame is sent every 45 ms.
pub fn sony(address: Int, command: Int, frames: Size = 3, bits: Size = 12) -> Signal {
  pulses = low_first(command | (address << 7), bits)
    .flat_map(bit => [u32(600), if bit { 1200 } else { 600 }])
  padded(List.filled(1, u32(2400)) + pulses, 45_000).repeat(frames)
}

// There's no opening, and every second frame has its last ten bits inverted.
pub fn sharp(address: Int, command: Int, frames: Size = 3) -> Signal {
  word = address | (command << 5) | (1 << 13)
  without_last(
    List
      .filled_by(frames, i => {
        bits = low_first(if i % 2 == 0 { word } else { word ^ 0x7fe0 }, 15)
        pulse_distance([], bits, 320, 680, 1680) + [40_000]
      })
      .flatten()
  )
}

// Only the first frame has the opening.
pub fn jvc(address: Int, command: Int, repeats: Size = 2) -> Signal {
  frame = pulse_distance([], low_first(address | (command << 8), 16), 526, 526, 1578)
  first = padded([u32(8416), 4208].list() + frame, 59_000)
  without_last(first + padded(frame, 46_000).repeat(repeats))
}

// Each off has one of four lengths, and so sends two bits.
pub fn rcmm(word: Int) -> Signal {
  pairs = List.filled_by(12, i => (word >> (22 - 2 * i)) & 3)
  [u32(417), 278].list() + pairs.flat_map(pair => [u32(167), u32(277 + 167 * pair)]) + [167]
}

// In the style of Zenith. A bit has one off of each length, and is in their order.
pub fn zenith(command: Int, offs: [u32; 3] = [410, 4100, 5100], frames: Size = 2) -> Signal {
  [short, middle, long] = offs
  sent = [short, middle].list() + low_first(command, 6).flat_map(bit => {
    if bit { [short, middle, long] } else { [long, short, middle] }
  })

  without_last((sent + [90_000]).flat_map(off => [520, off]).repeat(frames))
}

// Joins the halves of bits, given by whether each is on, and drops the offs at either end.
fn joined(halves: [Bool], ticks: Int) -> Signal {
  lit = halves[(halves.find(true) else 0)..(halves.find_last(true) else 0) + 1]
  var signal: Signal = []
  for i, half in lit {
    if i == 0 or half != lit[i - 1] { signal.push(0) }
    signal[signal.size - 1] += u32(ticks)
  }

  signal
}

// Biphase, where a 1 is off and then on. The number of durations depends on the bits.
pub fn rc5(address: Int, command: Int, frames: Size = 2) -> Signal {
  bits = low_first((0b110 << 11) | (address << 6) | command, 14).reversed()
  padded(joined(bits.flat_map(bit => [not bit, bit]), 889), 113_778).repeat(frames)
}

// Biphase, where a 1 is on and then off, after an opening and a toggle bit of twice the length.
pub fn rc6(address: Int, command: Int, toggle: Bool = false) -> Signal {
  head = List.filled(6, true) + List.filled(2, false)
  mode = [true, false, false, false].flat_map(bit => [bit, not bit])
  bits = low_first((address << 8) | command, 16).reversed().flat_map(bit => [bit, not bit])
  joined(head + mode + [toggle, toggle, not toggle, not toggle] + bits, 444)
}

// A fixed frame, and then one with the whole state of the machine and a checksum.
pub fn air_conditioner(degrees: Int, fan: Int) -> Signal {
  state = [0x11, 0xda, 0x27, 0, 0, 0x39, 2 * degrees, 0, 16 * fan, 0, 0, 6, 0x60, 0, 0, 0xc1, 0, 0]
  bits = (state.list() + [state.sum() % 256]).flat_map(byte => low_first(byte, 8))
  pulse_distance([3500, 1700], low_first(0x42_0027_da11, 56), 430, 430, 1300)
    + [35_000]
    + pulse_distance([3500, 1700], bits, 430, 430, 1300)
}

// The protocols that README.md lists as tested.
pub table Protocol | usual_address: Int {
  nec              | 4
  samsung          | 7
  sony             | 1
  sharp            | 1
  jvc              | 3
  rcmm             | 0x1b2c
  rc6              | 0
  rc5              | 5
}

// How a remote sends its buttons, for a test that chooses among protocols.
pub data Sender {
  protocol: Protocol,
  address: Int? = none,  // none for the protocol's usual one
  repeats: Size = 0,     // Samsung, RC-MM and RC6 are never repeated here
  toggle: Bool = false,  // only RC6 has it
  sony_bits: Size = 12,
}

pub fn Sender.button(self, command: Int) -> Signal {
  address = @address else @protocol.usual_address
  frames = 1 + @repeats
  match @protocol {
    :nec => nec(address, command, @repeats)
    :samsung => samsung(address, command)
    :sony => sony(address, command, frames, @sony_bits)
    :sharp => sharp(address, command, frames)
    :jvc => jvc(address, command, @repeats)
    :rcmm => rcmm((address << 8) + command)
    :rc6 => rc6(address, command, @toggle)
    :rc5 => rc5(address, command % 64, frames)
  }
}

// Moves each duration by up to `most` ticks, either way.
pub fn jittered(signal: Signal, most: Int, edit rng: random.Rng) -> Signal {
  signal.map(duration => u32(duration + rng.between(-most, most)))
}

// Three captures whose errors cancel out, so that each timing's median is exact.
pub fn jittered_both_ways(signal: Signal, most: Int, edit rng: random.Rng) -> List<Signal> {
  rough = jittered(signal, most, edit rng)
  [signal, rough, List.filled_by(signal.size, i => 2 * signal[i] - rough[i])]
}

pub fn noise(size: Size, edit rng: random.Rng) -> Signal {
  List.filled_by(size, _ => u32(rng.between(100, 20_000)))
}
