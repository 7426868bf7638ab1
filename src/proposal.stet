// Proposes layouts for a button. They're only guesses: a bad one makes the pack larger, or loses to
// a better one, but the corrections keep every duration exact.

import ./bursts { Burst, longest_common_off, split }
import ./layout { Layout, is_near, is_on }
import ./levels
import ./player { long }
import ./shape { Frame, Timing }
import ./vocabulary { Strictness, Symbol }

// Sharp's remotes alternate between two frames while a button is held, and a few use more.
const longest_cycle = 4

// `coarse` suits a noisy capture with few symbols, and `fine` an exact one with many.
const coarse = Strictness { resolution: 3, rarity: 64 }
const medium = Strictness { resolution: 8, rarity: 64 }
const fine = Strictness { resolution: 32, rarity: none }

// An off is taken for a gap if it's more than this many times as long as a short one. Where there
// are many symbols, they may reach further.
const gap_ratio = 6
const wide_gap_ratio = 12

// Jitter may lengthen an off by 1/`jitter_share`.
const jitter_share = 8

// One way to read some buttons. Any off that's over `longest_off` is a gap.
data Guess { strictness: Strictness, longest_off: Int }

data Vocabulary { on: List<Symbol>, off: List<Symbol>, is_biphase: Bool = false }

// `relatives` are the buttons to learn the vocabulary from, including this one.
pub fn layouts(durations: [u32], relatives: [[u32]]) -> List<Layout> {
  claim every proposed in result { proposed.is_sound() }

  var found = List<Layout>()
  for guess in guesses_for(relatives) {
    words = learn(relatives, guess)
    bursts = bursts_of(durations, guess.longest_off)
    (count, repeat_from) = find_cycle(bursts, words)
    found.push_unique(layout_of(bursts[..count], repeat_from, words))
    if words.as_biphase() is some(halves) {
      found.push_unique(layout_of(bursts[..count], repeat_from, halves))
    }
  }

  found
}

fn guesses_for(signals: [[u32]]) -> List<Guess> {
  offs = levels.gather(signals, on: false)

  // This is rougher than `levels.shorts`, and counts offs of 0, which cleaning doesn't. That will
  // do, since several limits are tried and a bad one only costs bits.
  short_off = Int(offs.get(offs.size / 4) else return [])
  var guesses: List<Guess> = [
    Guess { strictness: coarse, longest_off: gap_ratio * short_off },
    Guess { strictness: medium, longest_off: gap_ratio * short_off },
    Guess { strictness: fine, longest_off: wide_gap_ratio * short_off },
  ]

  // A symbol may be so long that all of those take it for a gap, as Zenith's longest is. Each guess
  // takes time, so only such a remote gets this one.
  if longest_common_off(offs, short_off) is some(common) and common > wide_gap_ratio * short_off {
    guesses.push(Guess { strictness: fine, longest_off: common + common / jitter_share })
  }

  guesses
}

// In a pack, every frame ends with an on, and an off that ends a button is its final gap, however
// short it is (FORMAT.md). So unlike cleaning, this leaves that off out.
fn bursts_of(durations: [u32], longest_off: Int) -> List<Burst> {
  end = if is_on(durations.size - 1) { durations.size } else { durations.size - 1 }
  split(durations[..end], longest_off)
}

// Leaves out each frame's first on and off, which are usually its opening.
fn learn(signals: [[u32]], guess: Guess) -> Vocabulary {
  Guess { strictness, longest_off } = guess
  var ons = List<u32>(), offs = List<u32>()
  for durations in signals {
    for burst in bursts_of(durations, longest_off) {
      for i in 2..burst.pulses.size {
        if is_on(i) { ons.push(burst.pulses[i]) } else { offs.push(burst.pulses[i]) }
      }
    }
  }

  Vocabulary { on: vocabulary.infer(ons, strictness), off: vocabulary.infer(offs, strictness) }
}

// Returns the two shortest symbols of each level, if they could be half a bit and a whole one.
fn Vocabulary.as_biphase(self) -> Vocabulary? {
  ([on_short, on_long, ..], [off_short, off_long, ..]) = (@on[..], @off[..]) else return none

  // A receiver lengthens ons by as much as it shortens offs, which cancels out in these sums.
  shorts = Int(on_short.ticks) + off_short.ticks
  longs = Int(on_long.ticks) + off_long.ticks
  if (longs - 2 * shorts).abs() > shorts / 2 { return none }
  Vocabulary { on: [on_short, on_long], off: [off_short, off_long], is_biphase: true }
}

fn Vocabulary.find(self, pulses: [u32], position: Size) -> Size? {
  vocabulary.find(if is_on(position) { @on[..] } else { @off[..] }, pulses[position])
}

// Returns the fewest frames that the rest only repeat, and the one that the repeats begin from.
fn find_cycle(bursts: [Burst], words: Vocabulary) -> (Size, Size) {
  claim result.1 < result.0

  var best = (bursts.size, bursts.size - 1)
  for cycle in 1..=longest_cycle {
    var count = bursts.size
    while count > cycle and is_repeat(bursts[count - 1], bursts[count - 1 - cycle], words) {
      count -= 1
    }

    if count < best.0 { best = (count, count - cycle) }
  }

  best
}

fn is_repeat(later: Burst, earlier: Burst, words: Vocabulary) -> Bool {
  if later.pulses.size != earlier.pulses.size { return false }
  if (later.gap, earlier.gap) is (some(a), some(b)) and not is_near(a, b) { return false }
  for i, duration in later.pulses {
    if (words.find(later.pulses, i), words.find(earlier.pulses, i)) is (some(a), some(b)) {
      if a != b { return false }
    } else if not is_near(duration, earlier.pulses[i]) {
      return false
    }
  }

  true
}

// The gaps are left for `timing.fit` to measure.
fn layout_of(bursts: [Burst], repeat_from: Size, words: Vocabulary) -> Layout {
  proved require repeat_from < bursts.size
  proved require if words.is_biphase { words.on.size == 2 and words.off.size == 2 }
  claim result.is_sound()

  gap = Timing { ticks: 0, role: :gap }
  var timings = (words.on + words.off).map(symbol => Timing { ticks: symbol.ticks })
  timings.push(gap)

  var frames = List<Frame>()
  for burst in bursts {
    frame = if words.is_biphase {
      biphase_frame_of(burst.pulses, words)
    } else {
      frame_of(burst.pulses, words)
    }

    for ticks in burst.pulses[..frame.opening_count] { timings.push(Timing { ticks }) }
    timings.push(gap)
    frames.push(frame)
  }

  Layout {
    is_biphase: words.is_biphase,
    on_count: words.on.size,
    off_count: words.off.size,
    frames,
    repeat_from,
    timings,
  }
}

// The opening is everything up to the last duration that isn't a symbol.
fn frame_of(pulses: [u32], words: Vocabulary) -> Frame {
  var start = pulses.size
  while start > 0 and words.find(pulses, start - 1) is not none { start -= 1 }

  // The off after an opening on belongs to the opening, even if it's about as long as a symbol.
  if start == 1 { start = min(2, pulses.size) }
  Frame { opening_count: start, symbol_count: pulses.size - start }
}

// A long runs from the middle of one bit to the middle of the next, so the shorts between two longs
// come in pairs. The bits are the longest ending of the frame in which they do.
fn biphase_frame_of(pulses: [u32], words: Vocabulary) -> Frame {
  var start = pulses.size, bit_count = 0, shorts = 0, has_long = false
  while start > 0 and words.find(pulses, start - 1) is some(symbol) {
    if symbol == long {
      if has_long and shorts % 2 == 1 { break }
      (bit_count, shorts, has_long) = (bit_count + shorts / 2 + 1, 0, true)
    } else {
      shorts += 1
    }

    start -= 1
  }

  unpaired = if has_long { shorts % 2 } else { 0 }
  Frame { opening_count: start + unpaired, symbol_count: bit_count + shorts / 2 }
}
