// Measures, for cleaning, how finely some buttons' durations can be told apart, and how long an off
// has to be to end a frame.

import ./bursts { Burst, longest_common_off }
import ./levels

// An off is a gap if it's more than this many times as long as a short one. Packing tries several
// ratios and keeps the smallest result, but cleaning can't tell the right timings by their size.
const gap_ratio = 8

// `unit` is the shortest timing. `pace` is a short on and a short off together, so it's the same
// however much a receiver lengthens the ons. A receiver may have counted in steps of up to `step`.
pub data Scale { unit: Int, pace: Int, step: Int, longest_off: Int }

// Nothing here depends on the length of a tick.
pub fn scale_of(signals: [[u32]]) -> Scale {
  (all_ons, all_offs) = (levels.gather(signals, on: true), levels.gather(signals, on: false))
  (ons, offs) = (without_zeros(all_ons), without_zeros(all_offs))
  on = short_of(ons) else short_of(offs) else 0
  off = short_of(offs) else on

  var longest_off = gap_ratio * off
  if longest_common_off(offs, off) is some(common) { longest_off = max(longest_off, common) }

  // An off that's just around the limit mustn't be a gap in some frames and a pulse in others.
  for ticks in offs {
    if longest_off < ticks <= longest_off + longest_off / 8 { longest_off = ticks }
  }

  (unit, pace) = (min(on, off), on + off)
  Scale { unit, pace, step: min(unit / 3, pace / 8), longest_off }
}

// A duration of 0 has no timing, and cleaning never changes one, so it's left out.
fn without_zeros(sorted: [u32]) -> [u32] { sorted[sorted.partition_point(ticks => ticks == 0)..] }

// Cleaning measures every limit by this. It's the median, so that a glitch can't move it.
fn short_of(sorted: [u32]) -> Int? {
  shorts = levels.shorts(sorted)
  Int(try shorts.get(shorts.size / 2))
}

// How far jitter may take a symbol. A remote's symbols differ by about its unit or more, even
// RC-MM's. The second limit keeps a short apart from a long where there are too few to be the unit.
pub fn Scale.reach(self, ticks: Int) -> Int { min(@unit / 2, 2 * ticks / 5) }

// Unlike packing, this keeps a button's last off, and treats it as any other. If it's too short for
// a gap, it's the last frame's last pulse, and is cleaned as a symbol.
pub fn Scale.split(self, durations: [u32]) -> List<Burst> {
  from durations

  bursts.split(durations, @longest_off)
}

test "a button is cut after each gap, and its last frame may have one or not" {
  held: List<u32> = [9000, 9000, 560, 560, 560, 1690, 560, 40_000, 9000, 2250, 560]
  scale = scale_of([held])
  expect scale == Scale { unit: 560, pace: 1120, step: 140, longest_off: 4480 }
  expect scale.split(held).map(burst => (burst.start, burst.pulses.size, burst.gap))
    == [(0, 7, some(40_000)), (8, 3, none)]
  expect scale.split(held[..8]).size == 1 and scale.split([]).is_empty()
}

test "an off whose jitter straddles the limit is never a gap" {
  signal: List<u32> = [500, 500, 500, 500, 500, 3990, 500, 4010, 500, 4030, 500]
  expect scale_of([signal]).split(signal).size == 1
}

test "a long off is a gap unless it's common, and the gaps of NEC's repeats are gaps even then" {
  zenith: List<u32> = [520, 410, 520, 4100, 520, 5100]
  expect scale_of([zenith.repeat(6)]).longest_off == 5100

  frame = [u32(520), 410].repeat(15) + [520, 5100]
  expect scale_of([frame.repeat(4)]).longest_off == 3280

  held = [u32(560), 560].repeat(32) + [u32(9000), 2250, 560, 96_190].repeat(20)
  expect scale_of([held]).longest_off == 4480
}
