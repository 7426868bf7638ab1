// Fits a layout's timings to its buttons, and works out the corrections that make each one exact.

import sorted/numbers
import ./bit_stream { width_of }
import ./deviation { is_countable, nominal_ticks }
import ./layout { Layout, Reading }
import ./shape { Timing }

// A button that's been read against a layout. `button` is its position in the device.
pub data Member { button: Size, durations: [u32], reading: Reading }

pub spec fn are_sent_by(members: [Member], described: Layout) -> Bool {
  described.is_sound() and every member in members {
    member.reading.is_sent_by(described.shape(), member.durations)
  }
}

pub spec fn are_same_buttons(members: [Member], others: [Member]) -> Bool {
  members.size == others.size and every i, member in members {
    member.button == others[i].button and member.durations == others[i].durations
  }
}

// Returns the layout with each timing moved to the median of the durations that use it. A median
// ignores glitches, and is exact when most of the buttons are exact.
pub fn fit(take fitted: Layout, members: [Member]) -> Layout {
  claim result.shape() == (old fitted).shape()
  claim if (old fitted).is_sound() { result.is_sound() }

  var samples = List.filled(fitted.timings.size, List<u32>())
  for member in members {
    for i, slot in member.reading.slots { samples[slot].push(member.durations[i]) }
  }

  for slot, timing in copy fitted.timings {
    if timing.role is :pulse and not samples[slot].is_empty() {
      fitted.timings[slot].ticks = median(samples[slot])
    }
  }

  // A frame's period depends on the pulses that were just fitted.
  var periods = List.filled(fitted.timings.size, List<u32>())
  for member in members {
    var elapsed = 0
    for i, slot in member.reading.slots {
      timing = fitted.timings[slot]
      if timing.role is not :pulse and u32.of(elapsed + member.durations[i]) is some(period) {
        periods[slot].push(period)
      }

      elapsed = advance(elapsed, timing)
    }
  }

  for slot, timing in copy fitted.timings {
    if timing.role is not :pulse { fitted.timings[slot] = fit_gap(samples[slot], periods[slot]) }
  }

  fitted
}

// Some remotes wait a fixed time after each frame, and others start frames at a fixed rate.
fn fit_gap(gaps: [u32], periods: [u32]) -> Timing {
  claim result.role is not :pulse

  if gaps.is_empty() { return Timing { ticks: 0, role: :gap } }
  if periods.size == gaps.size and scatter(periods) < scatter(gaps) {
    Timing { ticks: median(periods), role: :period }
  } else {
    Timing { ticks: median(gaps), role: :gap }
  }
}

// Roughly how many bits it takes to correct the median to each of the values.
fn scatter(values: [u32]) -> Int {
  middle = median(values)
  values.sum(value => width_of((Int(value) - middle).abs()))
}

pub fn median(take values: List<u32>) -> u32 {
  require values.size > 0

  numbers.sort_u32s(edit values)
  values[values.size / 2]
}

// Returns what has to be added to each duration that the layout gives, to make the button's own.
pub fn corrections(fitted: Layout, member: Member) -> List<Int> {
  spec slots = member.reading.slots
  claim is_countable(fitted.timings, slots) and result.size == slots.size
  claim every i, ticks in result {
    member.durations.get(i) == nominal_ticks(fitted.timings, slots, i) + ticks
  }

  var differences = List<Int>(), elapsed = 0
  differences.reserve(member.durations.size)
  for at, slot in member.reading.slots {
    invariant differences.size == at
      and elapsed == deviation.elapsed_after(fitted.timings, slots[..at])

    timing = fitted.timings[slot]
    differences.push(
      Int(member.durations[at]) - timing.ticks + if timing.role is :period { elapsed } else { 0 }
    )
    elapsed = advance(elapsed, timing)
  }

  differences
}

// Returns the uncorrected time since the frame began, once this timing has played.
fn advance(elapsed: Int, timing: Timing) -> Int {
  if timing.role is :pulse { elapsed + timing.ticks } else { 0 }
}
