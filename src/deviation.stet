// How a button's durations differ from its description's timings, and how FORMAT.md spells the
// corrections.

import ./bit_stream { Number, Order, unzigzag }
import ./shape { Timing, is_pulse }
import ./spelling { number_bits, sized_bits }

// The time since the frame began, after these slots and before any correction.
pub spec fn elapsed_after(timings: [Timing], slots: [u32]) -> Int {
  decreases slots.size
  claim result >= 0

  last = slots.last() else return 0
  timing = timings.get(last) else return 0
  if timing.role is :pulse {
    elapsed_after(timings, slots[..slots.size - 1]) + timing.ticks
  } else {
    0
  }
}

pub spec fn is_countable(timings: [Timing], slots: [u32]) -> Bool {
  every count in 0..=slots.size { elapsed_after(timings, slots[..count]) <= Int.max_value() }
}

// One of a button's durations, before it's corrected.
pub spec fn nominal_ticks(timings: [Timing], slots: [u32], position: Int) -> Int {
  slot = slots.get(position) else return 0
  timing = timings.get(slot) else return 0
  timing.ticks - if timing.role is :period { elapsed_after(timings, slots[..position]) } else { 0 }
}

// A description's corrections are multiples of its step, which is 0 if there are none.
pub data Coding { step: Number, pulse_order: Order = 0, gap_order: Order = 0 }

pub spec fn Coding.bits(self, size_order: Int) -> List<Bool> {
  if @step == 0 { return number_bits(0, 0) }
  number_bits(@step, 0)
    + number_bits(size_order, 2)
    + number_bits(@pulse_order, 2)
    + number_bits(@gap_order, 2)
}

// One button's corrections. Its durations beyond the last code have none.
pub spec data Deviation {
  coding: Coding,
  timings: List<Timing>,
  slots: List<u32>,
  codes: List<Number>,
}

pub spec fn Deviation.bits(self, size_order: Int) -> List<Bool> {
  if @coding.step == 0 { [] } else { sized_bits(@codes_from(0), size_order) }
}

pub spec fn Deviation.codes_from(self, position: Int) -> List<Bool> {
  decreases @codes.size - position

  code = @codes.get(position) else return []
  order = if @is_gap(position) { @coding.gap_order } else { @coding.pulse_order }
  number_bits(code, order) + @codes_from(position + 1)
}

pub spec fn Deviation.is_gap(self, position: Int) -> Bool {
  @slots.get(position) is some(slot) and not is_pulse(@timings, slot)
}

pub spec fn Deviation.ticks(self, position: Int) -> Int {
  code = @codes.get(position) else return 0
  unzigzag(code) * @coding.step
}

// Whether the corrections make the slots' timings into exactly these durations.
pub spec fn Deviation.gives(self, durations: [u32]) -> Bool {
  @slots.size == durations.size
    and (@coding.step > 0 or @codes.size == 0)
    and is_countable(@timings, @slots)
    and every position, duration in durations {
      Int.min_value() <= @ticks(position) <= Int.max_value()
        and nominal_ticks(@timings, @slots, position) + @ticks(position) == duration
    }
}
