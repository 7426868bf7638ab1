part of unsent_symbols

spec fn has_same_frames(trimmed: Shape, rough: Shape) -> Bool {
  not rough.is_biphase
    and not trimmed.is_biphase
    and trimmed.frames == rough.frames
    and trimmed.repeat_from == rough.repeat_from
}

// Whether a symbol's new slot is at the same level, and any other's has the same place in a frame.
spec fn has_moved(slot: Int, rough: Shape, trimmed: Shape, new_slots: [u32]) -> Bool {
  new_slot = new_slots.get(slot) else return false
  if slot < rough.on_count { return new_slot < trimmed.on_count }
  if slot < rough.final_gap_slot() {
    return trimmed.on_count <= new_slot < trimmed.final_gap_slot()
  }

  new_slot - trimmed.final_gap_slot() == slot - rough.final_gap_slot()
}

proof fn trimmed_is_sound(rough: Layout, trimmed: Layout) {
  spec dropped = rough.shape().final_gap_slot() - trimmed.shape().final_gap_slot()

  require rough.is_sound(), has_same_frames(trimmed.shape(), rough.shape())
  require trimmed.timings.size == rough.timings.size - dropped
  require every slot in 0..trimmed.shape().final_gap_slot() { is_pulse(trimmed.timings, slot) }
  require every slot in rough.shape().final_gap_slot()..rough.timings.size {
    is_pulse(trimmed.timings, slot - dropped) == is_pulse(rough.timings, slot)
  }

  claim trimmed.is_sound()
}

// One button's code, before and after some symbols are taken out.
spec data Change {
  rough: Shape,
  trimmed: Shape,
  new_slots: List<u32>,
  code: List<Bool>,
  new_code: List<Bool>,
}

spec fn Change.is_recoded(self, frame: Int, symbol: Int) -> Bool {
  found = @rough.frames.get(frame) else return false
  on = (found.opening_count + symbol) % 2 == 0
  index = index_at(@code, @rough.symbol_bit(frame, symbol), @rough.symbol_width(on))
  new_slot = @new_slots.get(@rough.level_start(on) + index) else return false
  new_index = new_slot - @trimmed.level_start(on)
  start = @trimmed.symbol_bit(frame, symbol)
  width = @trimmed.symbol_width(on)
  start + width <= @new_code.size
    and if 0 <= new_index < pow2(width) { index_at(@new_code, start, width) == new_index }
}

spec fn Change.is_recoded_up_to(self, frame: Int, symbol: Int) -> Bool {
  every at, found in @rough.frames {
    every earlier in 0..found.symbol_count {
      if at < frame or at == frame and earlier < symbol { @is_recoded(at, earlier) }
    }
  }
}

proof fn longer_code_is_recoded(change: Change, longer: [Bool], frame: Int, symbol: Int) {
  require change.new_code.is_prefix_of(longer), change.is_recoded_up_to(frame, symbol)
  claim Change { ..change, new_code: longer }.is_recoded_up_to(frame, symbol)

  prove every at, found in change.rough.frames {
    every earlier in 0..found.symbol_count {
      if change.is_recoded(at, earlier) {
        Change { ..change, new_code: longer }.is_recoded(at, earlier)
      }
    }
  }
}

spec fn Change.renumbers(self, slots: [u32], renumbered: [u32]) -> Bool {
  @rough.is_sound()
    and has_same_frames(@trimmed, @rough)
    and @is_recoded_up_to(@rough.frames.size, 0)
    and renumbered.size == slots.size
    and every i, slot in slots {
      has_moved(slot, @rough, @trimmed, @new_slots) and @new_slots.get(slot) == renumbered[i]
    }
}

proof fn renumbered_steps(
  change: Change,
  size: Int,
  position: Int,
  place: shape.Place,
  taken: shape.Step,
) {
  require has_same_frames(change.trimmed, change.rough), change.rough.has(place)
  require change.is_recoded_up_to(change.rough.frames.size, 0)
  require change.rough.step(change.code, size, position, place) == taken
  require has_moved(taken.slot, change.rough, change.trimmed, change.new_slots)
  claim change.trimmed.step(change.new_code, size, position, place)
    == shape.Step { slot: change.new_slots[taken.slot], place: taken.place }
}

proof fn renumbered_walks(change: Change, size: Int, slots: [u32], renumbered: [u32]) {
  require change.renumbers(slots, renumbered)
  decreases slots.size
  claim if change.rough.walk(change.code, size, slots) is some(place) {
    change.trimmed.walk(change.new_code, size, renumbered) == place
  }

  last = slots.size - 1
  if last >= 0 and change.rough.walk(change.code, size, slots[..last]) is some(before) {
    renumbered_walks(change, size, slots[..last], renumbered[..last])
    if change.rough.step(change.code, size, last, before) is some(taken)
        and taken.slot == slots[last] {
      renumbered_steps(change, size, last, before, taken)
    }
  }
}

proof fn renumbered_is_sent(change: Change, frame_count: Int, slots: [u32], renumbered: [u32]) {
  require change.renumbers(slots, renumbered)
  claim if change.rough.sends(change.code, frame_count, slots) {
    change.trimmed.sends(change.new_code, frame_count, renumbered)
  }

  renumbered_walks(change, slots.size, slots, renumbered)
}
