// Takes out of a layout the symbols that it learned from buttons that don't belong to it. Each
// would take room in the description, and could widen every other symbol of its level.

import ./bit_rules { Code }
import ./bit_stream { index_width }
import ./layout { Layout, Slot, is_on }
import ./shape { Timing }
import ./timing { Member }

// Returns the layout with only the symbols that its members send, and renumbers their readings to
// match. A biphase layout keeps all of its own, since the format requires a short and a long.
pub fn remove(take rough: Layout, edit members: [Member]) -> Layout {
  if rough.is_biphase { return rough }

  var is_kept = List.filled_by(rough.timings.size, slot => slot >= rough.final_gap_slot())
  for member in members {
    for slot in member.reading.slots { is_kept[slot] = true }
  }

  if not is_kept.has(false) { return rough }

  var timings = List<Timing>(), new_slots = List<Slot>()
  for slot, timing in rough.timings {
    new_slots.push(Slot(timings.size))
    if is_kept[slot] { timings.push(timing) }
  }

  on_count = Size(new_slots[rough.on_count])
  off_count = new_slots[rough.final_gap_slot()] - on_count
  trimmed = Layout { ..rough, on_count, off_count, timings }
  for edit member in members {
    for edit slot in member.reading.slots { slot = new_slots[slot] }
    member.reading.code = code_of(trimmed, member.reading.slots)
  }

  trimmed
}

// Returns the bits that these slots send, up to where the frames begin to repeat.
fn code_of(trimmed: Layout, slots: [Slot]) -> Code {
  var code: Code = []
  for position, slot in slots {
    if slot >= trimmed.final_gap_slot() { continue }
    on = is_on(position)
    index = if on { Int(slot) } else { slot - trimmed.on_count }
    for shift in reverse 0..index_width(trimmed.symbols(on).size) {
      code.push((index >> shift) & 1 == 1)
    }
  }

  code.truncate(trimmed.frames.sum(frame => trimmed.bit_count(frame)))
  code
}
