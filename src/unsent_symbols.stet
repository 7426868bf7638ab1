// Takes out of a layout the symbols that it learned from buttons that don't belong to it. Each
// would take room in the description, and could widen every other symbol of its level.

part proofs/unsent_symbols

import ./bit_rules { Code }
import ./bit_stream { Width, index_width }
import ./layout { Layout, Reading, Slot, is_on }
import ./shape { Shape, Timing, index_at, is_pulse }
import ./timing { Member, are_sent_by }

// Returns the layout with only the symbols that its members send, and renumbers their readings to
// match. A biphase layout keeps all of its own, since the format requires a short and a long.
pub fn remove(take rough: Layout, edit members: [Member]) -> Layout {
  claim timing.are_same_buttons(members, old members)
  claim if are_sent_by(old members, old rough) { are_sent_by(members, result) }

  if rough.is_biphase { return rough }
  is_kept = slots_to_keep(rough, members)
  if not is_kept.has(false) { return rough }

  (trimmed, new_slots) = trim(rough, is_kept)
  for at, edit member in members {
    invariant if are_sent_by(old members, rough) { are_sent_by(members[..at], trimmed) }

    renumber(edit member.reading, rough, trimmed, new_slots)
  }

  trimmed
}

fn slots_to_keep(rough: Layout, members: [Member]) -> List<Bool> {
  claim result.size == rough.timings.size
  claim every slot in rough.shape().final_gap_slot()..result.size { result[slot] }
  claim every member in members {
    every slot in member.reading.slots { result.get(slot) == true }
  }

  var is_kept = List.filled_by(rough.timings.size, slot => slot >= rough.final_gap_slot())
  for member in members {
    for slot in member.reading.slots { is_kept[slot] = true }
  }

  is_kept
}

// Returns the layout with just the timings that are kept, and where each of those is now.
fn trim(rough: Layout, is_kept: [Bool]) -> (Layout, List<Slot>) {
  proved require not rough.is_biphase and is_kept.size == rough.timings.size
  proved require every slot in rough.shape().final_gap_slot()..is_kept.size { is_kept[slot] }
  claim has_same_frames(result.0.shape(), rough.shape())
  claim if rough.is_sound() { result.0.is_sound() }
  claim every slot, kept in is_kept {
    if kept { has_moved(slot, rough.shape(), result.0.shape(), result.1) }
  }

  spec symbol_count = rough.shape().final_gap_slot()
  var timings = List<Timing>(), new_slots = List<Slot>()
  for slot, timing in rough.timings {
    invariant every later in 0..slot {
      new_slots[later] + Int(is_kept[later]) <= timings.size and every earlier in 0..later {
        new_slots[earlier] + Int(is_kept[earlier]) <= new_slots[later]
      }
    }

    invariant if slot > symbol_count {
      timings.size == new_slots[symbol_count] + slot - symbol_count
        and every later in symbol_count..slot {
          new_slots[later] == new_slots[symbol_count] + later - symbol_count
            and timings[new_slots[later]] == rough.timings[later]
        }
    }

    invariant if rough.is_sound() {
      every pulse in 0..(new_slots.get(symbol_count).map(end => Int(end)) else timings.size) {
        is_pulse(timings, pulse)
      }
    }

    new_slots.push(Slot(timings.size))
    if is_kept[slot] { timings.push(timing) }
  }

  on_count = Size(new_slots[rough.on_count])
  off_count = new_slots[rough.final_gap_slot()] - on_count
  trimmed = Layout { ..rough, on_count, off_count, timings }
  proof if rough.is_sound() { trimmed_is_sound(rough, trimmed) }
  (trimmed, new_slots)
}

fn renumber(edit reading: Reading, rough: Layout, trimmed: Layout, new_slots: [Slot]) {
  proved require has_same_frames(trimmed.shape(), rough.shape())
  proved require every slot in reading.slots {
    has_moved(slot, rough.shape(), trimmed.shape(), new_slots)
  }

  claim reading.slots.size == old reading.slots.size
  claim if rough.shape().is_sound()
      and rough.shape().sends(old reading.code, old reading.frame_count, old reading.slots) {
    trimmed.shape().sends(reading.code, reading.frame_count, reading.slots)
  }

  spec before = reading
  for edit slot in reading.slots { slot = new_slots[slot] }
  reading.code = recode(reading.code, rough, trimmed, new_slots)
  spec change = Change {
    rough: rough.shape(),
    trimmed: trimmed.shape(),
    new_slots,
    code: before.code,
    new_code: reading.code,
  }

  proof if rough.shape().is_sound() {
    renumbered_is_sent(change, before.frame_count, before.slots, reading.slots)
  }
}

// Returns the bits that send the same symbols in the trimmed layout.
fn recode(code: Code, rough: Layout, trimmed: Layout, new_slots: [Slot]) -> Code {
  proved require has_same_frames(trimmed.shape(), rough.shape())
  claim Change {
    rough: rough.shape(),
    trimmed: trimmed.shape(),
    new_slots,
    code,
    new_code: result,
  }.is_recoded_up_to(rough.frames.size, 0)

  spec change = Change {
    rough: rough.shape(),
    trimmed: trimmed.shape(),
    new_slots,
    code,
    new_code: [],
  }

  var new_code: Code = [], bit_at = 0
  for at, frame in rough.frames {
    invariant bit_at == rough.shape().first_bit(at)
      and new_code.size == trimmed.shape().first_bit(at)

    for symbol in 0..frame.symbol_count {
      invariant bit_at == rough.shape().symbol_bit(at, symbol)
      invariant new_code.size == trimmed.shape().symbol_bit(at, symbol)
      invariant Change { ..change, new_code }.is_recoded_up_to(at, symbol)

      on = is_on(frame.opening_count + symbol)
      width = index_width(rough.symbols(on).size)
      slot = new_slots[rough.symbol_slot(on, read_index(code, bit_at, width))]
      spec before = new_code
      push_index(
        edit new_code,
        slot - trimmed.symbol_slot(on, 0),
        index_width(trimmed.symbols(on).size),
      )
      proof longer_code_is_recoded(Change { ..change, new_code: before }, new_code, at, symbol)
      bit_at += width
    }
  }

  new_code
}

fn read_index(code: Code, start: Size, width: Width) -> Size {
  claim result == index_at(code, start, width)

  var index = 0
  for i in 0..width { index = 2 * index + Int(code[start + i]) }

  index
}

fn push_index(edit code: Code, index: Int, width: Width) {
  claim (old code).is_prefix_of(code) and code.size == old code.size + width
  claim if 0 <= index < pow2(width) { index_at(code, old code.size, width) == index }

  proof pow2_is_shift(width)
  for shift in reverse 0..width {
    invariant (old code).is_prefix_of(code) and code.size == old code.size + width - shift
    invariant if 0 <= index < pow2(width) {
      index_at(code, old code.size, width - shift) == index >> shift
    }

    spec before = code
    code.push((index >> shift) & 1 == 1)
    proof shape.longer_code_has_index(before, code, old code.size, width - shift - 1)
  }
}
