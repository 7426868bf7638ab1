// What a description's frames mean (FORMAT.md): which timing each duration has, given the bits.
// The packer's proofs and the player's meet here, so this imports neither.

part proofs/shape

import ./spelling { bit_width }

// A `period` is a gap that lasts until that many ticks after its frame began.
pub type Role = pulse | gap | period
pub data Timing { ticks: u32, role: Role = :pulse }

pub data Frame { opening_count: Size, symbol_count: Size }

// A layout without its timings.
pub spec data Shape {
  is_biphase: Bool,
  on_count: Size,
  off_count: Size,
  frames: List<Frame>,
  repeat_from: Size,
}

pub spec fn Shape.is_sound(self) -> Bool {
  @repeat_from < @frames.size and if @is_biphase { @on_count == 2 and @off_count == 2 }
}

// ## Where each timing and bit is

pub spec fn Shape.level_start(self, on: Bool) -> Int {
  if on { 0 } else { @on_count }
}

pub spec fn Shape.level_size(self, on: Bool) -> Int {
  if on { @on_count } else { @off_count }
}

pub spec fn Shape.final_gap_slot(self) -> Int { @on_count + @off_count }

pub spec fn Shape.first_slot(self, frame: Int) -> Int {
  @final_gap_slot() + 1 + slots_before(@frames, frame)
}

pub spec fn slots_before(frames: [Frame], frame: Int) -> Int {
  decreases frame
  claim result >= 0

  last = frames.get(frame - 1) else return 0
  slots_before(frames, frame - 1) + last.opening_count + 1
}

pub spec fn Shape.symbol_width(self, on: Bool) -> Int {
  if @is_biphase { 1 } else { bit_width(@level_size(on) - 1) }
}

// How many bits a frame's first symbols send.
pub spec fn Shape.bit_count(self, opening_count: Int, symbol_count: Int) -> Int {
  decreases symbol_count
  claim result >= 0

  if symbol_count <= 0 { return 0 }
  on = (opening_count + symbol_count) % 2 == 1
  @bit_count(opening_count, symbol_count - 1) + @symbol_width(on)
}

pub spec fn Shape.first_bit(self, frame: Int) -> Int {
  decreases frame
  claim result >= 0

  last = @frames.get(frame - 1) else return 0
  @first_bit(frame - 1) + @bit_count(last.opening_count, last.symbol_count)
}

pub spec fn Shape.start_of(self, frame: Int) -> (Int, Int) {
  (@first_slot(frame), @first_bit(frame))
}

// Where the bits of one of a frame's symbols begin in a code.
pub spec fn Shape.symbol_bit(self, frame: Int, symbol: Int) -> Int {
  found = @frames.get(frame) else return 0
  @first_bit(frame) + @bit_count(found.opening_count, symbol)
}

// The index that some bits of a code give, highest first.
pub spec fn index_at(code: [Bool], start: Int, width: Int) -> Int {
  decreases width
  claim 0 <= result < pow2(width)

  if width <= 0 { return 0 }
  2 * index_at(code, start, width - 1) + Int(code.get(start + width - 1) else false)
}

// Whether there's a timing for each slot, and the gaps are just those that end a frame.
pub spec fn Shape.suits(self, timings: [Timing]) -> Bool {
  timings.size == @first_slot(@frames.size)
    and not is_pulse(timings, @final_gap_slot())
    and (every slot in 0..@final_gap_slot() { is_pulse(timings, slot) })
    and every frame in 0..@frames.size {
      is_frame(timings, @first_slot(frame), @first_slot(frame + 1) - 1)
    }
}

pub spec fn is_frame(timings: [Timing], first_slot: Int, gap_slot: Int) -> Bool {
  gap_slot < timings.size
    and not is_pulse(timings, gap_slot)
    and every slot in first_slot..gap_slot { is_pulse(timings, slot) }
}

pub spec fn is_pulse(timings: [Timing], slot: Int) -> Bool {
  timings.get(slot) is some(timing) and timing.role is :pulse
}

// ## Walking through a button

// How many of a frame's opening pulses and symbols are done, and how many frames came before it.
pub spec data Place {
  frame: Int,
  played: Int,
  opened: Int = 0,
  symbols: Int = 0,
  is_between_shorts: Bool = false,
}

pub spec fn Shape.has(self, place: Place) -> Bool {
  frame = @frames.get(place.frame) else return false
  place.played >= 0
    and 0 <= place.opened <= frame.opening_count
    and 0 <= place.symbols <= frame.symbol_count
    and (place.symbols == 0 or place.opened == frame.opening_count)
    and (not place.is_between_shorts or @is_biphase and place.symbols > 0)
}

pub spec fn Shape.is_past_symbols(self, place: Place) -> Bool {
  frame = @frames.get(place.frame) else return false
  place.opened == frame.opening_count
    and place.symbols == frame.symbol_count
    and not place.is_between_shorts
}

pub spec fn Shape.frame_after(self, frame: Int) -> Int {
  if frame + 1 < @frames.size { frame + 1 } else { @repeat_from }
}

// The slot of the duration at a position in a button of `size` durations, and the place after it.
pub spec data Step { slot: Int, place: Place }

pub spec fn Shape.step(self, code: [Bool], size: Int, position: Int, place: Place) -> Step? {
  frame = try @frames.get(place.frame)
  on = position % 2 == 0
  if place.opened < frame.opening_count {
    slot = @first_slot(place.frame) + place.opened
    return Step { slot, place: Place { ..place, opened: place.opened + 1 } }
  }

  short = @level_start(on)
  if place.is_between_shorts {
    return Step { slot: short, place: Place { ..place, is_between_shorts: false } }
  }

  if place.symbols < frame.symbol_count {
    start = @symbol_bit(place.frame, place.symbols)
    if @symbol_width(on) > max(code.size - start, 0) { return none }
    next = Place { ..place, symbols: place.symbols + 1 }
    if @is_biphase {
      is_short = code.get(start) == on
      return Step {
        slot: short + Int(not is_short),
        place: Place { ..next, is_between_shorts: is_short },
      }
    }

    index = index_at(code, start, @symbol_width(on))
    if index >= @level_size(on) or position % 2 != (place.opened + place.symbols) % 2 {
      return none
    }

    return Step { slot: @level_start(on) + index, place: next }
  }

  if on {
    return if @is_biphase { Step { slot: short, place } } else { none }
  }

  Step {
    slot: if position == size - 1 { @final_gap_slot() } else { @first_slot(place.frame + 1) - 1 },
    place: Place { frame: @frame_after(place.frame), played: place.played + 1 },
  }
}

// The place after a button's first slots, or none if the code gives other ones.
pub spec fn Shape.walk(self, code: [Bool], size: Int, slots: [u32]) -> Place? {
  decreases slots.size
  claim if @is_sound() and result is some(place) { @has(place) }

  last = slots.last() else return Place { frame: 0, played: 0 }
  before = try @walk(code, size, slots[..slots.size - 1])
  taken = try @step(code, size, slots.size - 1, before)
  if taken.slot == last { taken.place } else { none }
}

// Whether sending the code for this many frames gives just these slots.
pub spec fn Shape.sends(self, code: [Bool], frame_count: Int, slots: [u32]) -> Bool {
  if slots.size == 0 { return false }
  before_final_gap = slots[..slots.size - Int(slots.size % 2 == 0)]
  end = @walk(code, slots.size, before_final_gap) else return false
  @is_past_symbols(end)
    and end.played + 1 == frame_count
    and @walk(code, slots.size, slots) is not none
}
