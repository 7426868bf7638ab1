// The shape and timing that a family of buttons shares, and how to read a button in its terms.
//
// A button is a series of frames. A frame has opening pulses, then symbols, and then a gap. A
// symbol is one duration from the vocabulary of its level, and its index there gives the bits that
// it sends. So NEC, with one on timing and two off timings, sends a bit in each off.
//
// In a biphase (Manchester) layout, such as RC5's, a symbol is instead one bit, from the middle of
// the bit before it to its own middle. Each level has a short timing and a long one. A bit that's
// the same as the one before takes two shorts, and one that differs takes a long.

part proofs/layout

import ./bit_rules { Code }
import ./bit_stream { Width, index_width }
import ./player { short }
import ./shape { Frame, Place, Shape, Timing, index_at }

// A position in a layout's timings.
pub type Slot = u32

// After the last frame, a button that's held goes on from the frame `repeat_from`. The timings are
// the on symbols, the off symbols, the gap that may end a button, and then each frame's opening
// pulses and gap.
pub data Layout {
  is_biphase: Bool = false,
  on_count: Size,
  off_count: Size,
  frames: List<Frame>,
  repeat_from: Size,
  timings: List<Timing>,
}

// What one button sends, and the timing that each of its durations is nearest to.
pub data Reading { code: Code, frame_count: Size, slots: List<Slot> }

pub spec fn Layout.shape(self) -> Shape {
  Shape {
    is_biphase: @is_biphase,
    on_count: @on_count,
    off_count: @off_count,
    frames: @frames,
    repeat_from: @repeat_from,
  }
}

pub spec fn Layout.is_sound(self) -> Bool { @shape().is_sound() and @shape().suits(@timings) }

// Whether a player that had only the reading's code and frame count would find its slots.
pub spec fn Reading.is_sent_by(self, shape: Shape, durations: [u32]) -> Bool {
  @slots.size == durations.size and shape.sends(@code, @frame_count, @slots)
}

// Durations at even positions are on, both in a button and in a frame.
pub fn is_on(position: Size) -> Bool { position % 2 == 0 }

pub fn Layout.symbols(self, on: Bool) -> [Timing] {
  if on { @timings[..@on_count] } else { @timings[@on_count..@final_gap_slot()] }
}

pub fn Layout.symbol_slot(self, on: Bool, index: Size) -> Size {
  if on { index } else { @on_count + index }
}

pub fn Layout.final_gap_slot(self) -> Size { @on_count + @off_count }

pub fn Layout.bit_count(self, frame: Frame) -> Size {
  claim result == @shape().bit_count(frame.opening_count, frame.symbol_count)

  proof shape.bits_add_up(@shape(), frame.opening_count, frame.symbol_count)
  if @is_biphase { return frame.symbol_count }
  ons = (frame.symbol_count + Int(is_on(frame.opening_count))) / 2
  ons * index_width(@on_count) + (frame.symbol_count - ons) * index_width(@off_count)
}

// Whether a duration could be this timing with a receiver's jitter.
pub fn is_near(duration: u32, ticks: u32) -> Bool { distance(duration, ticks) <= ticks / 3 + 1 }

fn distance(a: u32, b: u32) -> Int { (Int(a) - Int(b)).abs() }

// Returns none if the button has another shape, or more than an eighth of it is far from its
// timing.
pub fn Layout.read(self, durations: [u32]) -> Reading? {
  claim if @shape().is_sound() and result is some(reading) {
    reading.is_sent_by(@shape(), durations)
  }

  var scan = Scan { layout: self, durations, misses_left: durations.size / 8 }
  var frame_count = 0, frame_index = 0, slot = @final_gap_slot() + 1
  var repeat_start = (0, 0)
  while scan.slots.size < durations.size {
    invariant if @shape().is_sound() {
      0 <= frame_index <= @frames.size
        and (slot, scan.bit_at) == @shape().start_of(frame_index)
        and (frame_index <= @repeat_from or repeat_start == @shape().start_of(@repeat_from))
    }

    invariant if @shape().is_sound() and (frame_count > 0 or durations.size > 0) {
      scan.is_after_frame(
        if frame_index < @frames.size { frame_index } else { @repeat_from },
        frame_count,
      )
    }

    if frame_index == @frames.size {
      frame_index = @repeat_from
      (slot, scan.bit_at) = repeat_start
    }

    if frame_index == @repeat_from { repeat_start = (slot, scan.bit_at) }
    frame = @frames[frame_index]
    scan.frame(frame, slot) catch _ { return none }
    slot += frame.opening_count + 1
    frame_index += 1
    frame_count += 1
  }

  // A short press may leave out frames, but only those that send no bits.
  if frame_count == 0 or scan.code.size < @frames.sum(frame => @bit_count(frame)) { return none }
  Reading { code: take scan.code, frame_count, slots: take scan.slots }
}

data Mismatch {}

// A reading in progress, which has a slot for each duration that's been read.
type Scan {
  layout: read Layout,
  durations: [u32],
  misses_left: Size,
  slots: List<Slot> = [],
  code: Code = [],
  bit_at: Int = 0,
}

fn Scan.frame(edit self, frame: Frame, first_slot: Size) {
  claim @continues(old self)
  claim if succeeds and old @slots.size % 2 == 0 {
    @bit_at == old @bit_at + @shape().bit_count(frame.opening_count, frame.symbol_count)
  }

  claim if succeeds
      and (old self).place() is some(start)
      and (old self).is_at_frame(start, frame, first_slot) {
    @is_after_frame(@shape().frame_after(start.frame), start.played + 1)
  }

  spec start = @place() else Place { frame: -1, played: 0 }
  spec is_in_step = @is_at_frame(start, frame, first_slot)
  gap_slot = first_slot + frame.opening_count
  for slot in first_slot..gap_slot {
    invariant @continues(old self) and @bit_at == old @bit_at
    invariant @slots.size == old @slots.size + slot - first_slot
    invariant if is_in_step { @place() == Place { ..start, opened: slot - first_slot } }

    @pulse(slot)
  }

  for done in 0..frame.symbol_count {
    invariant @continues(old self)
    invariant if old @slots.size % 2 == 0 {
      @bit_at == old @bit_at + @shape().bit_count(frame.opening_count, done)
    }

    invariant @layout.is_biphase or @slots.size == old @slots.size + frame.opening_count + done
    invariant if is_in_step {
      @place() == Place { ..start, opened: frame.opening_count, symbols: done }
    }

    if @layout.is_biphase { @biphase_symbol() } else { @symbol() }
  }

  // The second half of the last bit is part of the gap, unless it's on.
  if @layout.is_biphase and is_on(@slots.size) { @symbol_pulse(short) }
  @gap(gap_slot)
}

fn Scan.peek(self) -> u32 { @durations.get(@slots.size) else fail Mismatch {} }

fn Scan.pulse(edit self, slot: Size) {
  claim @continues(old self) and @code == old @code and @bit_at == old @bit_at
  claim if succeeds { @has_added(old self, slot) }

  if not is_near(@peek(), @layout.timings[slot].ticks) {
    @misses_left = Size.of(@misses_left - 1) else fail Mismatch {}
  }

  @slots.push(Slot(slot))
}

fn Scan.symbol(edit self) {
  proved require not @layout.is_biphase
  claim @continues(old self)
  claim if succeeds {
    @slots.size == old @slots.size + 1
      and @bit_at == old @bit_at + @shape().symbol_width(old @slots.size % 2 == 0)
  }

  claim if succeeds
      and (old self).place() is some(place)
      and (old self).is_at_symbol(place)
      and old @slots.size % 2 == (place.opened + place.symbols) % 2 {
    @place() == Place { ..place, symbols: place.symbols + 1 }
  }

  on = is_on(@slots.size)
  index = @nearest_symbol()
  @bits(index, index_width(@layout.symbols(on).size))
  @symbol_pulse(index)
}

// A bit is 1 if its second half is on.
fn Scan.biphase_symbol(edit self) {
  proved require @layout.is_biphase
  claim @continues(old self)
  claim if succeeds { @bit_at == old @bit_at + 1 }
  claim if succeeds and (old self).place() is some(place) and (old self).is_at_symbol(place) {
    @place() == Place { ..place, symbols: place.symbols + 1 }
  }

  index = @nearest_symbol()
  @bit((index == short) == is_on(@slots.size))
  @symbol_pulse(index)
  if index == short { @symbol_pulse(short) }
}

fn Scan.nearest_symbol(self) -> Size {
  claim if succeeds { result < @shape().level_size(@slots.size % 2 == 0) }

  duration = @peek()
  symbols = @layout.symbols(is_on(@slots.size))
  symbols.find_min_by(symbol => distance(duration, symbol.ticks)) else fail Mismatch {}
}

fn Scan.symbol_pulse(edit self, index: Size) {
  @pulse(@layout.symbol_slot(is_on(@slots.size), index))
}

// Sends a symbol's index, highest bit first.
fn Scan.bits(edit self, index: Size, width: Width) {
  proved require index < pow2(width)
  claim @continues(old self) and @slots == old @slots
  claim if (old self).place() is some(place) { @place() == place }
  claim if succeeds {
    @bit_at == old @bit_at + width and index_at(@code, old @bit_at, width) == index
  }

  claim if succeeds and width > 0 { @bit_at <= @code.size }

  proof pow2_is_shift(width)
  for shift in reverse 0..width {
    invariant @bit_at == old @bit_at + width - shift and (shift == width or @bit_at <= @code.size)
    invariant index_at(@code, old @bit_at, width - shift) == index >> shift

    spec before = @code
    @bit((index >> shift) & 1 == 1)
    proof shape.longer_code_has_index(before, @code, old @bit_at, width - shift - 1)
  }
}

// A frame that's repeated has to send the same bits again.
fn Scan.bit(edit self, bit: Bool) {
  claim @continues(old self) and @slots == old @slots and (old @code).is_prefix_of(@code)
  claim if (old self).place() is some(place) { @place() == place }
  claim if succeeds {
    @bit_at == old @bit_at + 1 and old @bit_at <= old @code.size and @code.get(old @bit_at) == bit
  }

  if @bit_at == @code.size { @code.push(bit) }
  proof shape.longer_code_walks(@shape(), old @code, @code, @durations.size, @slots)
  if @code[@bit_at] != bit { fail Mismatch {} }
  @bit_at += 1
}

// A gap's length may depend on the bits, so it only has to be longer than a symbol.
fn Scan.gap(edit self, slot: Size) {
  claim @continues(old self) and @bit_at == old @bit_at
  claim if succeeds
      and (old self).place() is some(end)
      and @shape().is_past_symbols(end)
      and slot == @shape().first_slot(end.frame + 1) - 1 {
    @is_after_frame(@shape().frame_after(end.frame), end.played + 1)
  }

  if is_on(@slots.size) { fail Mismatch {} }
  match @durations.size - @slots.size {
    0 => {}
    1 => @slots.push(Slot(@layout.final_gap_slot()))
    else => {
      gap = @peek()
      if @layout.symbols(false).any(symbol => gap <= symbol.ticks or is_near(gap, symbol.ticks)) {
        fail Mismatch {}
      }

      @slots.push(Slot(slot))
    }
  }
}
