// The shape and timing that a family of buttons shares, and how to read a button in its terms.
//
// A button is a series of frames. A frame has opening pulses, then symbols, and then a gap. A
// symbol is one duration from the vocabulary of its level, and its index there gives the bits that
// it sends. So NEC, with one on timing and two off timings, sends a bit in each off.
//
// In a biphase (Manchester) layout, such as RC5's, a symbol is instead one bit, from the middle of
// the bit before it to its own middle. Each level has a short timing and a long one. A bit that's
// the same as the one before takes two shorts, and one that differs takes a long.

import ./bit_rules { Code }
import ./bit_stream { index_width }
import ./player { short }

// A `period` is a gap that lasts until that many ticks after its frame began.
pub type Role = pulse | gap | period
pub data Timing { ticks: u32, role: Role = :pulse }

pub data Frame { opening_count: Size, symbol_count: Size }

// A position in a layout's timings.
pub type Slot = u32

// After the last frame, a button that's held goes on from the frame `repeat_from`. The timings are
// the on symbols, the off symbols, the gap that may end a button, and then each frame's opening
// pulses and gap.
pub data Layout {
  is_biphase: Bool = false,
  on_count: Size,
  off_count: Size,
  frames: List<Frame>,
  repeat_from: Size,
  timings: List<Timing>,
}

// What one button sends, and the timing that each of its durations is nearest to.
pub data Reading { code: Code, frame_count: Size, slots: List<Slot> }

// Durations at even positions are on, both in a button and in a frame.
pub fn is_on(position: Size) -> Bool { position % 2 == 0 }

pub fn Layout.symbols(self, on: Bool) -> [Timing] {
  if on { @timings[..@on_count] } else { @timings[@on_count..@final_gap_slot()] }
}

pub fn Layout.final_gap_slot(self) -> Size { @on_count + @off_count }

pub fn Layout.bit_count(self, frame: Frame) -> Size {
  if @is_biphase { return frame.symbol_count }
  ons = (frame.symbol_count + Int(is_on(frame.opening_count))) / 2
  ons * index_width(@on_count) + (frame.symbol_count - ons) * index_width(@off_count)
}

// Whether a duration could be this timing with a receiver's jitter.
pub fn is_near(duration: u32, ticks: u32) -> Bool { distance(duration, ticks) <= ticks / 3 + 1 }

fn distance(a: u32, b: u32) -> Int { (Int(a) - Int(b)).abs() }

// Returns none if the button has another shape, or more than an eighth of it is far from its
// timing.
pub fn Layout.read(self, durations: [u32]) -> Reading? {
  var scan = Scan { layout: self, durations, misses_left: durations.size / 8 }
  var frame_count = 0, frame_index = 0, slot = @final_gap_slot() + 1
  var repeat_start = (0, 0)
  while scan.slots.size < durations.size {
    if frame_index == @frames.size {
      frame_index = @repeat_from
      (slot, scan.bit_at) = repeat_start
    }

    if frame_index == @repeat_from { repeat_start = (slot, scan.bit_at) }
    frame = @frames[frame_index]
    scan.frame(frame, slot) catch _ { return none }
    slot += frame.opening_count + 1
    frame_index += 1
    frame_count += 1
  }

  // A short press may leave out frames, but only those that send no bits.
  if frame_count == 0 or scan.code.size < @frames.sum(frame => @bit_count(frame)) { return none }
  Reading { code: take scan.code, frame_count, slots: take scan.slots }
}

data Mismatch {}

// A reading in progress, which has a slot for each duration that's been read.
type Scan {
  layout: read Layout,
  durations: [u32],
  misses_left: Size,
  slots: List<Slot> = [],
  code: Code = [],
  bit_at: Int = 0,
}

fn Scan.frame(edit self, frame: Frame, first_slot: Size) {
  gap_slot = first_slot + frame.opening_count
  for slot in first_slot..gap_slot { @pulse(slot) }
  if @layout.is_biphase {
    for _ in 0..frame.symbol_count { @biphase_symbol() }

    // The second half of the last bit is part of the gap, unless it's on.
    if is_on(@slots.size) { @symbol_pulse(short) }
  } else {
    for _ in 0..frame.symbol_count { @symbol() }
  }

  @gap(gap_slot)
}

fn Scan.peek(self) -> u32 { @durations.get(@slots.size) else fail Mismatch {} }

fn Scan.pulse(edit self, slot: Size) {
  if not is_near(@peek(), @layout.timings[slot].ticks) {
    @misses_left = Size.of(@misses_left - 1) else fail Mismatch {}
  }

  @slots.push(Slot(slot))
}

fn Scan.symbol(edit self) {
  on = is_on(@slots.size)
  index = @nearest_symbol()
  for shift in reverse 0..index_width(@layout.symbols(on).size) { @bit((index >> shift) & 1 == 1) }
  @symbol_pulse(index)
}

// A bit is 1 if its second half is on.
fn Scan.biphase_symbol(edit self) {
  index = @nearest_symbol()
  @symbol_pulse(index)
  if index == short { @symbol_pulse(short) }
  @bit(is_on(@slots.size))
}

fn Scan.nearest_symbol(self) -> Size {
  duration = @peek()
  symbols = @layout.symbols(is_on(@slots.size))
  symbols.find_min_by(symbol => distance(duration, symbol.ticks)) else fail Mismatch {}
}

fn Scan.symbol_pulse(edit self, index: Size) {
  @pulse(if is_on(@slots.size) { index } else { @layout.on_count + index })
}

// A frame that's repeated has to send the same bits again.
fn Scan.bit(edit self, bit: Bool) {
  if @bit_at == @code.size { @code.push(bit) }
  if @code[@bit_at] != bit { fail Mismatch {} }
  @bit_at += 1
}

// A gap's length may depend on the bits, so it only has to be longer than a symbol.
fn Scan.gap(edit self, slot: Size) {
  if is_on(@slots.size) { fail Mismatch {} }
  match @durations.size - @slots.size {
    0 => {}
    1 => @slots.push(Slot(@layout.final_gap_slot()))
    else => {
      gap = @peek()
      if @layout.symbols(false).any(symbol => gap <= symbol.ticks or is_near(gap, symbol.ticks)) {
        fail Mismatch {}
      }

      @slots.push(Slot(slot))
    }
  }
}
