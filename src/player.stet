// Plays one button, a duration at a time, straight from the bits of its pack (FORMAT.md). A player
// is a few positions and counters, however long its button is.

part proofs/player, proofs/frames

must not panic

import ./bit_sources { Source, flips, run_length, runs_bits }
import ./bit_stream { Array, Damaged, Number, Order, Reader, Width, index_width, unzigzag }
import ./deviation { Deviation }
import ./program { Program, gap_bits }
import ./recording { Recording }
import ./shape { Place, Timing }
import ./spelling { durations_bits, separate_bits }

// The orders of the numbers in a pack that don't have one stored beside them.
pub const separate_size_order = 9
pub const count_order = 3
pub const pulse_ticks_order = 10
pub const gap_ticks_order = 14

// The positions of the two symbols at each level of a biphase description.
pub const short = 0
pub const long = 1

pub type Player = separate(Reader, Order) | described(Frames, Corrections)

// Moves past a button that's stored separately, and returns its player.
pub fn read_separate(edit buttons: Reader) -> Player {
  claim buttons.remaining() <= old buttons.remaining()
  claim every durations: List<u32> {
    every order: Order {
      if (old buttons).is_at(separate_bits(durations, order)) {
        succeeds
          and result.plays(durations)
          and old buttons.rest() == separate_bits(durations, order) + buttons.rest()
      }
    }
  }

  order = buttons.order()
  codes = buttons.sized_section(separate_size_order)
  prove every durations: List<u32> {
    if codes.rest() == durations_bits(durations, order) {
      Player.separate(codes, order).plays(durations)
    }
  } by {
    separate_plays(codes, order, durations)
  }

  :separate(codes, order)
}

// Moves past the record of a button that has this description, and returns its player.
pub fn read_described(take description: Reader, edit buttons: Reader) -> Player {
  claim buttons.remaining() <= old buttons.remaining()
  claim every recorded: Recording {
    every durations: List<u32> {
      if recorded.gives(durations)
          and old description.rest() == recorded.description_bits()
          and (old buttons).is_at(recorded.record_bits()) {
        succeeds
          and result.plays(durations)
          and old buttons.rest() == recorded.record_bits() + buttons.rest()
      }
    }
  }

  stored = buttons.section(description.number(count_order))
  shortest = description.number()
  length = shortest + buttons.field(description.width())
  corrections = read_corrections(edit description, edit buttons)
  prove every recorded: Recording {
    every durations: List<u32> {
      if recorded.gives(durations)
          and old description.rest() == recorded.description_bits()
          and (old buttons).is_at(recorded.record_bits()) {
        corrections.is_at(recorded.deviation, 0)
          and old buttons.rest() == recorded.record_bits() + buttons.rest()
          and length == recorded.length()
          and cue_at(recorded, 0).is_start()
          and cue_at(recorded, 0).suits(stored.rest())
          and description.rest() == cue_at(recorded, 0).program.bits()
      }
    }
  }

  frames = Frames.new(description, stored, length)
  prove every recorded: Recording {
    every durations: List<u32> {
      if recorded.gives(durations)
          and frames.has_reached(recorded, 0)
          and corrections.is_at(recorded.deviation, 0) {
        Player.described(frames, corrections).plays(durations)
      }
    }
  } by {
    described_plays(frames, corrections, recorded, durations, 0)
  }

  :described(frames, corrections)
}

// Returns the next duration, or none after the last. They alternate, and the first is on.
pub fn Player.next(edit self) -> u32? {
  claim never panics
  claim never allocates
  claim terminates

  var ticks = 0
  match edit self {
    :separate(durations, order) => {
      if durations.is_empty() { return none }
      ticks = durations.number(order)
    }
    :described(frames, corrections) => ticks = corrections.apply(try frames.next())
  }

  u32.of(ticks) else fail Damaged {}
}

// Whether `next` returns just these durations and then none, and never fails on the way.
pub spec fn Player.plays(self, durations: [u32]) -> Bool {
  decreases durations.size

  (next, rest) = @split_first() else return false
  next == durations.first() and (durations.size == 0 or rest.plays(durations[1..]))
}

// A proof can't call `next` itself, since it edits. This is none if it fails.
fn Player.split_first(self) -> (u32?, Player)? {
  var rest = self
  next = rest.next() catch _ { return none }
  (next, rest)
}

// A duration before it's corrected. A gap's may be negative, if its frame overran the period.
data Nominal { ticks: Int, is_gap: Bool }

pub type Corrections { codes: Reader, step: Number, pulse_order: Order = 0, gap_order: Order = 0 }

fn read_corrections(edit description: Reader, edit buttons: Reader) -> Corrections {
  claim buttons.remaining() <= old buttons.remaining()
  claim every written: Deviation {
    every size_order: Order {
      if (old description).is_at(written.coding.bits(size_order))
          and (old buttons).is_at(written.bits(size_order))
          and (written.coding.step > 0 or written.codes.size == 0) {
        succeeds
          and result.is_at(written, 0)
          and old description.rest() == written.coding.bits(size_order) + description.rest()
          and old buttons.rest() == written.bits(size_order) + buttons.rest()
      }
    }
  }

  step = description.number()
  if step == 0 { return Corrections { codes: buttons.section(0), step } }

  codes = buttons.sized_section(description.order())
  pulse_order = description.order()
  Corrections { codes, step, pulse_order, gap_order: description.order() }
}

fn Corrections.apply(edit self, nominal: Nominal) -> Int {
  claim every written: Deviation {
    every position: Size {
      if (old self).is_at(written, position)
          and nominal.is_gap == written.is_gap(position)
          and is_int(written.ticks(position))
          and is_int(nominal.ticks + written.ticks(position)) {
        succeeds
          and result == nominal.ticks + written.ticks(position)
          and @is_at(written, position + 1)
      }
    }
  }

  if @codes.is_empty() { return nominal.ticks }
  steps = unzigzag(@codes.number(if nominal.is_gap { @gap_order } else { @pulse_order }))
  correction = steps.checked_mul(@step) else fail Damaged {}
  nominal.ticks.checked_add(correction) else fail Damaged {}
}

data Gap { is_period: Bool, ticks: Number }

fn read_gap(edit description: Reader) -> Gap {
  claim every gap: Timing {
    if (old description).is_at(gap_bits(gap)) {
      succeeds
        and result.is_like(gap)
        and old description.rest() == gap_bits(gap) + description.rest()
    }
  }

  is_period = description.flag()
  Gap { is_period, ticks: description.number(gap_ticks_order) }
}

// A Size isn't enough, since one frame may have millions of the longest durations.
type Ticks = Int where it >= 0

type Phase = frame_start | opening | symbols | between_shorts | finished

// Where the bits of the current run come from.
type Run = constant | stored(index: Size, flip: Bool)

// Runs a description's frames like a program, whose input is the button's stored bits.
pub type Frames {
  program: Reader,
  repeat_point: Reader,
  stored: Reader,
  is_biphase: Bool,
  on_symbols: Array,
  off_symbols: Array,
  final_gap: Gap,
  frame_count: Number,
  repeat_from: Number,
  ends_with_gap: Bool,
  frames_left: Size,  // after this one
  frame_index: Number = 0,
  phase: Phase = :frame_start,
  left_in_phase: Number = 0,
  is_on: Bool = true,  // of the next duration
  elapsed: Ticks = 0,  // since the frame began
  run: Run = :constant,
  left_in_run: Number = 0,  // after the last bit that was read
}

fn Frames.new(take program: Reader, stored: Reader, length: Size) -> Frames {
  claim if succeeds {
    result.frames_left == length / 2
      and result.ends_with_gap == (length % 2 == 1)
      and result.elapsed == 0
  }

  claim every cue: Cue {
    if cue.is_start() and cue.suits(stored.rest()) and old program.rest() == cue.program.bits() {
      succeeds and result.is_at(cue)
    }
  }

  is_biphase = program.flag()
  on_symbols = program.array()
  off_symbols = program.array()
  frame_count = program.number()
  repeat_from = program.number()
  final_gap = read_gap(edit program)
  if repeat_from >= frame_count { fail Damaged {} }

  Frames {
    program,
    repeat_point: program,
    stored,
    is_biphase,
    on_symbols,
    off_symbols,
    final_gap,
    frame_count,
    repeat_from,
    ends_with_gap: length % 2 == 1,
    frames_left: length / 2,
  }
}

fn Frames.next(edit self) -> Nominal? {
  claim if old @phase is :finished { succeeds and result is none }
  claim every cue: Cue {
    if (old self).is_ready_for(cue) { succeeds and @has_played(old self, cue, result) }
  }

  if @phase is :finished { return none }
  if @phase is :frame_start { @start_frame() }
  if @phase is :opening and @next_opening_pulse() is some(ticks) { return @pulse(ticks) }

  index = if @is_biphase { @next_biphase_symbol() } else { @next_symbol() }
  if index is some(symbol) { @pulse(@symbols().get(symbol)) } else { @end_frame() }
}

// Goes on to the symbols if there are no more.
fn Frames.next_opening_pulse(edit self) -> Number? {
  claim @has_same_clock(old self)
  claim every cue: Cue {
    if (old self).is_at(cue) and old @phase is :opening {
      succeeds and match result {
        some(ticks) => cue.is_opening() and ticks == cue.timing().ticks and @is_at(cue.next())
        none => @is_at(cue) and @phase is :symbols
      }
    }
  }

  if @count_down() { return @program.number(pulse_ticks_order) }
  @left_in_phase = @program.number(count_order)
  @phase = :symbols
  none
}

fn Frames.count_down(edit self) -> Bool {
  if @left_in_phase == 0 { return false }
  @left_in_phase -= 1
  true
}

fn Frames.start_frame(edit self) {
  claim @has_same_clock(old self)
  claim every cue: Cue {
    if (old self).is_at(cue) and old @phase is :frame_start {
      succeeds and @is_at(cue) and @phase is :opening
    }
  }

  if @frame_index >= @frame_count {
    @frame_index = @repeat_from
    @program = @repeat_point
  }

  if @frame_index == @repeat_from { @repeat_point = @program }
  @frame_index = Number.of(@frame_index + 1) else fail Damaged {}
  @left_in_phase = @program.number()
  @phase = :opening
}

fn Frames.pulse(edit self, ticks: Number) -> Nominal {
  @elapsed = @elapsed.checked_add(ticks) else fail Damaged {}
  @is_on = not @is_on
  Nominal { ticks, is_gap: false }
}

fn Frames.end_frame(edit self) -> Nominal? {
  claim every cue: Cue {
    if (old self).is_among_symbols(cue) and cue.is_gap() {
      succeeds and @has_ended_frame(old self, cue, result)
    }
  }

  if @is_on or @left_in_run > 0 { fail Damaged {} }

  var gap = read_gap(edit @program)
  if @frames_left > 0 {
    @frames_left -= 1
    @phase = :frame_start
  } else {
    @phase = :finished
    if not @ends_with_gap { return none }
    gap = @final_gap
  }

  ticks = if gap.is_period { gap.ticks - @elapsed } else { gap.ticks }
  @elapsed = 0
  @is_on = true
  Nominal { ticks, is_gap: true }
}

fn Frames.symbols(self) -> Array {
  if @is_on { @on_symbols } else { @off_symbols }
}

fn Frames.next_symbol(edit self) -> Number? {
  claim @has_same_clock(old self)
  claim every cue: Cue {
    if (old self).is_among_symbols(cue) and not old @is_biphase {
      succeeds and @has_read_symbol(cue, result)
    }
  }

  if not @count_down() { return none }
  @next_index(index_width(@symbols().size))
}

fn Frames.next_index(edit self, width: Width) -> Number {
  claim @has_only_read_runs(old self)
  claim every cue: Cue {
    if (old self).has_runs(cue.runs()) and cue.has_bits(@stored.rest(), width) {
      succeeds
        and result == shape.index_at(cue.code, cue.bit(), width)
        and @has_runs(cue.runs().after_bits(width))
    }
  }

  var index: Number = 0
  for done in 0..width {
    invariant @has_only_read_runs(old self) and index < 1 << done
    invariant every cue: Cue {
      if (old self).has_runs(cue.runs()) and cue.has_bits(@stored.rest(), width) {
        index == shape.index_at(cue.code, cue.bit(), done)
          and @has_runs(cue.runs().after_bits(done))
      }
    }

    index = Number.of(2 * index + Int(@next_bit())) else fail Damaged {}
  }

  index
}

fn Frames.next_biphase_symbol(edit self) -> Number? {
  claim @has_same_clock(old self)
  claim every cue: Cue {
    if (old self).is_among_symbols(cue) and old @is_biphase {
      succeeds and @has_read_symbol(cue, result)
    }
  }

  if @phase is :between_shorts {
    @phase = :symbols
    return short
  }

  // The second half of the last bit is part of the gap, unless it's on.
  if not @count_down() {
    return if @is_on { short } else { none }
  }

  if @next_bit() != @is_on { return long }
  @phase = :between_shorts
  short
}

fn Frames.next_bit(edit self) -> Bool {
  claim @has_only_read_runs(old self)

  claim every runs: Runs {
    if (old self).has_runs(runs)
        and runs.sources.first() is some(source)
        and source.bit(@stored.rest()) is some(bit) {
      succeeds and result == bit and @has_runs(runs.after_bits(1))
    }
  }

  if @left_in_run > 0 { @left_in_run -= 1 } else { @start_run() }

  :stored(index, flip) = @run else return @program.flag()
  bit = @stored.field_at(index, 1) == 1
  @run = :stored(index + 1, flip)
  bit != flip
}

fn Frames.start_run(edit self) {
  claim @has_only_read_runs(old self)

  claim every runs: Runs {
    if (old self).is_in_run(runs, 0)
        and runs.sources.first() is some(source)
        and source.bit(@stored.rest()) is not none {
      succeeds and @is_in_run(runs, @left_in_run + 1)
    }
  }

  prove every runs: Runs {
    if @is_in_run(runs, 0) and runs.sources.size > 0 { @is_before_run(runs) }
  } by {
    run_starts(self, runs)
  }

  @left_in_run = @program.number(count_order)
  if @program.flag() {
    @run = :constant
  } else {
    flip = @program.flag()
    @run = :stored(@program.field(index_width(@stored.remaining())), flip)
  }
}
