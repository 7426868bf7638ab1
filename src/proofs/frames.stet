part of player

// ## Where a player is in its frames

// A place in a button, with all that its description and its code say.
spec data Cue { program: Program, code: List<Bool>, size: Int, position: Int, place: Place }

spec fn Cue.is_start(self) -> Bool { @position == 0 and @place == Place { frame: 0, played: 0 } }

spec fn Cue.is_on(self) -> Bool { @position % 2 == 0 }

spec fn Cue.is_opening(self) -> Bool {
  @program.shape.frames.get(@place.frame) is some(frame) and @place.opened < frame.opening_count
}

spec fn Cue.is_gap(self) -> Bool { @program.shape.is_past_symbols(@place) and not @is_on() }

spec fn Cue.step(self) -> shape.Step? { @program.shape.step(@code, @size, @position, @place) }

spec fn Cue.slot(self) -> Int { @step()?.slot else 0 }

spec fn Cue.timing(self) -> Timing { @program.timing(@slot()) }

spec fn Cue.next(self) -> Cue {
  Cue { ..self, position: @position + 1, place: @step()?.place else @place }
}

spec fn Cue.bit(self) -> Int { @program.shape.symbol_bit(@place.frame, @place.symbols) }

spec fn Cue.runs(self) -> Runs {
  gap = @program.timing(@program.gap_slot(@place.frame))
  Runs {
    sources: @program.sources_from(@place.frame, @place.symbols),
    after: gap_bits(gap) + @program.frames_from(@place.frame + 1),
  }
}

spec fn Cue.suits(self, stored: [Bool]) -> Bool {
  @program.is_sound()
    and @program.source_width == spelling.bit_width(stored.size - 1)
    and bit_sources.make_code(@program.sources, stored, @code)
}

// Whether the frame's next sources give the code's next bits.
spec fn Cue.has_bits(self, stored: [Bool], count: Int) -> Bool {
  sources = @runs().sources
  count <= sources.size and every i in 0..count {
    sources[i].bit(stored) is some(bit) and @code.get(@bit() + i) == bit
  }
}

spec fn Gap.is_like(self, gap: Timing) -> Bool {
  @ticks == gap.ticks and @is_period == (gap.role is :period)
}

// What doesn't change as the button plays.
spec fn Frames.has_program(self, cue: Cue) -> Bool {
  played = cue.program
  cue.suits(@stored.rest())
    and @is_biphase == played.shape.is_biphase
    and @on_symbols.holds(played.symbol_ticks(true))
    and @off_symbols.holds(played.symbol_ticks(false))
    and @final_gap.is_like(played.timing(played.shape.final_gap_slot()))
    and @frame_count == played.shape.frames.size
    and @repeat_from == played.shape.repeat_from
}

spec fn Frames.is_at(self, cue: Cue) -> Bool {
  (played, place) = (cue.program, cue.place)
  frame = played.shape.frames.get(place.frame) else return false
  if not @has_program(cue) or not played.shape.has(place) { return false }
  if @frame_index > @repeat_from and @repeat_point.rest() != played.frames_from(@repeat_from) {
    return false
  }

  if place.is_between_shorts != (@phase is :between_shorts) { return false }

  match @phase {
    :frame_start => place.opened == 0
      and place.symbols == 0
      and @left_in_run == 0
      and if @frame_index < @frame_count {
        place.frame == @frame_index and @program.rest() == played.frames_from(place.frame)
      } else {
        place.frame == @repeat_from
      }
    :opening => @frame_index == place.frame + 1
      and place.symbols == 0
      and @left_in_run == 0
      and @left_in_phase == frame.opening_count - place.opened
      and @program.rest()
        == played.pulses_bits(
          played.shape.first_slot(place.frame) + place.opened,
          played.gap_slot(place.frame),
        )
          + spelling.number_bits(frame.symbol_count, count_order)
          + runs_bits(cue.runs().sources, played.source_width)
          + cue.runs().after
    :symbols | :between_shorts => @frame_index == place.frame + 1
      and place.opened == frame.opening_count
      and @left_in_phase == frame.symbol_count - place.symbols
      and @has_runs(cue.runs())
    :finished => false
  }
}

spec fn Frames.is_ready_for(self, cue: Cue) -> Bool {
  @is_at(cue)
    and @is_on == cue.is_on()
    and cue.step() is not none
    and (cue.is_gap() or @elapsed + cue.timing().ticks <= Int.max_value())
}

spec fn Frames.is_among_symbols(self, cue: Cue) -> Bool {
  @is_ready_for(cue) and @phase is :symbols | :between_shorts
}

spec fn Frames.has_same_clock(self, before: Frames) -> Bool {
  @is_on == before.is_on
    and @elapsed == before.elapsed
    and @frames_left == before.frames_left
    and @ends_with_gap == before.ends_with_gap
}

spec fn Frames.has_only_read_runs(self, before: Frames) -> Bool {
  identical(self, Frames { ..before, program: @program, run: @run, left_in_run: @left_in_run })
}

spec fn Frames.has_read_symbol(self, cue: Cue, symbol: Number?) -> Bool {
  index = symbol else return cue.is_gap() and @is_among_symbols(cue)
  not cue.is_gap() and @is_at(cue.next()) and @symbols().item(index) == cue.timing().ticks
}

spec fn Frames.has_played(self, before: Frames, cue: Cue, played: Nominal?) -> Bool {
  if cue.is_gap() { return @has_ended_frame(before, cue, played) }
  nominal = played else return false
  not nominal.is_gap
    and nominal.ticks == cue.timing().ticks
    and @is_at(cue.next())
    and @is_on != before.is_on
    and @elapsed == before.elapsed + nominal.ticks
    and @frames_left == before.frames_left
    and @ends_with_gap == before.ends_with_gap
}

spec fn Frames.has_ended_frame(self, before: Frames, cue: Cue, played: Nominal?) -> Bool {
  is_last = before.frames_left == 0
  if is_last and not before.ends_with_gap { return played is none }
  nominal = played else return false
  slot = if is_last {
    cue.program.shape.final_gap_slot()
  } else {
    cue.program.gap_slot(cue.place.frame)
  }

  gap = cue.program.timing(slot)
  if not nominal.is_gap
      or nominal.ticks != gap.ticks - if gap.role is :period { before.elapsed } else { 0 } {
    return false
  }

  if is_last { return @phase is :finished }
  @is_at(cue.next())
    and @is_on
    and @elapsed == 0
    and @frames_left == before.frames_left - 1
    and @ends_with_gap == before.ends_with_gap
}

// The next symbol's bits come from the next sources, and leave those of the symbols after it.
proof fn symbol_has_bits(cue: Cue, stored: [Bool]) {
  spec width = cue.program.shape.symbol_width(cue.is_on())

  require cue.suits(stored), cue.program.shape.has(cue.place), cue.step() is not none
  require not cue.is_opening(),
    not cue.place.is_between_shorts,
    not cue.program.shape.is_past_symbols(cue.place)

  about cue.suits(stored)
  claim cue.has_bits(stored, width) and cue.next().runs() == cue.runs().after_bits(width)

  frame = cue.program.shape.frames[cue.place.frame]
  shape.bits_grow(cue.program.shape, frame.opening_count, cue.place.symbols + 1, frame.symbol_count)
}

// ## Runs

// The sources of a frame's bits that are still to be sent, and what follows them in the program.
spec data Runs { sources: List<Source>, after: List<Bool> }

spec fn Runs.after_bits(self, count: Int) -> Runs {
  Runs { sources: @sources[count.clamp(0, @sources.size)..], after: @after }
}

spec fn Frames.has_runs(self, runs: Runs) -> Bool { @is_in_run(runs, @left_in_run) }

spec fn Frames.source_width(self) -> Int { spelling.bit_width(@stored.remaining() - 1) }

// Whether the first `count` sources are what's left of the current run.
spec fn Frames.is_in_run(self, runs: Runs, count: Int) -> Bool {
  if count < 0 or count > runs.sources.size or runs.sources.size > Size.max_items() { return false }
  current = runs.sources[..count]
  later = runs_bits(runs.sources[count..], @source_width()) + runs.after
  match @run {
    :constant => @program.rest() == flips(current) + later and are_constant(current)
    :stored(index, flip) => @program.rest() == later and are_stored(current, index, flip)
  }
}

spec fn are_constant(run: [Source]) -> Bool {
  every source in run { source.stored_index is none }
}

spec fn are_stored(run: [Source], index: Int, flip: Bool) -> Bool {
  every i, source in run { source.stored_index == index + i and source.flip == flip }
}

spec fn Frames.is_before_run(self, runs: Runs) -> Bool {
  first = runs.sources.first() else return false
  run = runs.sources[..run_length(runs.sources)]
  later = runs_bits(runs.sources[run.size..], @source_width()) + runs.after
  @program.rest() == bit_sources.run_bits(run, @source_width()) + later
    and match first.stored_index {
      some(index) => are_stored(run, index, first.flip)
      none => are_constant(run)
    }
}

proof fn run_starts(frames: Frames, runs: Runs) {
  require frames.is_in_run(runs, 0), runs.sources.size > 0
  claim frames.is_before_run(runs)
}
