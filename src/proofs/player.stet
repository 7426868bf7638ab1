part of player

proof fn separate_plays(codes: Reader, order: Order, durations: [u32]) {
  require codes.rest() == durations_bits(durations, order)
  decreases durations.size
  claim Player.separate(codes, order).plays(durations)

  if durations.size > 0 {
    flat_map_join(durations[..1], durations[1..], duration => spelling.number_bits(duration, order))
    prove codes.rest()
      == spelling.number_bits(durations[0], order) + durations_bits(durations[1..], order)
    if Player.separate(codes, order).split_first() is some((_, :separate(rest, _))) {
      separate_plays(rest, order, durations[1..])
    }
  }
}

// ## Runs

// The sources of a frame's bits that are still to be sent, and what follows them in the program.
spec data Runs { sources: List<Source>, after: List<Bool> }

spec fn Runs.after_bits(self, count: Int) -> Runs {
  Runs { sources: @sources[count.clamp(0, @sources.size)..], after: @after }
}

spec fn Frames.has_runs(self, runs: Runs) -> Bool { @is_in_run(runs, @left_in_run) }

spec fn Frames.source_width(self) -> Int { spelling.bit_width(@stored.remaining() - 1) }

// Whether the first `count` sources are what's left of the current run.
spec fn Frames.is_in_run(self, runs: Runs, count: Int) -> Bool {
  if count < 0 or count > runs.sources.size or runs.sources.size > Size.max_items() { return false }
  current = runs.sources[..count]
  later = runs_bits(runs.sources[count..], @source_width()) + runs.after
  match @run {
    :constant => @program.rest() == flips(current) + later and are_constant(current)
    :stored(index, flip) => @program.rest() == later and are_stored(current, index, flip)
  }
}

spec fn are_constant(run: [Source]) -> Bool {
  every source in run { source.stored_index is none }
}

spec fn are_stored(run: [Source], index: Int, flip: Bool) -> Bool {
  every i, source in run { source.stored_index == index + i and source.flip == flip }
}

spec fn Frames.is_before_run(self, runs: Runs) -> Bool {
  first = runs.sources.first() else return false
  run = runs.sources[..run_length(runs.sources)]
  later = runs_bits(runs.sources[run.size..], @source_width()) + runs.after
  @program.rest() == bit_sources.run_bits(run, @source_width()) + later
    and match first.stored_index {
      some(index) => are_stored(run, index, first.flip)
      none => are_constant(run)
    }
}

proof fn run_starts(frames: Frames, runs: Runs) {
  require frames.is_in_run(runs, 0), runs.sources.size > 0
  claim frames.is_before_run(runs)

  run_is_even(runs.sources, run_length(runs.sources))
}

proof fn run_is_even(sources: [Source], count: Int) {
  require 0 < count <= run_length(sources)
  decreases count
  claim match sources[0].stored_index {
    some(index) => are_stored(sources[..count], index, sources[0].flip)
    none => are_constant(sources[..count])
  }

  if count > 1 { run_is_even(sources, count - 1) }
}
