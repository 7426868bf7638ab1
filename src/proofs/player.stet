part of player

proof fn separate_plays(codes: Reader, order: Order, durations: [u32]) {
  require codes.rest() == durations_bits(durations, order)
  decreases durations.size
  claim Player.separate(codes, order).plays(durations)

  if durations.size > 0 {
    prove codes.rest()
      == spelling.number_bits(durations[0], order) + durations_bits(durations[1..], order)
    if Player.separate(codes, order).split_first() is some((_, :separate(rest, _))) {
      separate_plays(rest, order, durations[1..])
    }
  }
}

spec fn is_int(number: Int) -> Bool { Int.min_value() <= number <= Int.max_value() }

spec fn Corrections.is_at(self, written: Deviation, position: Int) -> Bool {
  @codes.rest() == written.codes_from(position)
    and @step == written.coding.step
    and (@step == 0
      or @pulse_order == written.coding.pulse_order and @gap_order == written.coding.gap_order)
    and (@step > 0 or written.codes.size == 0)
}

spec fn cue_at(recorded: Recording, position: Int) -> Cue {
  slots = recorded.deviation.slots
  place = recorded.program.shape.walk(recorded.code, slots.size, slots.slice(0, position) else [])
  Cue {
    program: recorded.program,
    code: recorded.code,
    size: slots.size,
    position,
    place: place else Place { frame: 0, played: 0 },
  }
}

// Whether this many of a button's durations have been played.
spec fn Frames.has_reached(self, recorded: Recording, position: Int) -> Bool {
  slots = recorded.deviation.slots
  if position == slots.size and position % 2 == 0 { return @phase is :finished }
  cue = cue_at(recorded, position)
  0 <= position <= slots.size
    and @is_at(cue)
    and @is_on == cue.is_on()
    and @elapsed == deviation.elapsed_after(recorded.program.timings, slots[..position])
    and @frames_left == recorded.frame_count - 1 - cue.place.played
    and @ends_with_gap == (slots.size % 2 == 0)
}

// What a button's slots say of each cue, up to the end of its last frame.
proof fn cue_follows_slots(recorded: Recording, durations: [u32], position: Int) {
  spec slots = recorded.deviation.slots
  spec cue = cue_at(recorded, position)
  spec end = slots.size - Int(slots.size % 2 == 0)

  require recorded.gives(durations), 0 <= position <= end

  claim cue.step() is not none and recorded.program.shape.has(cue.place)
  claim if position == end {
    cue.is_gap() and cue.place.played == recorded.frame_count - 1
  }

  claim if position < end and cue.is_gap() { cue.place.played < recorded.frame_count - 1 }
  claim if position < slots.size {
    cue.slot() == slots[position] and cue.next() == cue_at(recorded, position + 1)
  }

  if position < end {
    shape.walk_passes(recorded.program.shape, recorded.code, slots.size, slots[..end], position + 1)
  }
}

proof fn step_has_timing(cue: Cue) {
  require cue.program.is_sound(), cue.program.shape.has(cue.place), cue.step() is not none
  claim 0 <= cue.slot() < cue.program.timings.size
  claim shape.is_pulse(cue.program.timings, cue.slot()) == not cue.is_gap()
  claim cue.next().place.played == cue.place.played + Int(cue.is_gap())
}

// A proof can't call `next` itself, since it edits. This is none if it fails.
fn Frames.split_first(self) -> (Nominal?, Frames)? {
  var rest = self
  next = rest.next() catch _ { return none }
  (next, rest)
}

proof fn frames_give_nominal(frames: Frames, recorded: Recording, durations: [u32], position: Int) {
  spec slots = recorded.deviation.slots

  require recorded.gives(durations), frames.has_reached(recorded, position)

  claim frames.split_first() is some((next, rest)) and match next {
    some(nominal) => position < slots.size
      and nominal.ticks == deviation.nominal_ticks(recorded.program.timings, slots, position)
      and nominal.is_gap == recorded.deviation.is_gap(position)
      and rest.has_reached(recorded, position + 1)
    none => position == slots.size
  }

  if position < slots.size or position % 2 == 1 {
    cue_follows_slots(recorded, durations, position)
    step_has_timing(cue_at(recorded, position))
    prove if position < slots.size {
      deviation.elapsed_after(recorded.program.timings, slots[..position + 1]) <= Int.max_value()
    }

    prove frames.is_ready_for(cue_at(recorded, position))
  }
}

proof fn described_plays(
  frames: Frames,
  corrections: Corrections,
  recorded: Recording,
  durations: [u32],
  position: Size,
) {
  require recorded.gives(durations),
    frames.has_reached(recorded, position),
    corrections.is_at(recorded.deviation, position)
  decreases durations.size - position
  claim position <= durations.size
    and Player.described(frames, corrections).plays(durations[position..])

  frames_give_nominal(frames, recorded, durations, position)
  if position < durations.size {
    prove deviation.nominal_ticks(recorded.program.timings, recorded.deviation.slots, position)
        + recorded.deviation.ticks(position)
      == durations[position]
    if Player.described(frames, corrections).split_first() is some((_, :described(later, left))) {
      described_plays(later, left, recorded, durations, position + 1)
    }
  }
}
