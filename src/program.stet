// How FORMAT.md spells a description's frames, which the player runs like a program. This is only
// for proofs.

import ./bit_sources { Source, runs_bits }
import ./shape { Shape, Timing }
import ./spelling { array_bits, number_bits }

pub spec data Program {
  shape: Shape,
  timings: List<Timing>,
  sources: List<Source>,
  source_width: Int,
}

pub spec fn Program.is_sound(self) -> Bool {
  @shape.is_sound() and @shape.suits(@timings) and @fits()
}

// Whether each count fits in a number, and each of the frames' bits has a source.
pub spec fn Program.fits(self) -> Bool {
  max(@timings.size, max(@shape.frames.size, @sources.size)) <= Size.max_items()
    and every i in 0..@shape.frames.size { @fits_frame(i) }
}

pub spec fn Program.fits_frame(self, index: Int) -> Bool {
  frame = @shape.frames.get(index) else return false
  max(frame.opening_count, frame.symbol_count) < 1 << 50
    and @shape.first_bit(index + 1) <= @sources.size
}

pub spec fn Program.bits(self) -> List<Bool> {
  [@shape.is_biphase]
    + array_bits(@symbol_ticks(true))
    + array_bits(@symbol_ticks(false))
    + number_bits(@shape.frames.size, 0)
    + number_bits(@shape.repeat_from, 0)
    + gap_bits(@timing(@shape.final_gap_slot()))
    + @frames_from(0)
}

pub spec fn Program.timing(self, slot: Int) -> Timing {
  @timings.get(slot) else Timing { ticks: 0 }
}

pub spec fn Program.symbol_ticks(self, on: Bool) -> List<Int> {
  opaque

  claim result.size == @shape.level_size(on)
  claim every i, ticks in result { ticks == @timing(@shape.level_start(on) + i).ticks }

  range_list(0, @shape.level_size(on)).map(i => Int(@timing(@shape.level_start(on) + i).ticks))
}

pub spec fn gap_bits(gap: Timing) -> List<Bool> {
  [gap.role is :period] + number_bits(gap.ticks, 14)
}

pub spec fn Program.frames_from(self, index: Int) -> List<Bool> {
  opaque

  decreases @shape.frames.size - index

  frame = @shape.frames.get(index) else return []
  number_bits(frame.opening_count, 0)
    + @pulses_bits(@shape.first_slot(index), @gap_slot(index))
    + number_bits(frame.symbol_count, 3)
    + runs_bits(@sources_from(index, 0), @source_width)
    + gap_bits(@timing(@gap_slot(index)))
    + @frames_from(index + 1)
}

pub spec fn Program.gap_slot(self, frame: Int) -> Int { @shape.first_slot(frame + 1) - 1 }

pub spec fn Program.pulses_bits(self, slot: Int, end: Int) -> List<Bool> {
  decreases end - slot

  if slot >= end {
    []
  } else {
    number_bits(@timing(slot).ticks, 10) + @pulses_bits(slot + 1, end)
  }
}

// The sources of a frame's bits, from one of its symbols on.
pub spec fn Program.sources_from(self, frame: Int, symbol: Int) -> List<Source> {
  @sources.slice(@shape.symbol_bit(frame, symbol), @shape.first_bit(frame + 1)) else []
}
