// What it takes for a description and a record to stand for a button's durations. The packer is
// proved to write such bits, and the player to play them. This is only for proofs.

import ./bit_sources { make_code }
import ./bit_stream { Number, Order, Width }
import ./deviation { Deviation }
import ./program { Program }
import ./spelling { bit_width, field_bits, number_bits }

pub spec fn describes(description: [Bool], record: [Bool], durations: [u32]) -> Bool {
  opaque

  any recording: Recording {
    description == recording.description_bits()
      and record == recording.record_bits()
      and recording.gives(durations)
  }
}

// All that a description and one of its records say.
pub spec data Recording {
  program: Program,
  shortest: Number,
  length_width: Width,
  size_order: Order,
  code: List<Bool>,
  stored: List<Bool>,
  frame_count: Size,
  deviation: Deviation,
}

pub spec fn Recording.length(self) -> Int {
  2 * (@frame_count - 1) + Int(@deviation.slots.size % 2 == 0)
}

pub spec fn Recording.description_bits(self) -> List<Bool> {
  number_bits(@stored.size, 3)
    + number_bits(@shortest, 0)
    + number_bits(@length_width, 2)
    + @deviation.coding.bits(@size_order)
    + @program.bits()
}

pub spec fn Recording.record_bits(self) -> List<Bool> {
  @stored + field_bits(@length() - @shortest, @length_width) + @deviation.bits(@size_order)
}

pub spec fn Recording.gives(self, durations: [u32]) -> Bool {
  @program.is_sound()
    and @program.source_width == bit_width(@stored.size - 1)
    and make_code(@program.sources, @stored, @code)
    and @program.shape.sends(@code, @frame_count, @deviation.slots)
    and @deviation.timings == @program.timings
    and @deviation.gives(durations)
    and 0 <= @length() - @shortest < pow2(@length_width)
}
