// Where each bit of a description comes from, and how FORMAT.md spells that as runs.

import ./spelling { field_bits, number_bits }

// A bit is `flip`, or else one of the button's stored bits, which is inverted if `flip` is true.
pub data Source { stored_index: Size?, flip: Bool }

pub spec fn Source.bit(self, stored: [Bool]) -> Bool? {
  index = @stored_index else return @flip
  (try stored.get(index)) != @flip
}

// Whether the sources make exactly this code from the stored bits.
pub spec fn make_code(sources: [Source], stored: [Bool], code: [Bool]) -> Bool {
  sources.size == code.size
    and every position, source in sources { source.bit(stored) == code[position] }
}

pub spec fn continues(before: Source, source: Source) -> Bool {
  index = before.stored_index else return source.stored_index is none
  source.stored_index == index + 1 and source.flip == before.flip
}

// How many of the sources are in their first run.
pub spec fn run_length(sources: [Source]) -> Int {
  decreases sources.size
  claim min(1, sources.size) <= result <= sources.size
  claim every i in 1..result { continues(sources[i - 1], sources[i]) }
  claim 0 == result or result == sources.size or not continues(sources[result - 1], sources[result])

  if sources.size < 2 or not continues(sources[0], sources[1]) { return min(1, sources.size) }
  1 + run_length(sources[1..])
}

pub spec fn runs_bits(sources: [Source], source_width: Int) -> List<Bool> {
  opaque

  decreases sources.size

  if sources.size == 0 { return [] }
  length = run_length(sources)
  run_bits(sources[..length], source_width) + runs_bits(sources[length..], source_width)
}

pub spec fn run_bits(run: [Source], source_width: Int) -> List<Bool> {
  first = run.first() else return []
  length_bits = number_bits(run.size - 1, 3)
  index = first.stored_index else return length_bits + [true] + flips(run)
  length_bits + [false, first.flip] + field_bits(index, source_width)
}

pub spec fn flips(run: [Source]) -> List<Bool> { run.map(source => source.flip) }
