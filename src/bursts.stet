// Cuts captured buttons into frames, for both packing and cleaning.

// A frame has just one gap. So an off is a symbol if over 1/`symbol_share` of the offs are at
// least as long, up to `symbol_ratio` times a short one. Above that, they're the gaps of tiny
// frames, such as NEC's repeats.
const symbol_share = 8
const symbol_ratio = 32

// A frame as it was captured, and where it starts in its button. Only the last may have no gap.
pub data Burst { start: Size, pulses: [u32], gap: u32? }

// Cuts at each off that's over `longest_off`. A frame's first off is never its gap, since an
// opening off can be very long.
pub fn split(durations: [u32], longest_off: Int) -> List<Burst> {
  var found = List<Burst>(), start = 0
  for i in 1..durations.size by 2 {
    if durations[i] > longest_off and i > start + 1 {
      found.push(Burst { start, pulses: durations[start..i], gap: durations[i] })
      start = i + 1
    }
  }

  if start < durations.size {
    found.push(Burst { start, pulses: durations[start..], gap: none })
  }

  found
}

// Returns the longest of these offs that's too common to be a gap, or 0 if none is. One alone isn't
// common, however few there are.
pub fn longest_common_off(sorted: [u32], short: Int) -> Int {
  end = sorted.partition_point(ticks => ticks <= symbol_ratio * short)
  sorted.get(end - 2 - sorted.size / symbol_share) else 0
}
