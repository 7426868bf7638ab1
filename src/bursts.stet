// Cuts captured buttons into frames, for both packing and cleaning.

// A frame has just one gap. So an off is a symbol if over 1/`symbol_share` of the offs are at
// least as long, up to `symbol_ratio` times a short one. Above that, they're the gaps of tiny
// frames, such as NEC's repeats.
const symbol_share = 8
const symbol_ratio = 32

// A frame as it was captured, and where it starts in its button. Only the last may have no gap.
pub data Burst { start: Size, pulses: [u32], gap: u32? }

// Cuts at each off that's over `longest_off`. A frame's first off is never its gap, since an
// opening off can be very long.
pub fn split(durations: [u32], longest_off: Int) -> List<Burst> {
  var found = List<Burst>(), start = 0
  for i in 1..durations.size by 2 {
    if durations[i] > longest_off and i > start + 1 {
      found.push(Burst { start, pulses: durations[start..i], gap: durations[i] })
      start = i + 1
    }
  }

  if start < durations.size {
    found.push(Burst { start, pulses: durations[start..], gap: none })
  }

  found
}

// Returns the longest of these offs that's too common to be a gap, if any is.
pub fn longest_common_off(sorted: [u32], short: Int) -> Int? {
  candidates = sorted[..sorted.partition_point(ticks => ticks <= symbol_ratio * short)]

  // An off doesn't count toward its own share, or the one gap of a short button would be common.
  others_needed = sorted.size / symbol_share + 1
  if candidates.size <= others_needed { return none }
  common = candidates[..candidates.size - others_needed]
  Int(common[common.size - 1])
}

test "an off is common if over an eighth of the offs are as long, apart from itself" {
  expect longest_common_off([], 400) is none and longest_common_off([5000], 400) is none
  expect longest_common_off([400, 5000], 400) == 400
  expect longest_common_off([400, 5000, 5010], 400) == 5000
  expect longest_common_off([u32(400)].repeat(13) + [5000, 5000, 5000], 400) == 400
  expect longest_common_off([u32(400)].repeat(12) + [5000, 5000, 5000, 5000], 400) == 5000
}

test "an off that's over 32 times a short one is never common" {
  expect longest_common_off([400, 12_800, 12_800], 400) == 12_800
  expect longest_common_off([400, 12_801, 12_801], 400) is none
}
