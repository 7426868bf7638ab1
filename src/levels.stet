// Gathers the durations of one level, which is the ons or the offs, and finds the short ones.
// Other lengths are judged against those, so that nothing depends on the length of a tick.

import sorted/numbers

// Up to 1/`glitch_share` of a level's durations may be glitches that are shorter than any timing.
const glitch_share = 8

// Returns all the ons, or all the offs, shortest first.
pub fn gather(signals: [[u32]], on: Bool) -> List<u32> {
  first = if on { 0 } else { 1 }
  var found = List<u32>()
  for durations in signals {
    for i in first..durations.size by 2 { found.push(durations[i]) }
  }

  numbers.sort_u32s(edit found)
  found
}

// Returns the durations of the shortest timing, with any glitches below it. A long is usually at
// least twice a short, so the two are parted halfway there.
pub fn shorts(sorted: [u32]) -> [u32] {
  short = Int(sorted.get(sorted.size / glitch_share) else return sorted)
  sorted[..sorted.partition_point(ticks => ticks <= short + short / 2)]
}

test "a level has every button's ons or offs, in order of length" {
  (first, second) = ([u32(9), 4, 5].list(), [u32(7), 0, 1, 2].list())
  expect gather([first[..], second[..]], on: true) == [1, 5, 7, 9]
  expect gather([first[..], second[..]], on: false) == [0, 2, 4]
}

test "a glitch isn't taken for the shortest timing" {
  expect shorts([3, 500, 510, 520, 750, 751, 1500, 1510]) == [3, 500, 510, 520, 750]
  expect shorts([]).is_empty()
}
