fn gap_of(ticks: u32, elapsed: Int, is_final: Bool = false) -> Gap {
  Gap { ticks, elapsed, kind: Kind { opening: (2400, 0), is_final } }
}

fn meant(gaps: [Gap], jitter: F64) -> List<u32> {
  values(gaps, 150, jitter).map(value => value else 0)
}

test "gaps become one value, or else their periods do, whichever is steadier" {
  expect meant([gap_of(40_020, 19_200), gap_of(39_990, 19_800), gap_of(40_000, 18_600)], 20.0)
    == [40_000, 40_000, 40_000]
  expect meant([gap_of(25_820, 19_200), gap_of(25_190, 19_800), gap_of(26_400, 18_600)], 20.0)
    == [25_800, 25_200, 26_400]
}

test "a final gap shares the others' timing only if it's within their jitter" {
  inner = [gap_of(25_800, 19_200), gap_of(25_200, 19_800), gap_of(26_400, 18_600)].list()
  expect meant(inner + [gap_of(25_830, 19_200, is_final: true)], 20.0)[3] == 25_800
  expect meant(inner + [gap_of(25_830, 19_200, is_final: true)], 0.0)[3] == 25_830
  expect meant(inner + [gap_of(25_000, 19_200, is_final: true)], 20.0)[3] == 25_000
}

test "a frame that's longer than its period has no gap to make it steady" {
  gaps = List.filled_by(4, i => gap_of(u32(9000 - 1000 * i), 90_000 + 1000 * i))
    + [gap_of(5000, 100_000)]
  expect values(gaps, 150, 0.0)[4] is none
}

test "an odd pulse counts toward the period only if the gap makes up for it" {
  steady = [gap_of(25_800, 19_200), gap_of(25_200, 19_800), gap_of(26_400, 18_600)].list()
  glitched = Gap { ..gap_of(25_810, 19_900), excess: 700 }
  rare_symbol = Gap { ..gap_of(25_110, 19_900), excess: 700 }
  expect meant(steady + [glitched, rare_symbol], 20.0)[3..] == [25_800, 25_100]
}

test "a few gaps that are far apart by their own jitter are one timing" {
  expect meant([u32(37_000), 39_500, 43_000].map(ticks => gap_of(ticks, 19_200)), 20.0)
    == [39_500, 39_500, 39_500]
}

test "exact captures may have two gaps that are near each other" {
  lengths: List<u32> = [40_000, 43_000, 40_000, 43_000, 40_000]
  expect meant(lengths.map(ticks => gap_of(ticks, 19_200)), 0.0) == lengths
  expect meant((lengths + [39_500]).map(ticks => gap_of(ticks, 19_200)), 0.0)[5] == 40_000
}
