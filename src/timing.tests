import ./fixtures { members_of, one_frame }

// One bit in an on, with timings that are only roughly right.
fn rough() -> Layout { one_frame([90, 210], [110], opening: 380, symbol_count: 2) }

test "timings are medians, and deviations become corrections" {
  signals: List<List<u32>> = [[400, 100, 100], [403, 100, 200], [399, 80, 200]]
  members = members_of(rough(), signals)
  fitted = fit(rough(), members)
  expect fitted.timings.map(timing => timing.ticks) == [100, 200, 100, 0, 400, 0]
  expect members.map(member => corrections(fitted, member)) == [[0, 0, 0], [3, 0, 0], [-1, -20, 0]]
}

test "frames at a fixed rate get a period, and a fixed wait gets a gap" {
  signals: List<List<u32>> = [
    [400, 100, 100, 1400, 400, 100, 100, 5000],
    [400, 100, 200, 1300, 400, 100, 200, 5000],
  ]

  members = members_of(rough(), signals)
  fitted = fit(rough(), members)
  expect fitted.timings[5] == Timing { ticks: 2000, role: :period }
  expect fitted.timings[3] == Timing { ticks: 5000, role: :gap }
  expect members.all(member => corrections(fitted, member).all(correction => correction == 0))
}

test "a period that doesn't fit in 32 bits isn't used" {
  signals: List<List<u32>> = [[400, 100, 100, 4294967295], [400, 100, 200, 4294967195]]
  expect fit(rough(), members_of(rough(), signals)).timings[3].role == :gap
}
