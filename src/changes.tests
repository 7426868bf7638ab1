import ./fixtures { device_of }

// Each value is a button's only duration.
fn tv_of(values: [u32]) -> Device { device_of("tv", values.map(value => [value].list())) }

test "a button is named with the first earlier one that it differed from" {
  expect warnings(tv_of([5, 5, 6, 5, 9]), tv_of([5, 5, 5, 5, 9]))
    == ["[tv] b2 is now the same as b0", "[tv] b3 is now the same as b2"]
}

type Few = u32 where it < 3

test "the warnings are those of a search through every pair" (moves: List<(Few, Few)>) {
  var expected = List<Text>()
  for i, (was, now) in moves {
    if moves[..i].find_where(other => other.1 == now and other.0 != was) is some(earlier) {
      expected.push("[tv] b{i} is now the same as b{earlier}")
    }
  }

  captured = tv_of(moves.map(move => u32(move.0)))
  expect warnings(captured, tv_of(moves.map(move => u32(move.1)))) == expected
}

test "the summary has plain digits, and the same words for one" {
  expect summary([tv_of([1])], [tv_of([2])]) == "moved 1 of 1 durations, by at most 1 ticks"
  expect summary([tv_of([9000, 5]), tv_of([7])], [tv_of([10, 5]), tv_of([8])])
    == "moved 2 of 3 durations, by at most 8990 ticks"
}
