import ./captures { Button }

fn device_of(values: [u32]) -> Device {
  buttons = List.filled_by(values.size, i => Button { name: "b{i}", durations: [values[i]] })
  Device { name: "tv", buttons }
}

test "a button is named with the first earlier one that it differed from" {
  expect warnings(device_of([5, 5, 6, 5, 9]), device_of([5, 5, 5, 5, 9]))
    == ["[tv] b2 is now the same as b0", "[tv] b3 is now the same as b2"]
}

type Few = u32 where it < 3

test "the warnings are those of a search through every pair" (moves: List<(Few, Few)>) {
  var expected = List<Text>()
  for i, (was, now) in moves {
    if moves[..i].find_where(other => other.1 == now and other.0 != was) is some(earlier) {
      expected.push("[tv] b{i} is now the same as b{earlier}")
    }
  }

  captured = device_of(moves.map(move => u32(move.0)))
  expect warnings(captured, device_of(moves.map(move => u32(move.1)))) == expected
}

test "the summary has plain digits, and the same words for one" {
  expect summary([device_of([1])], [device_of([2])]) == "moved 1 of 1 durations, by at most 1 ticks"
  expect summary([device_of([9000, 5]), device_of([7])], [device_of([10, 5]), device_of([8])])
    == "moved 2 of 3 durations, by at most 8990 ticks"
}
