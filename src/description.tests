import ./bit_stream { Reader }
import ./fixtures { members_of, one_frame }

// Checks that each signal plays back, and returns how many bits each one's record took.
fn record_sizes(signals: [List<u32>]) -> List<Int> {
  two_bits = one_frame([100], [100, 300])
  described = describe(two_bits, members_of(two_bits, signals))
  description_bytes = described.bits.finish()
  for i, record in described.records {
    record_bytes = record.finish()
    var reader = Reader.new(record_bytes), played = List<u32>()
    var playing = player.read_described(Reader.new(description_bytes), edit reader)
    while playing.next() is some(duration) { played.push(duration) }
    expect played == signals[i] and 8 * record_bytes.size - reader.remaining() == record.size()
  }

  described.records.map(record => record.size())
}

fn frame(first: u32, second: u32) -> List<u32> { [900, first, 100, second, 100] }

test "a record has only the bits that no rule gives" {
  expect record_sizes([frame(100, 300)]) == [0]
  expect record_sizes([frame(100, 300), frame(300, 300)]) == [1, 1]
  expect record_sizes([frame(100, 100), frame(300, 300)]) == [1, 1]
  expect record_sizes([frame(100, 300), frame(300, 100)]) == [1, 1]
  expect record_sizes([frame(100, 300), frame(300, 100), frame(300, 300)]) == [2, 2, 2]
}

test "repeats at a fixed rate cost only their count" {
  (short, long) = (frame(100, 100), frame(300, 300))
  signals = [short + [2400] + short + [2400] + short, long + [2000] + long + [9999], long]
  expect record_sizes(signals) == [4, 4, 4]
}

test "only the button that deviates pays for corrections" {
  sizes = record_sizes([frame(100, 300), frame(100, 300), frame(107, 300)])
  expect sizes[..2] == [1, 1] and sizes[2] < 12
}

test "errors that are all multiples of a step cost no more than single ticks" {
  exact = frame(300, 300)
  expect record_sizes([exact, exact, frame(350, 250)])
    == record_sizes([exact, exact, frame(301, 299)])
}

test "any jitter and any gaps play back" (buttons: List<(Bool, Bool, [i8; 5], u32)>) {
  signals = buttons.map(((first, second, jitter, gap)) => {
    exact = frame(if first { 300 } else { 100 }, if second { 300 } else { 100 })
    List.filled_by(5, i => u32(Int(exact[i]) + jitter[i] / 4)) + [gap]
  })

  _ = record_sizes([frame(100, 100)] + signals)
}
