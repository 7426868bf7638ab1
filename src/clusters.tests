import random

// Finds clusters as for a remote whose shortest pulse is `unit`, and gives each one's value and
// size.
fn summary(samples: List<Int>, unit: Int) -> List<(Int, Int)> {
  find(samples, unit / 3, _ => unit / 2).map(cluster => (cluster.ticks, cluster.count))
}

test "a receiver's steps are one cluster, however many samples each has" {
  times = each(1, 100)
  expect summary([518, 548, 548, 579, 1583, 1614, 1614, 1644].repeat(times), 548)
    == [(548, 4 * times), (1614, 4 * times)]
  expect summary([100, 150, 150, 200].repeat(times), 150) == [(150, 4 * times)]
}

test "exact symbols stay apart, even if one is sent only once" {
  expect summary([277, 444, 611].repeat(50) + [777], 167)
    == [(277, 50), (444, 50), (611, 50), (777, 1)]
}

test "symbols whose jitter meets are cut where the samples are thinnest" {
  var rng = random.new(each(0..8))
  samples =
    List.filled_by(2000, i => 277 + 167 * (i % 4) + rng.between(-45, 45) + rng.between(-45, 45))
  found = summary(samples, 167)
  expect found.size == 4
  for i, (ticks, _) in found { expect (ticks - 277 - 167 * i).abs() < 10 }
}

test "a few strays join a cluster, and a crowd at the same distance is its own" {
  expect summary([500].repeat(50) + [700, 700], 500) == [(500, 52)]
  expect summary([500, 700].repeat(50), 500) == [(500, 50), (700, 50)]
}

test "values that are out of each other's reach stay apart, though their edges are within it" {
  (short, long) = ([2644, 2664, 2684].repeat(each(1, 9)), [2780, 2800, 2820].repeat(each(1, 9)))
  expect summary(short + long, 210) == [(2664, short.size), (2800, long.size)]
  expect summary(long + [2684], 210) == [(2684, 1), (2800, long.size)]
}

test "the nearest cluster is found from either side" {
  found = find([500, 510, 1500], 100, _ => 200)
  expect [0, 505, 900, 1100, 9000].map(value => nearest(found, value)?.ticks else 0)
    == [510, 510, 510, 1500, 1500]
  expect nearest([], 1) is none
}

test "any samples give clusters that are in order, and hold what they say" (
  drawn: List<u16>,
  step: u8,
  reach: u8,
) {
  samples = drawn.map(sample => Int(sample))
  found = find(samples, step, _ => reach)
  expect found.is_empty() == samples.is_empty()
  for i, cluster in found {
    members = samples.filter(sample => cluster.has(sample))
    expect members.size == cluster.count and members.has(cluster.ticks)
    expect i == 0 or found[i - 1].high < cluster.low
    for member in members {
      if 2 * members.count(other => other == member) > members.size {
        expect cluster.ticks == member
      }
    }
  }
}
