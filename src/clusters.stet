// Finds the values that measured durations crowd around.
//
// The vocabulary that packing uses can afford to guess, since corrections undo its mistakes and the
// smallest result wins. For cleaning, the smallest result would merge a remote's symbols. So this
// goes only by how the samples lie, and looks for the thin places between them.

import sorted/numbers

// The samples from `low` to `high`, which stand for their median, `ticks`. `jitter` is their mean
// distance from it.
pub data Cluster { low: Int, high: Int, ticks: Int, count: Size, mean: F64, jitter: F64 }

// Two crowds are apart if each is this many times as dense as the thinnest place between them, even
// if that place is thinner than it should be by chance.
const contrast = 2

// Crowds that are within reach of each other also need this many samples, or they may be chance.
const convincing_count = 6

// Density is measured over at least 1/`window_share` of a value, since long durations jitter more.
const window_share = 24

// A sample that its neighbors link to a cluster may be 1/`spread_share` of its value away.
const spread_share = 8

// Returns the clusters, shortest first. A receiver may count in steps of up to `step`, so there's
// no thin place between samples that close. `reach` says how far jitter alone may take a value.
pub fn find(take samples: List<Int>, step: Int, reach: fn(Int) -> Int) -> List<Cluster> {
  numbers.sort_ints(edit samples)
  centers = islands(samples, step, reach)
    .flat_map(island => split(island, step, reach))
    .map(crowd => median(crowd))

  var found = List<Cluster>()
  for i, center in centers {
    farthest = max(reach(center), center / spread_share)
    var low = center - farthest, high = center + farthest
    if i > 0 { low = max(low, (centers[i - 1] + center) / 2 + 1) }
    if i + 1 < centers.size { high = min(high, (center + centers[i + 1]) / 2) }
    found.push(cluster_of(between(samples, low, high)))
  }

  found
}

// Cuts the sorted samples at each empty stretch that's more than a step, if the values on its two
// sides are out of each other's reach. That goes by their medians, since their edges are nearer by
// the jitter of both.
fn islands(samples: [Int], step: Int, reach: fn(Int) -> Int) -> List<[Int]> {
  from samples

  var edges: List<Size> = [0]
  for i in 1..samples.size {
    if samples[i] - samples[i - 1] > min(step, reach(samples[i - 1])) { edges.push(i) }
  }

  edges.push(samples.size)

  var found = List<[Int]>(), start = 0
  for i in 1..edges.size - 1 {
    below = median(samples[edges[i - 1]..edges[i]])
    above = median(samples[edges[i]..edges[i + 1]])
    if above - below > reach(below) {
      found.push(samples[start..edges[i]])
      start = edges[i]
    }
  }

  found.push(samples[start..])
  found
}

// Cuts the sorted samples at each thin place that has a crowd on both sides.
fn split(samples: [Int], step: Int, reach: fn(Int) -> Int) -> List<[Int]> {
  from samples

  var peak_at = samples.first() else return []
  var peak = density(samples, peak_at, step), valley = peak, cut = 0
  var crowds = List<[Int]>(), start = 0
  for i in 1..samples.size {
    (before, value) = (samples[i - 1], samples[i])
    if value == before { continue }

    here = density(samples, value, step)
    thinnest = min(here, density(samples, (before + value) / 2, step))
    if thinnest < valley { (valley, cut) = (thinnest, i) }

    margin = if value - peak_at > reach(peak_at) { 1 } else { convincing_count }
    is_apart = min(peak, here) >= contrast * (valley + valley.isqrt()) + margin
    if is_apart {
      crowds.push(samples[start..cut])
      start = cut
    }

    if is_apart or here > peak { (peak, peak_at, valley) = (here, value, here) }
  }

  crowds.push(samples[start..])
  crowds
}

fn density(samples: [Int], at: Int, step: Int) -> Size {
  half = max(step, at / window_share).ceil_div(2)
  between(samples, at - half, at + half).size
}

fn between(samples: [Int], low: Int, high: Int) -> [Int] {
  samples[samples.partition_point(x => x < low)..samples.partition_point(x => x <= high)]
}

fn median(sorted: [Int]) -> Int { sorted[sorted.size / 2] }

fn cluster_of(members: [Int]) -> Cluster {
  count = members.size
  ticks = median(members)
  Cluster {
    low: members[0],
    high: members[count - 1],
    ticks,
    count,
    mean: members.sum(member => F64(member)) / F64(count),
    jitter: members.sum(member => F64((member - ticks).abs())) / F64(count),
  }
}

pub fn Cluster.has(self, value: Int) -> Bool { @low <= value <= @high }

// Returns the position of the cluster that has this value, if any.
pub fn holder(found: [Cluster], value: Int) -> Size? {
  index = found.partition_point(cluster => cluster.high < value)
  if (try found.get(index)).has(value) { index } else { none }
}

// Returns the cluster that has this value, or else the nearest, or none if there are no clusters.
pub fn nearest(found: [Cluster], value: Int) -> Cluster? {
  next = found.partition_point(cluster => cluster.high < value)
  found[max(next - 1, 0)..min(next + 1, found.size)].min_by(
    cluster => (not cluster.has(value), (cluster.ticks - value).abs())
  )
}
