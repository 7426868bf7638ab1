// Suggests which buttons of a device might be better off planned apart from the rest. Each
// suggestion costs another search, so an ordinary remote should get none.

import ./captures { Button }
import ./description { Description }
import ./levels
import ./timing { median }

// Buttons that were sampled at one interval may share a multiple of it by chance, so this many of
// the commonest intervals are tried.
const intervals_to_try = 3

// A button's short ons are unusual if they're `far` times as far from the usual length as the
// median button's are, and differ from it by more than 1/`on_resolution`.
const far = 6
const on_resolution = 24

// This many buttons are quick to search again, even if none of them shares a description.
const small_group = 64

// `group` and each suggestion are positions in `buttons`, and `descriptions` were found for the
// whole group. A suggestion has some of the group, and never all.
pub fn suggestions(
  buttons: [Button],
  group: [Size],
  descriptions: [Description],
) -> List<Set<Size>> {
  if group.is_empty() { return [] }

  // Where there are several protocols, only one of them may have been sampled.
  too_few = if descriptions.size > 1 { group.size / 8 } else { group.size / 2 }
  var found = off_interval(buttons, group, too_few)

  // The search is slowest on many buttons with nothing in common, where there's nothing to spoil.
  alone = strays(group, descriptions, 1)
  if alone.size > max(group.size / 2, small_group) { return found }

  largest = descriptions.map(described => described.buttons.size).max() else 0
  for odd in [alone, strays(group, descriptions, largest / 4), with_unusual_ons(buttons, group)] {
    if is_minority(odd.size, group) { found.push_unique(odd) }
  }

  found
}

fn is_minority(count: Int, group: [Size]) -> Bool { 0 < count < group.size - count }

// For each interval that more than `too_few` buttons were sampled at, returns those that weren't.
// One such button would shrink the step of all the corrections, or pay for jitter that it lacks.
fn off_interval(buttons: [Button], group: [Size], too_few: Size) -> List<Set<Size>> {
  intervals = group.map(button => interval_of(buttons[button].durations))
  var counts = Map<Int, Int>()
  for interval in intervals {
    if interval > 1 { counts.increment(interval) }
  }

  commonest = counts.entry_list().sorted_by(entry => (-entry.value, -entry.key))
  var found = commonest.first_items(intervals_to_try)
    .map(entry => chosen(group, i => intervals[i] % entry.key != 0))
    .filter(odd => 0 < odd.size < group.size - too_few)

  // Exact timings may be on the interval by chance, and then they tend to share a longer one.
  if commonest.first() is some(usual) and is_minority(group.size - usual.value, group) {
    found.push_unique(chosen(group, i => intervals[i] != usual.key))
  }

  found
}

// Returns the longest interval that the durations could have been sampled at, or 0 if any would do.
fn interval_of(durations: [u32]) -> Int {
  var interval = 0
  for duration in durations {
    interval = interval.gcd(duration)
    if interval == 1 { break }
  }

  interval
}

// Returns the buttons that have no description, or one with at most `few` buttons. The search has
// set them aside, but only after it learned from them.
fn strays(group: [Size], descriptions: [Description], few: Size) -> Set<Size> {
  var settled = Set<Size>()
  for described in descriptions {
    if described.buttons.size > few { settled.extend(described.buttons) }
  }

  chosen(group, i => not settled.has(group[i]))
}

// Returns the buttons that run slow or fast, or that lack the stretch that a receiver gives to ons.
fn with_unusual_ons(buttons: [Button], group: [Size]) -> Set<Size> {
  means = group.map(button => mean_short_on(buttons[button].durations))
  usual = median(means)
  distances = means.map(mean => u32((Int(mean) - usual).abs()))
  limit = max(far * Int(median(distances)), usual / on_resolution)
  chosen(group, i => distances[i] > limit)
}

// Returns the mean of the short ons, which evens out the jitter and doesn't depend on the bits. A
// median, as cleaning takes, would jump by a whole interval from one sampled button to the next.
fn mean_short_on(durations: [u32]) -> u32 {
  ons = levels.gather([durations], on: true)
  shorts = levels.shorts(ons)
  if shorts.is_empty() { 0 } else { u32(shorts.sum(on => Int(on)) / shorts.size) }
}

fn chosen(group: [Size], is_odd: fn(Size) -> Bool) -> Set<Size> {
  var odd = Set<Size>()
  for i, button in group {
    if is_odd(i) { odd.add(button) }
  }

  odd
}
