// Suggests which buttons of a device might be better off planned apart from the rest. Each
// suggestion costs another search, so an ordinary remote should get none.

import ./captures { Button }
import ./description { Description }

// Buttons that were sampled at one interval may share a multiple of it by chance, so this many of
// the commonest intervals are tried.
const intervals_to_try = 3

// `group` and each suggestion are positions in `buttons`, and `descriptions` were found for the
// whole group. A suggestion has some of the group, and never all.
pub fn suggestions(
  buttons: [Button],
  group: [Size],
  descriptions: [Description],
) -> List<Set<Size>> {
  // Where there are several protocols, only one of them may have been sampled.
  too_few = if descriptions.size > 1 { group.size / 8 } else { group.size / 2 }
  off_interval(buttons, group, too_few)
}

// For each interval that more than `too_few` buttons were sampled at, returns those that weren't.
// One such button would shrink the step of everyone's corrections.
fn off_interval(buttons: [Button], group: [Size], too_few: Size) -> List<Set<Size>> {
  intervals = group.map(button => interval_of(buttons[button].durations))
  var counts = Map<Int, Int>()
  for interval in intervals {
    if interval > 1 { counts.increment(interval) }
  }

  commonest = counts.entry_list().sorted_by(entry => (-entry.value, -entry.key))
  commonest.first_items(intervals_to_try)
    .map(entry => chosen(group, i => intervals[i] % entry.key != 0))
    .filter(odd => 0 < odd.size < group.size - too_few)
}

// Returns the longest interval that the durations could have been sampled at, or 0 if any would do.
fn interval_of(durations: [u32]) -> Int {
  var interval = 0
  for duration in durations {
    interval = interval.gcd(duration)
    if interval == 1 { break }
  }

  interval
}

fn chosen(group: [Size], is_odd: fn(Size) -> Bool) -> Set<Size> {
  var odd = Set<Size>()
  for i, button in group {
    if is_odd(i) { odd.add(button) }
  }

  odd
}
