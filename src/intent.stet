// Guesses what each duration of a device was meant to be. It never sees the tolerance, so a wide
// one can't make it merge two timings.

import ./captures { Button }
import ./gap_timings { Gap, Kind }
import ./kinship { learn }

// Returns each button's durations with no jitter. One that has no timing is as it was captured.
pub fn durations(buttons: [Button]) -> List<List<u32>> {
  var meant = buttons.map(button => button.durations)
  for protocol in kinship.protocols(buttons) { remove_jitter(edit meant, buttons, protocol) }
  meant
}

// `protocol` has the positions of buttons that share their timings.
fn remove_jitter(edit meant: [List<u32>], buttons: [Button], protocol: [Size]) {
  var timings = learn(buttons, protocol)
  members = protocol.filter(button => timings.recognize(buttons[button].durations))

  // Garbled buttons would blur the openings, which have few samples.
  if members.size < protocol.size { timings = learn(buttons, members) }

  var gaps = List<Gap>(), gap_places = List<(Size, Size)>()
  for button in members {
    captured = buttons[button].durations
    for frame in timings.scale.split(captured) {
      for position, ticks in frame.pulses {
        if timings.value(position, ticks) is some(value) {
          meant[button][frame.start + position] = u32(value)
        }
      }

      ticks = frame.gap else continue
      end = frame.start + frame.pulses.size
      kind = Kind { opening: timings.opening(frame), is_final: end + 1 == captured.size }
      (elapsed, excess) = timings.length(frame)
      gaps.push(Gap { ticks, elapsed, excess, kind })
      gap_places.push((button, end))
    }
  }

  for i, value in gap_timings.values(gaps, timings.scale.step, timings.jitter()) {
    (button, position) = gap_places[i]
    if value is some(ticks) { meant[button][position] = ticks }
  }
}
