// Guesses what each duration of a device was meant to be. It never sees the tolerance, so a wide
// one can't make it merge two timings.

import ./captures { Button }
import ./pulse_timings { PulseTimings }

// Returns each button's durations with no jitter. One that has no timing is as it was captured.
pub fn durations(buttons: [Button]) -> List<List<u32>> {
  var meant = buttons.map(button => button.durations)
  remove_jitter(edit meant, buttons, List.filled_by(buttons.size, i => Size(i)))
  meant
}

// `family` has the positions of buttons that share their timings.
fn remove_jitter(edit meant: [List<u32>], buttons: [Button], family: [Size]) {
  var timings = learn(buttons, family)
  members = family.filter(button => timings.fit(buttons[button].durations))

  // Garbled buttons would blur the openings, which have few samples.
  if members.size < family.size { timings = learn(buttons, members) }
  for button in members {
    for frame in timings.scale.split(buttons[button].durations) {
      for position, ticks in frame.pulses {
        if timings.value(position, ticks) is some(value) {
          meant[button][frame.start + position] = u32(value)
        }
      }
    }
  }
}

fn learn(buttons: [Button], family: [Size]) -> PulseTimings {
  pulse_timings.learn(family.map(button => buttons[button].durations[..]))
}
