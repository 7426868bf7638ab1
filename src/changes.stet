// Says what cleaning changed. The cleaned captures have the same devices, buttons and lengths.

import ./captures { Device }

pub fn summary(captured: [Device], cleaned: [Device]) -> Text {
  var total = 0, moved = 0, farthest = 0
  for d, device in captured {
    for b, button in device.buttons {
      total += button.durations.size
      for i, duration in cleaned[d].buttons[b].durations {
        distance = (Int(duration) - button.durations[i]).abs()
        moved += Int(distance > 0)
        farthest = max(farthest, distance)
      }
    }
  }

  "moved {moved} of {total} durations, by at most {farthest} ticks"
}
