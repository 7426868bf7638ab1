// Says what cleaning changed. The cleaned captures have the same devices, buttons and lengths.

import ./captures { Device }

// Returns a line for each button that now equals an earlier one, which it differed from as
// captured.
pub fn warnings(captured: Device, cleaned: Device) -> List<Text> {
  var lines = List<Text>(), seen = Map<List<u32>, Alike>()
  for i, button in cleaned.buttons {
    edit alike = seen.get_or_insert(button.durations, Alike { first: i })
    differed = captured.buttons[i].durations != captured.buttons[alike.first].durations
    if differed and alike.first_other is none { alike.first_other = i }
    earlier = (if differed { some(alike.first) } else { alike.first_other }) else continue
    lines.push("[{cleaned.name}] {button.name} is now the same as {cleaned.buttons[earlier].name}")
  }

  lines
}

// Of some buttons that are now equal, the first, and the first that was captured unlike it.
data Alike { first: Size, first_other: Size? = none }

pub fn summary(captured: [Device], cleaned: [Device]) -> Text {
  var total = 0, moved = 0, farthest = 0
  for d, device in captured {
    for b, button in device.buttons {
      total += button.durations.size
      for i, duration in cleaned[d].buttons[b].durations {
        distance = (Int(duration) - button.durations[i]).abs()
        moved += Int(distance > 0)
        farthest = max(farthest, distance)
      }
    }
  }

  "moved {moved} of {total} durations, by at most {farthest} ticks"
}
