// Sorts a device's buttons by protocol. Two protocols may have timings that are close, as NEC's 560
// and Sony's 600 are, and cleaning has to keep those apart.

import ./captures { Button }
import ./clusters { Cluster }
import ./pulse_timings { Level, PulseTimings }
import ./scales

// Openings are alike if each is within 1/`alike_opening_share` of the next.
const alike_opening_share = 4

// A pace comes from many pulses, so it jitters less than an opening does.
const alike_pace_share = 8

// Protocols are compared by the symbols that have at least 1/`common_share` of their level's.
const common_share = 8

// A receiver lengthens ons by more in some captures than in others, by up to this share of the
// unit.
const stretch_share = 12

// A device has few protocols, so a group of buttons is only compared with this many.
const protocols_to_try = 16

// Two means may differ by the jitter, and by chance by this many standard errors more.
const standard_errors = 4.0

// Buttons that have one protocol. The timings and the frame's size are those of its largest group,
// and stay as they are when smaller groups join.
data Protocol { buttons: List<Size>, timings: PulseTimings, frame_size: Size }

// Returns the positions of each protocol's buttons. Those whose outlines are alike are taken to
// have one protocol, and so are groups whose symbols and openings differ by no more than their
// jitter.
pub fn protocols(buttons: [Button]) -> List<List<Size>> {
  outlines = buttons.map(button => outline_of(button.durations))
  groups = by_outline(outlines).flat_map(alike => by_table(buttons, alike))
  var found = List<Protocol>()
  for group in groups.sorted_by(group => -group.size) {
    newcomer = Protocol {
      buttons: group,
      timings: learn(buttons, group),
      frame_size: outlines[group[0]].frame_size,
    }

    match found.first_items(protocols_to_try).find_where(known => belongs_to(newcomer, known)) {
      some(at) => found[at].buttons.append(newcomer.buttons)
      none => found.push(newcomer)
    }
  }

  found.map(protocol => protocol.buttons)
}

fn belongs_to(newcomer: Protocol, known: Protocol) -> Bool {
  share_symbols(known.timings, newcomer.timings)
    and (may_open_with_glitch(newcomer, known) or share_openings(known.timings, newcomer.timings))
}

// No other button confirms a lone one's opening. So if its frame is as long as the others', an odd
// opening may only be a glitch.
fn may_open_with_glitch(newcomer: Protocol, known: Protocol) -> Bool {
  newcomer.buttons.size == 1 and newcomer.frame_size == known.frame_size
}

pub fn learn(buttons: [Button], group: [Size]) -> PulseTimings {
  pulse_timings.learn(group.map(button => buttons[button].durations[..]))
}

// What one button shows of its protocol: how many pulses its first frame has, its first on and off,
// and its pace.
data Outline { frame_size: Size, on: Int, off: Int, pace: Int }

fn outline_of(durations: [u32]) -> Outline {
  scale = scales.scale_of([durations])
  Outline {
    frame_size: scale.split(durations).first()?.pulses.size else 0,
    on: durations.get(0) else 0,
    off: durations.get(1) else 0,
    pace: scale.pace,
  }
}

// Groups the buttons whose outlines are alike.
fn by_outline(outlines: [Outline]) -> List<List<Size>> {
  List
    .filled_by(outlines.size, i => Size(i))
    .group_by(button => outlines[button].frame_size)
    .values()
    .flat_map(group => by_ticks(group, alike_pace_share, button => outlines[button].pace))
    .flat_map(group => by_ticks(group, alike_opening_share, button => outlines[button].on))
    .flat_map(group => by_ticks(group, alike_opening_share, button => outlines[button].off))
}

// Sorts the group by a measure, and cuts it wherever that grows by more than 1/`share`.
fn by_ticks(group: [Size], share: Int, measure: fn(Size) -> Int) -> List<List<Size>> {
  measured = group.map(button => (measure(button), button)).sorted()
  var groups = List<List<Size>>()
  for i, (ticks, button) in measured {
    if i == 0 or ticks - measured[i - 1].0 > measured[i - 1].0 / share { groups.push([]) }
    groups[groups.size - 1].push(button)
  }

  groups
}

// Two code tables may round one protocol differently. That isn't jitter, so if every button is
// exact and agrees with another, this groups them by their short symbols.
fn by_table(buttons: [Button], group: [Size]) -> List<List<Size>> {
  var tables = Map<(Int, Int), List<Size>>()
  for button in group {
    timings = learn(buttons, [button])
    if timings.jitter() > 0.0 { return [group] }
    on = timings.on.symbols.first() else return [group]
    off = timings.off.symbols.first() else return [group]
    tables.get_or_insert((on.ticks, off.ticks), []).push(button)
  }

  if tables.all((_, members) => members.size > 1) { tables.values() } else { [group] }
}

// A few buttons may not send all of their protocol's symbols, so either side may have more.
fn share_symbols(a: PulseTimings, b: PulseTimings) -> Bool {
  if a.on.symbols.is_empty() or b.on.symbols.is_empty() { return false }
  slack = slack_between(a, b)
  covers(a.on, b.on, slack) and covers(a.off, b.off, slack)
    or covers(b.on, a.on, slack) and covers(b.off, a.off, slack)
}

// A capture that began late has no opening, and only a held button has that of the repeats. So at
// each level, it's enough that either side has none, or that they have one in common.
fn share_openings(a: PulseTimings, b: PulseTimings) -> Bool {
  slack = slack_between(a, b)
  share_opening(a.on, b.on, slack) and share_opening(a.off, b.off, slack)
}

fn share_opening(a: Level, b: Level, slack: Slack) -> Bool {
  a.openings.is_empty()
    or b.openings.is_empty()
    or a.openings.any(own => b.openings.any(other => are_one_timing(own, other, slack)))
}

data Slack { jitter: F64, stretch: F64 }

fn slack_between(a: PulseTimings, b: PulseTimings) -> Slack {
  are_learned = a.jitter() > 0.0 and b.jitter() > 0.0
  Slack {
    jitter: max(a.jitter(), b.jitter()),
    stretch: if are_learned { F64(a.scale.unit / stretch_share) } else { 0.0 },
  }
}

// Whether the level has each of the other's common symbols.
fn covers(level: Level, other: Level, slack: Slack) -> Bool {
  total = other.symbols.sum(symbol => symbol.count)
  other.symbols.all(symbol => {
    common_share * symbol.count < total
      or level.symbols.any(own => are_one_timing(own, symbol, slack))
  })
}

// The fewer samples there are, the further their mean may be from the timing. With many, the means
// have to be nearer than a typical sample is.
fn are_one_timing(a: Cluster, b: Cluster, slack: Slack) -> Bool {
  jitter = max(slack.jitter, max(a.jitter, b.jitter))

  // The standard error of a mean is about the jitter over the square root of the count.
  jitters_allowed = 1.0 + standard_errors / F64(min(a.count, b.count)).sqrt()
  a.ticks == b.ticks or (a.mean - b.mean).abs() <= max(jitter * jitters_allowed, slack.stretch)
}
