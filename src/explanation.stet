// Says in words what was inferred about a device.

import ./bit_rules { Rule }
import ./captures { Device }
import ./description { Description }
import ./layout { Layout }
import ./planner
import ./shape { Timing }

pub fn explain(device: Device) -> Text {
  var text = "[{device.name}]\n", is_described = List.filled(device.buttons.size, false)
  for described in planner.plan(device.buttons) {
    for button in described.buttons { is_described[button] = true }
    names = described.buttons.sorted().map(button => device.buttons[button].name[..])
    text.add("description of {names.join(", ")}\n")
    text.add(details(described))
  }

  for i, button in device.buttons {
    if not is_described[i] { text.add("stored separately: {button.name}\n") }
  }

  text
}

fn details(described: Description) -> Text {
  fitted = described.layout
  var text = "  {if fitted.is_biphase { "biphase " } else { "" }}symbols: "
  text.add("on {ticks_text(fitted.symbols(true))}, off {ticks_text(fitted.symbols(false))}\n")
  text.add(frames_text(fitted, described.rules))
  text.add(relations_text(described.rules))

  stored_count = described.rules.count(rule => rule is :stored)
  record_size = described.records.sum(record => record.size()).ceil_div(described.records.size)
  text.add("  size: {bits_text(described.bits.size())}, and {bits_text(record_size)} a button, ")
  text.add("with {stored_count} for its code\n")
  text
}

fn frames_text(fitted: Layout, rules: [Rule]) -> Text {
  var text = "", slot = fitted.final_gap_slot() + 1, position = 0
  for i, frame in fitted.frames {
    bit_count = fitted.bit_count(frame)
    text.add(
      "  frame {i + 1}: opening {ticks_text(fitted.timings[slot..slot + frame.opening_count])}"
    )
    if bit_count > 0 {
      text.add(", bits {pattern(rules[position..position + bit_count])}")
    }

    if gap_text(fitted.timings[slot + frame.opening_count]) is some(gap) { text.add(", {gap}") }
    text.push('\n')
    position += bit_count
    slot += frame.opening_count + 1
  }

  if gap_text(fitted.timings[slot - 1]) is not none {
    text.add("  repeats from frame {fitted.repeat_from + 1}\n")
  }

  if gap_text(fitted.timings[fitted.final_gap_slot()]) is some(gap) { text.add("  final {gap}\n") }
  text
}

fn bits_text(count: Int) -> Text { count.with_noun("bit", "bits") }

fn ticks_text(timings: [Timing]) -> Text {
  if timings.is_empty() { "none" } else { timings.map(timing => "{timing.ticks}").join(" ") }
}

// Returns none for a gap that no button plays.
fn gap_text(gap: Timing) -> Text? {
  if gap.ticks == 0 { none } else { "{gap.role} {gap.ticks}" }
}

table mark(rule: Rule) -> Str {
  :stored          => "x"
  :constant(false) => "0"
  :constant(true)  => "1"
  :same(_)         => "="
  :inverse(_)      => "~"
}

fn pattern(rules: [Rule]) -> Text {
  rules.chunks(8).map(byte => byte.map(rule => mark(rule)).join("")).join(" ")
}

// Lists each run of bits that copy or invert another run.
fn relations_text(rules: [Rule]) -> Text {
  var text = "", start = 0
  for end in 1..=rules.size {
    if end < rules.size and follows(rules[end - 1], rules[end]) { continue }
    if rules[start] is :same(source) | :inverse(source) {
      relation = if rules[start] is :same(_) { "a copy" } else { "the inverse" }
      text.add("  {span(start, end - start)}: {relation} of {span(source, end - start)}\n")
    }

    start = end
  }

  text
}

fn follows(before: Rule, rule: Rule) -> Bool {
  match (before, rule) {
    (:same(a), :same(b)) | (:inverse(a), :inverse(b)) => b == a + 1
    else => false
  }
}

fn span(start: Int, count: Int) -> Text {
  if count == 1 { "bit {start}" } else { "bits {start}-{start + count - 1}" }
}
