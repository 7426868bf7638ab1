// Writes the corrections that make each button of a description exact (FORMAT.md).

import ./bit_stream { Number, zigzag }
import ./bit_writer { Writer, best_order }
import ./layout { Layout }
import ./timing { Member }

// `settings` goes in the description, and each of `sections` at the end of a button's record.
pub data Encoded { settings: Writer, sections: List<Writer> }

pub fn encode(fitted: Layout, members: [Member]) -> Encoded {
  differences = members.map(member => without_final_zeros(timing.corrections(fitted, member)))
  step = common_step(differences)
  var settings = Writer.new()
  settings.number(step)
  if step == 0 {
    return Encoded { settings, sections: List.filled(members.size, Writer.new()) }
  }

  // Gaps vary much more than pulses do, so they get an order of their own.
  codes =
    differences.map(list => list.map(ticks => zigzag(if step == 1 { ticks } else { ticks / step })))
  var pulse_codes = List<Number>(), gap_codes = List<Number>()
  for i, member in members {
    for at, code in codes[i] {
      if is_pulse(fitted, member, at) { pulse_codes.push(code) } else { gap_codes.push(code) }
    }
  }

  pulse_order = best_order(pulse_codes)
  gap_order = best_order(gap_codes)
  bodies = List.filled_by(members.size, i => {
    var body = Writer.new()
    for at, code in codes[i] {
      body.number(code, if is_pulse(fitted, members[i], at) { pulse_order } else { gap_order })
    }

    body
  })

  size_order = best_order(bodies.map(body => Number(body.size())))
  for order in [size_order, pulse_order, gap_order] { settings.order(order) }
  sections = bodies.map(body => {
    var section = Writer.new()
    section.sized_section(body, size_order)
    section
  })

  Encoded { settings, sections }
}

// The player takes the corrections after the last one to be zero.
fn without_final_zeros(take differences: List<Int>) -> List<Int> {
  while differences.last() == 0 { _ = differences.pop() }
  differences
}

// A receiver that samples every 50 ticks only makes errors that are multiples of 50. The step is 0
// if there are no errors at all.
fn common_step(differences: [List<Int>]) -> Int {
  var step = 0
  for list in differences {
    for ticks in list {
      step = step.gcd(ticks)
      if step == 1 { return 1 }
    }
  }

  step
}

fn is_pulse(fitted: Layout, member: Member, position: Size) -> Bool {
  fitted.timings[member.reading.slots[position]].role is :pulse
}
