// Writes the corrections that make each button of a description exact (FORMAT.md).

part proofs/corrections

import ./bit_stream { Number, Order, unzigzag, zigzag }
import ./bit_writer { Writer, best_order }
import ./deviation { Coding, Deviation }
import ./layout { Layout }
import ./timing { Member }

// `settings` goes in the description, and each of `sections` at the end of a button's record.
pub data Encoded { settings: Writer, sections: List<Writer>, chosen: ProofOnly<Choice> }

pub spec data Choice { coding: Coding, size_order: Order, codes: List<List<Number>> }

pub spec fn Choice.deviation(self, fitted: Layout, member: Member, index: Int) -> Deviation {
  Deviation {
    coding: @coding,
    timings: fitted.timings,
    slots: member.reading.slots,
    codes: @codes.get(index) else [],
  }
}

pub fn encode(fitted: Layout, members: [Member]) -> Encoded {
  claim result.settings.written() == result.chosen.coding.bits(result.chosen.size_order)
    and result.sections.size == members.size
  claim every i, member in members {
    result.sections[i].written()
        == result.chosen.deviation(fitted, member, i).bits(result.chosen.size_order)
      and if member.reading.slots.size == member.durations.size {
        result.chosen.deviation(fitted, member, i).gives(member.durations)
      }
  }

  differences = members.map(member => without_final_zeros(timing.corrections(fitted, member)))
  step = common_step(differences)
  var settings = Writer.new()
  settings.number(step)
  if step == 0 {
    return Encoded {
      settings,
      sections: List.filled(members.size, Writer.new()),
      chosen: proof_only(Choice { coding: Coding { step: 0 }, size_order: 0, codes: [] }),
    }
  }

  codes = differences.map(list => codes_of(list, step))
  (pulse_order, gap_order) = best_orders(fitted, members, codes)
  coding = Coding { step, pulse_order, gap_order }
  bodies = List.filled_by(members.size, i => write_codes(fitted, members[i], codes[i], coding))
  size_order = best_order(bodies.map(body => Number(body.size())))
  settings.order(size_order)
  settings.order(pulse_order)
  settings.order(gap_order)
  sections = bodies.map(body => {
    var section = Writer.new()
    section.sized_section(body, size_order)
    section
  })

  Encoded { settings, sections, chosen: proof_only(Choice { coding, size_order, codes }) }
}

// The player takes the corrections after the last one to be zero.
fn without_final_zeros(take differences: List<Int>) -> List<Int> {
  claim result.size <= old differences.size
  claim every i, ticks in old differences { ticks == (result.get(i) else 0) }

  while differences.last() == 0 { _ = differences.pop() }
  differences
}

// A receiver that samples every 50 ticks only makes errors that are multiples of 50. The step is 0
// if there are no errors at all.
fn common_step(differences: [List<Int>]) -> Int {
  claim result >= 0 and every list in differences { are_multiples(list, result) }

  var step = 0
  for list in differences {
    for ticks in list {
      spec before = step
      step = step.gcd(ticks)
      prove every number: Int {
        if is_multiple(number, before) { is_multiple(number, step) }
      } by {
        multiple_of_multiple(number, before, step)
      }

      if step == 1 { return 1 }
    }
  }

  step
}

fn codes_of(differences: [Int], step: Int) -> List<Number> {
  proved require step > 0 and are_multiples(differences, step)
  claim result.size == differences.size
  claim every i, code in result { unzigzag(code) * step == differences[i] }

  differences.map(ticks => zigzag(if step == 1 { ticks } else { ticks / step }))
}

// Gaps vary much more than pulses do, so they get an order of their own, which is the second.
fn best_orders(fitted: Layout, members: [Member], codes: [List<Number>]) -> (Order, Order) {
  var pulse_codes = List<Number>(), gap_codes = List<Number>()
  for i, member in members {
    for at, code in codes[i] {
      if is_pulse(fitted, member, at) { pulse_codes.push(code) } else { gap_codes.push(code) }
    }
  }

  (best_order(pulse_codes), best_order(gap_codes))
}

fn write_codes(fitted: Layout, member: Member, codes: [Number], coding: Coding) -> Writer {
  spec written = Deviation { coding, timings: fitted.timings, slots: member.reading.slots, codes }
  claim result.written() == written.codes_from(0)

  var body = Writer.new()
  for at, code in codes {
    invariant body.written() + written.codes_from(at) == written.codes_from(0)

    body.number(
      code,
      if is_pulse(fitted, member, at) { coding.pulse_order } else { coding.gap_order },
    )
  }

  body
}

fn is_pulse(fitted: Layout, member: Member, position: Size) -> Bool {
  fitted.timings[member.reading.slots[position]].role is :pulse
}
