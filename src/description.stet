// Writes one description, and the few bits that each of its buttons adds to it (FORMAT.md).

part proofs/description

import ./bit_rules { Rule }
import ./bit_runs { sources_of, stored_bits, write_runs, write_stored }
import ./bit_sources { Source, make_code }
import ./bit_stream { Number, Order, Width, index_width, width_of }
import ./bit_writer { Writer, best_order }
import ./captures { Button }
import ./corrections
import ./layout { Layout }
import ./player { count_order, gap_ticks_order, pulse_ticks_order, separate_size_order }
import ./program { Program, gap_bits }
import ./recording { Recording }
import ./shape { Timing }
import ./spelling { array_bits }
import ./timing { Member, are_sent_by }

// `records` has the bits of each of `buttons`, which are positions in the device.
pub type Description {
  pub readonly layout: Layout,
  pub readonly rules: List<Rule>,
  pub readonly bits: Writer,
  pub readonly buttons: List<Size>,
  pub readonly records: List<Writer>,
  pub readonly recordings: ProofOnly<List<Recording>>,
}
  claim @records.size == @buttons.size and @recordings.size == @buttons.size

  // The rules hold for each button that has this description, and the runs that are written make
  // its code from the bits that its record stores.
  claim every i, recorded in @recordings {
    bit_rules.are_kept(@rules, recorded.code)
      and make_code(recorded.program.sources, recorded.stored, recorded.code)
      and @bits.written() == recorded.description_bits()
      and @records[i].written() == recorded.record_bits()
  }

pub fn Description.size(self) -> Int { @bits.size() + @records.sum(record => record.size()) }

// Whether each record, with the description, stands for the durations of its button.
pub spec fn Description.is_of(self, device: [Button]) -> Bool {
  @recordings.size == @buttons.size and every i, position in @buttons {
    device.get(position) is some(button) and @recordings[i].gives(button.durations)
  }
}

// Describes buttons that have all been read against the layout, whose timings may still be rough.
pub fn describe(rough: Layout, members: [Member]) -> Description {
  require members.size > 0
  claim result.buttons.size == members.size
  claim every i, member in members {
    result.buttons[i] == member.button and result.recordings[i].code == member.reading.code
  }

  claim if are_sent_by(members, rough) {
    are_sent_by(members, result.layout)
      and every i, member in members { result.recordings[i].gives(member.durations) }
  }

  fitted = timing.fit(rough, members)
  rules = find_rules(members)
  lengths = members.map(member => length_of(member))
  shortest = lengths.min() else panic("there are members")
  length_width = width_of((lengths.max() else panic("there are members")) - shortest)
  encoded = corrections.encode(fitted, members)

  stored_count = rules.count(rule => rule is :stored)
  sources = sources_of(rules)
  var bits = Writer.new()
  bits.number(stored_count, count_order)
  bits.number(shortest)
  bits.width(length_width)
  bits.append(encoded.settings)
  write_layout(edit bits, fitted, sources, index_width(stored_count))

  records = List.filled_by(members.size, i => {
    write_record(rules, members[i], lengths[i] - shortest, length_width, encoded.sections[i])
  })

  spec recordings = range_list(0, members.size).map(i => Recording {
    program: program_of(fitted, sources, index_width(stored_count)),
    shortest,
    length_width,
    size_order: encoded.chosen.size_order,
    code: members[i].reading.code,
    stored: stored_bits(rules, members[i].reading.code),
    frame_count: members[i].reading.frame_count,
    deviation: encoded.chosen.deviation(fitted, members[i], i),
  })

  Description {
    layout: fitted,
    rules,
    bits,
    buttons: members.map(member => member.button),
    records,
    recordings: proof_only(recordings),
  }
}

fn find_rules(members: [Member]) -> List<Rule> {
  claim every member in members { bit_rules.are_kept(result, member.reading.code) }

  bit_rules.find(members.map(member => member.reading.code))
}

fn write_record(
  rules: [Rule],
  member: Member,
  extra_length: Number,
  length_width: Width,
  corrected: Writer,
) -> Writer {
  claim extra_length < pow2(length_width)
  claim result.written()
    == stored_bits(rules, member.reading.code)
      + spelling.field_bits(extra_length, length_width)
      + corrected.written()

  var record = Writer.new()
  write_stored(edit record, rules, member.reading.code)
  record.field(extra_length, length_width)
  record.append(corrected)
  record
}

pub spec fn all_bits(descriptions: [Description]) -> spelling.Sections {
  spelling.Sections { list: descriptions.map(described => described.bits.written()) }
}

// Writes the start of a device, and returns the width of each button's choice of description.
pub fn write_descriptions(
  edit stream: Writer,
  descriptions: [Description],
  button_count: Size,
) -> Width {
  claim stream.written()
    == old stream.written()
      + spelling.table_bits(all_bits(descriptions).list)
      + spelling.number_bits(result, 2)

  has_separate = descriptions.sum(described => described.buttons.size) < button_count
  choice_width = index_width(descriptions.size + Int(has_separate))
  stream.table(descriptions.map(described => described.bits))
  stream.width(choice_width)
  choice_width
}

// Returns the record of a button that has no description.
pub fn encode_separate(durations: [u32]) -> Writer {
  claim any order: Order { result.written() == spelling.separate_bits(durations, order) }

  numbers = durations.map(duration => Number(duration))
  order = best_order(numbers)
  var codes = Writer.new(), stream = Writer.new()
  for at, number in numbers {
    invariant codes.written() == spelling.durations_bits(durations[..at], order)

    codes.number(number, order)
  }

  stream.order(order)
  stream.sized_section(codes, separate_size_order)
  stream
}

// Two for each frame after the first, and one if the button ends with a gap.
fn length_of(member: Member) -> Number {
  2 * (member.reading.frame_count - 1) + Int(member.reading.slots.size % 2 == 0)
}

spec fn program_of(fitted: Layout, sources: [Source], source_width: Int) -> Program {
  Program { shape: fitted.shape(), timings: fitted.timings, sources, source_width }
}

fn write_layout(edit bits: Writer, fitted: Layout, sources: [Source], source_width: Width) {
  spec written = program_of(fitted, sources, source_width)
  claim written.fits() and bits.written() == old bits.written() + written.bits()

  bits.flag(fitted.is_biphase)
  write_symbols(edit bits, fitted.symbols(true))
  write_symbols(edit bits, fitted.symbols(false))
  prove ticks_of(fitted.symbols(true)) == written.symbol_ticks(true)
  prove ticks_of(fitted.symbols(false)) == written.symbol_ticks(false)
  bits.number(fitted.frames.size)
  bits.number(fitted.repeat_from)
  write_gap(edit bits, fitted.timings[fitted.final_gap_slot()])
  write_frames(edit bits, fitted, sources, source_width)
}

spec fn ticks_of(timings: [Timing]) -> List<Int> { timings.map(each => Int(each.ticks)) }

fn write_symbols(edit bits: Writer, symbols: [Timing]) {
  claim bits.written() == old bits.written() + array_bits(ticks_of(symbols))

  ticks = symbols.map(symbol => Number(symbol.ticks))
  bits.array(ticks)
}

fn write_frames(edit bits: Writer, fitted: Layout, sources: [Source], source_width: Width) {
  spec written = program_of(fitted, sources, source_width)
  claim written.fits() and bits.written() == old bits.written() + written.frames_from(0)

  var slot = fitted.final_gap_slot() + 1, position = 0
  for at, frame in fitted.frames {
    invariant (slot, position) == fitted.shape().start_of(at)
    invariant every i in 0..at { written.fits_frame(i) }
    invariant bits.written() + written.frames_from(at)
      == old bits.written() + written.frames_from(0)

    gap_slot = slot + frame.opening_count
    bits.number(frame.opening_count)
    spec head = bits.written()
    for pulse in slot..gap_slot {
      invariant bits.written() + written.pulses_bits(pulse, gap_slot)
        == head + written.pulses_bits(slot, gap_slot)

      bits.number(fitted.timings[pulse].ticks, pulse_ticks_order)
    }

    bit_count = fitted.bit_count(frame)
    bits.number(frame.symbol_count, count_order)
    write_runs(edit bits, sources[position..position + bit_count], source_width)
    prove sources[position..position + bit_count] == written.sources_from(at, 0)
    write_gap(edit bits, fitted.timings[gap_slot])
    position += bit_count
    slot = gap_slot + 1
  }
}

fn write_gap(edit bits: Writer, gap: Timing) {
  claim bits.written() == old bits.written() + gap_bits(gap)

  bits.flag(gap.role is :period)
  bits.number(gap.ticks, gap_ticks_order)
}
