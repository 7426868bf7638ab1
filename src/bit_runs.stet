// Writes a description's bit rules as runs, and the bits that each button stores (FORMAT.md).

part proofs/bit_runs

import ./bit_rules { Rule }
import ./bit_sources { Source, flips, make_code, run_bits, run_length, runs_bits }
import ./bit_stream { Width }
import ./bit_writer { Writer }
import ./player { count_order }

pub spec fn stored_bits(rules: [Rule], code: [Bool]) -> List<Bool> {
  claim result.size == rules.count(rule => rule is :stored)

  last = rules.last() else return []
  before = stored_bits(rules[..rules.size - 1], code)
  if last is :stored { before + [code.get(rules.size - 1) else false] } else { before }
}

pub fn write_stored(edit record: Writer, rules: [Rule], code: [Bool]) {
  claim record.written() == old record.written() + stored_bits(rules, code)

  for position, rule in rules {
    if rule is :stored { record.flag(code[position]) }
  }
}

pub fn sources_of(rules: [Rule]) -> List<Source> {
  claim result.size == rules.size

  // Any code that keeps the rules can be made again from the bits that its button stores.
  claim every code: List<Bool> {
    if bit_rules.are_kept(rules, code) { make_code(result, stored_bits(rules, code), code) }
  }

  var sources = List<Source>(), stored_count = 0
  for rule in rules {
    sources.push(match rule {
      :stored => Source { stored_index: stored_count, flip: false }
      :constant(bit) => Source { stored_index: none, flip: bit }
      :same(position) => sources[position]
      :inverse(position) => Source { ..sources[position], flip: true }
    })

    stored_count += Int(rule is :stored)
  }

  prove every code: List<Bool> {
    if bit_rules.are_kept(rules, code) { make_code(sources, stored_bits(rules, code), code) }
  } by {
    sources_make_code(sources, rules, code)
  }

  sources
}

fn continues_run(before: Source, source: Source) -> Bool {
  index = before.stored_index else return source.stored_index is none
  source.stored_index == index + 1 and source.flip == before.flip
}

pub fn write_runs(edit bits: Writer, sources: [Source], source_width: Width) {
  claim bits.written() == old bits.written() + runs_bits(sources, source_width)

  var start = 0
  for last in 0..sources.size {
    invariant start <= last and (last < sources.size or start == last)
    invariant every i in start + 1..min(last + 1, sources.size) {
      bit_sources.continues(sources[i - 1], sources[i])
    }

    invariant bits.written() + runs_bits(sources[start..], source_width)
      == old bits.written() + runs_bits(sources, source_width)

    end = last + 1
    if end < sources.size and continues_run(sources[last], sources[end]) { continue }

    prove run_length(sources[start..]) == end - start
    write_run(edit bits, sources[start..end], source_width)
    start = end
  }
}

fn write_run(edit bits: Writer, run: [Source], source_width: Width) {
  claim bits.written() == old bits.written() + run_bits(run, source_width)

  bits.number(run.size - 1, count_order)
  bits.flag(run[0].stored_index is none)
  if run[0].stored_index is some(index) {
    bits.flag(run[0].flip)
    bits.field(index, source_width)
  } else {
    spec head = bits.written()
    for at, source in run {
      invariant bits.written() == head + flips(run[..at])

      bits.flag(source.flip)
    }
  }
}
