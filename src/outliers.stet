// Suggests which buttons of a description might be better off outside it.

import ./bit_rules { Code, Rule }
import ./description { Description }
import ./layout { Layout, is_near }
import ./timing { Member }

// A stored bit is compared with this many of the stored bits before it.
const reach = 64

// Each suggestion says for each member whether it would leave. Some always stay, and some leave.
pub fn suggestions(described: Description, members: [Member]) -> List<List<Bool>> {
  total = described.records.sum(record => record.size())
  var found = [
    members.map(member => has_stray_pulse(described.layout, member)),
    described.records.map(record => record.size() * members.size > total),
  ].list()

  for leaving in rule_breakers(members.map(member => member.reading.code), described.rules) {
    found.push_unique(leaving)
  }

  found.filter(leaving => leaving.has(true) and leaving.has(false))
}

pub fn has_stray_pulse(fitted: Layout, member: Member) -> Bool {
  for i, slot in member.reading.slots {
    expected = fitted.timings[slot]
    if expected.role is :pulse and not is_near(member.durations[i], expected.ticks) { return true }
  }

  false
}

// Some bits are stored only because a few buttons break a rule that the rest keep. This returns
// the buttons that break a rule alone, then with those that break one in twos, in fours and so on.
fn rule_breakers(codes: [Code], rules: [Rule]) -> List<List<Bool>> {
  var columns = List<List<Bool>>(), exceptions = List<List<Bool>>()
  for position, rule in rules {
    if rule is not :stored { continue }
    column = codes.map(code => code[position])
    exceptions.push(fewest_exceptions(column, columns.last_items(reach)))
    columns.push(column)
  }

  var found = List<List<Bool>>(), leaving = List.filled(codes.size, false), most = 1
  while most <= codes.size / 4 {
    for breakers in exceptions {
      if breakers.count(breaks => breaks) > most { continue }
      for i, breaks in breakers { leaving[i] = leaving[i] or breaks }
    }

    found.push_unique(leaving)
    most *= 2
  }

  found
}

// Returns which buttons break the rule that this column comes closest to keeping.
fn fewest_exceptions(column: [Bool], earlier: [List<Bool>]) -> List<Bool> {
  constant = List.filled(column.size, false)
  var closest = constant[..], fewest = exception_count(column, constant)
  for other in earlier {
    count = exception_count(column, other)
    if count < fewest { (closest, fewest) = (other[..], count) }
  }

  is_inverse = differences(column, closest) > fewest
  List.filled_by(column.size, i => (column[i] != closest[i]) != is_inverse)
}

// How many buttons keep the two columns from being copies, or else inverses, whichever is fewer.
fn exception_count(column: [Bool], other: [Bool]) -> Int {
  count = differences(column, other)
  min(count, column.size - count)
}

fn differences(column: [Bool], other: [Bool]) -> Int {
  require column.size == other.size

  var count = 0
  for i, bit in column { count += Int(bit != other[i]) }
  count
}

test "a button that alone breaks an inversion or a constant is named" {
  var codes = List.filled_by(8, i => [i % 2 == 0, i % 2 == 1, false].list())
  codes[2][1] = true
  codes[5][2] = true
  expect rule_breakers(codes, bit_rules.find(codes)) == [List.filled_by(8, i => i == 2 or i == 5)]
}
