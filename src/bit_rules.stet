// Finds the bits that are constant among some buttons, or that copy or invert another bit.

// The bits that one button sends.
pub type Code = List<Bool>

// A `same` or `inverse` bit names the position of an earlier bit that's stored.
pub type Rule = stored | constant(Bool) | same(Size) | inverse(Size)

// Returns a rule for each bit of the codes, such that as few bits as possible are stored.
pub fn find(codes: [Code]) -> List<Rule> {
  require codes.size > 0, every code in codes { code.size == codes[0].size }

  claim result.size == codes[0].size
  claim every position, rule in result {
    every code in codes { holds(rule, code, position) }
  }

  // The player only has the stored bits to work from.
  claim every position, rule in result {
    if rule is :same(source) | :inverse(source) { source < position and result[source] is :stored }
  }

  var rules = List<Rule>(), stored_at = Map<List<Bool>, Size>()
  for position, first_bit in codes[0] {
    invariant rules.size == position
    invariant every known, source in stored_at {
      source < position and rules[source] is :stored and is_variation(known, codes, source)
    }

    pattern = variation(codes, position)
    if not pattern.has(true) {
      rules.push(:constant(first_bit))
    } else if stored_at.get(pattern) is some(source) {
      rules.push(if codes[0][source] == first_bit { :same(source) } else { :inverse(source) })
    } else {
      stored_at[pattern] = position
      rules.push(:stored)
    }
  }

  rules
}

// Returns whether each code differs from the first at this position. A bit and its inverse have the
// same variation, so one lookup finds either.
fn variation(codes: [Code], position: Size) -> List<Bool> {
  claim is_variation(result, codes, position)

  codes.map(code => code[position] != codes[0][position])
}

spec fn is_variation(pattern: [Bool], codes: [Code], position: Int) -> Bool {
  pattern.size == codes.size
    and every i, code in codes { pattern[i] == (code.get(position) != codes[0].get(position)) }
}

// Whether a description with these rules can stand for the code.
pub spec fn are_kept(rules: [Rule], code: [Bool]) -> Bool {
  rules.size == code.size and every position, rule in rules {
    holds(rule, code, position)
      and if rule is :same(source) | :inverse(source) {
        source < position and rules[source] is :stored
      }
  }
}

spec fn holds(rule: Rule, code: [Bool], position: Int) -> Bool {
  match rule {
    :stored => true
    :constant(bit) => code.get(position) == bit
    :same(source) => code.get(position) == code.get(source)
    :inverse(source) => code.get(position) != code.get(source)
  }
}
