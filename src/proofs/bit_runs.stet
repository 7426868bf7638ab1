part of bit_runs

spec fn follows_rule(sources: [Source], rules: [Rule], position: Int) -> Bool {
  source = sources.get(position) else return false
  rule = rules.get(position) else return false
  match rule {
    :stored =>
      not source.flip and source.stored_index == rules[..position].count(each => each is :stored)
    :constant(bit) => source.flip == bit and source.stored_index is none
    :same(earlier) => earlier < position and source == sources[earlier]
    :inverse(earlier) =>
      earlier < position and source.flip and source.stored_index == sources[earlier].stored_index
  }
}

proof fn bit_is_stored(rules: [Rule], code: [Bool], position: Int) {
  require 0 <= position < rules.size <= code.size, rules[position] is :stored
  decreases rules.size
  claim stored_bits(rules, code).get(rules[..position].count(rule => rule is :stored))
    == code[position]

  if position < rules.size - 1 { bit_is_stored(rules[..rules.size - 1], code, position) }
}

proof fn sources_make_code(sources: [Source], rules: [Rule], code: [Bool]) {
  require sources.size == rules.size, bit_rules.are_kept(rules, code)
  require every position in 0..sources.size { follows_rule(sources, rules, position) }
  claim make_code(sources, stored_bits(rules, code), code)

  prove every position, rule in rules {
    if rule is :stored {
      sources[position].bit(stored_bits(rules, code)) == code[position]
    }
  } by {
    bit_is_stored(rules, code, position)
  }
}
