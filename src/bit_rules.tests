fn codes_of(texts: [Str]) -> List<Code> { texts.map(text => text.bytes.map(c => c == '1')) }

// Tries every rule on every code.
fn plain_rule(codes: [Code], position: Size) -> Rule {
  for bit in [false, true] {
    if codes.all(code => code[position] == bit) { return :constant(bit) }
  }

  for source in 0..position {
    if codes.all(code => code[position] == code[source]) { return :same(source) }
    if codes.all(code => code[position] != code[source]) { return :inverse(source) }
  }

  :stored
}

test "each kind of rule is found" {
  expect find(codes_of(["100010", "110101", "101011"]))
    == [:constant(true), :stored, :stored, :same(1), :inverse(1), :stored]
}

test "one button that disagrees is enough to drop a rule" {
  var codes = codes_of(["01", "10"]).repeat(500)
  expect find(codes) == [:stored, :inverse(0)]
  codes.push([true, true])
  expect find(codes) == [:stored, :stored]
}

test "the rules match a plain search" (first: [Bool; 12], others: List<[Bool; 12]>) {
  codes = ([first] + others.first_items(each(0, 2, 4, 100))).map(code => copy code[..])
  expect find(codes) == List.filled_by(12, position => plain_rule(codes, position))
}
