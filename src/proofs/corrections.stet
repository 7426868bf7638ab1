part of corrections

spec fn is_multiple(number: Int, step: Int) -> Bool {
  if step == 0 { number == 0 } else { number % step == 0 }
}

spec fn are_multiples(numbers: [Int], step: Int) -> Bool {
  every number in numbers { is_multiple(number, step) }
}

proof fn multiple_of_multiple(number: Int, large: Int, small: Int) {
  require large >= 0, small >= 0, is_multiple(number, large), is_multiple(large, small)
  claim is_multiple(number, small)
}
