import ./numbers { nat }

fn powers(pairs: [(Int, Size)]) -> List<Power> {
  pairs.map(((base, exponent)) => Power { base: nat(base), exponent })
}

test "right answers are accepted once, in increasing order" {
  var checker = Checker(:totient, nat(4))
  expect checker.accept(powers([(5, 1)])) == nat(5)
  expect checker.accept(powers([(5, 1)])) is none
  expect checker.accept(powers([(2, 2), (3, 1)])) == nat(12)
  expect checker.accept(powers([(2, 3)])) is none
}

test "wrong answers are refused" {
  var checker = Checker(:totient, nat(4))
  expect checker.accept(powers([(7, 1)])) is none
  expect checker.accept(powers([(3, 1), (3, 1)])) is none
  expect checker.accept(powers([(5, 1), (2, 1)])) is none
  expect checker.accept(powers([(3, 0), (5, 1)])) is none
}

fn pattern(exponents: [Int]) -> Pattern { Pattern { exponents: exponents.map(e => nat(e)) } }

test "right patterns are accepted once, in order" {
  var checker = PatternChecker(nat(12))
  expect checker.accept(pattern([3, 2]))
  expect not checker.accept(pattern([3, 2]))
  expect not checker.accept(pattern([2, 1, 1]))
  expect checker.accept(pattern([11]))
}

test "wrong patterns are refused" {
  var checker = PatternChecker(nat(12))
  expect not checker.accept(pattern([12]))
  expect not checker.accept(pattern([2, 3]))
  expect not checker.accept(pattern([11, 0]))
}
