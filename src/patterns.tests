import ./fixtures
import ./model
import ./numbers { nat }

fn patterns_for(target: Int) -> List<Pattern> {
  divisors = fixtures.divisors_of(target)
  var patterns = Patterns(divisors), found = List<Pattern>()
  while patterns.next() is some(pattern) { found.push(pattern) }
  found
}

test "the patterns are the ways to write the target as a product" {
  for target in 2..=1500 {
    expected = model.products(target, target).map(parts => parts.map(part => nat(part - 1)))
    expect patterns_for(target).map(pattern => pattern.exponents) == expected
  }
}

test "a power of two has as many patterns as its exponent has partitions" {
  expect patterns_for(1 << 30).size == 5604
}

test "patterns are written with a name for each prime" {
  expect patterns_for(12).map(pattern => pattern.text())
    == ["p1^2 * p2 * p3", "p1^3 * p2^2", "p1^5 * p2", "p1^11"]
}
