import ./counting
import ./fixtures
import ./functions { Finite }
import ./numbers { nat }

fn solutions(function: Finite, target: Int) -> List<Nat> {
  divisors = fixtures.divisors_of(target)
  candidates = fixtures.candidates_of(function, divisors)
  var search = OrderedSearch(divisors, candidates), found = List<Nat>()
  while search.next() is some(powers) { found.push(numbers.product(powers)) }
  expect nat(found.size) == counting.count(divisors, candidates)
  found
}

test "the solutions are those that a scan finds, in the same order" {
  function = each(fixtures.finite_functions)
  scanned = fixtures.scan(function)
  for target in 1..=fixtures.max_scanned_target {
    expected = scanned.get(target).map(found => found.map(n => nat(n))) else []
    expect solutions(function, target) == expected
  }
}

type Sample = Int where 1 <= it <= 100_000_000

test "a number is among the increasing solutions for its own value" (n: Sample, function: Finite) {
  value = function.at(fixtures.divisors_of(n).factors).to_u64() else panic("it's small")
  found = solutions(function, Int(value))
  expect found.has(nat(n))
  for i in 1..found.size { expect is_less(found[i - 1], found[i]) }
}
