import ./fixtures
import ./functions { Finite }
import ./numbers { nat }

fn count_for(function: Finite, target: Int) -> Nat {
  divisors = fixtures.divisors_of(target)
  count(divisors, fixtures.candidates_of(function, divisors))
}

test "the count matches a scan" {
  function = each(fixtures.finite_functions)
  scanned = fixtures.scan(function)
  for target in 1..=fixtures.max_scanned_target {
    expect count_for(function, target) == nat(scanned.get(target)?.size else 0)
  }
}

test "the counts for factorials match the published ones" {
  // OEIS A055506 and A055486.
  totients = [2, 3, 4, 10, 17, 49, 93, 359, 1138, 3802, 12_124, 52_844]
  sums = [1, 0, 1, 3, 4, 15, 33, 111, 382, 1195, 3366, 14_077]
  var factorial = 1
  for i in 0..12 {
    factorial *= i + 1
    expect count_for(:totient, factorial) == nat(totients[i])
    expect count_for(:sum, factorial) == nat(sums[i])
  }
}
