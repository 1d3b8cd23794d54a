import ./model
import ./fixtures

fn candidates_for(function: Function, target: Nat) -> List<Text> {
  means = Means { effort: 1 }
  found = find(function, Divisors(factoring.proved(factoring.factor(target, means))), means)
  expect found.unproved.is_empty()
  found.proved.map(candidate => candidate.power.text())
}

test "the candidates are the prime powers whose value divides the target" {
  function = each(fixtures.finite_functions)
  var values = List<(Text, Int)>()
  for prime in List.filled_by(400, n => n).filter(n => model.is_prime(n)) {
    var exponent = 1
    while prime.pow(exponent) <= 800 {
      n = prime.pow(exponent)
      value = if function is :totient { model.totient(n) } else { model.divisors(n).sum() }
      values.push((if exponent == 1 { "{prime}" } else { "{prime}^{exponent}" }, value))
      exponent += 1
    }
  }

  for target in 1..=360 {
    expected = values.filter(((_, value)) => target % value == 0).map(((text, _)) => text)
    expect candidates_for(function, nat(target)) == expected
  }
}

test "the powers of primes on both sides of the small ones' limit are found" {
  function = each(fixtures.finite_functions)
  power = Power { base: nat(each(2, 1021, 1031, 65_537)), exponent: each(1..=7) }
  expect candidates_for(function, function.at_power(power)).has(power.text())
}

test "a candidate that can't be proved prime is set aside" {
  prime = model.parse("1000000000000000000000000000057")
  target = Function.sum.at_power(Power { base: prime, exponent: 2 })
  found = find(:sum, Divisors([Power { base: target, exponent: 1 }]), Means { effort: 0 })
  expect found.proved.is_empty() and found.unproved == [prime]
}
