import ./fixtures
import ./model

const max_target = 400

data Supplier { prime: Int, text: Text, value: Int }

// No prime power is more than twice its totient, or above its divisor sum.
fn prime_powers(function: Function) -> List<Supplier> {
  var found = List<Supplier>()
  for prime in 2..=2 * max_target {
    if not model.is_prime(prime) { continue }
    var exponent = 1
    while prime.pow(exponent) <= 2 * max_target {
      n = prime.pow(exponent)
      text = if exponent == 1 { "{prime}" } else { "{prime}^{exponent}" }
      value = if function is :totient { model.totient(n) } else { model.divisors(n).sum() }
      found.push(Supplier { prime, text, value })
      exponent += 1
    }
  }

  found
}

test "each line of a reason is true by the definitions" {
  function = each(fixtures.finite_functions)
  noun = function.noun
  scanned = fixtures.scan(function)
  powers = prime_powers(function)
  for target in 2..=max_target {
    if scanned.has(target) { continue }
    divisors = fixtures.divisors_of(target)
    lines = after_search(function, divisors, fixtures.candidates_of(function, divisors))
    fitting = powers.filter(power => target % power.value == 0)
    if fitting.is_empty() {
      expect lines[1..].join("\n") == "No prime power has a {noun} that divides {target}."
      continue
    }

    var expected: List<Text> = ["Only these prime powers have a {noun} that divides {target}:"]
    for power in fitting { expected.push("  {power.text} gives {power.value}") }

    primes = model.divisors(target).filter(d => model.is_prime(d))
    scarce = primes.min_by(prime => fitting.count(power => power.value % prime == 0))
      else panic("the target is above 1")
    sources = fitting.filter(power => power.value % scarce == 0)
    expected.push(
      if sources.is_empty() {
        "None of them gives a multiple of {scarce}, which the target is."
      } else {
        "A solution needs one that gives a multiple of {scarce}, but each is a dead end:"
      }
    )

    for power in sources {
      left = target / power.value
      if scanned.get(left) is some(makers) { expect makers.all(n => n % power.prime == 0) }
      expected.push("  {power.text} leaves {left}, which the other primes can't make")
    }

    expect lines[1..] == expected
  }
}
