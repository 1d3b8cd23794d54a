import ./fixtures
import ./model

fn smallest_text(target: Int) -> Text { find(fixtures.divisors_of(target).factors).text() }

fn smallest_digits(target: Int) -> Text { smallest_text(target).cut(' ').0 }

test "the example is the first that a scan finds" {
  for count, found in model.by_divisor_total(100_000, _ => 1) {
    if count > 1 { expect smallest_digits(count) == "{found[0]}" }
  }
}

test "no pattern has a smaller example" {
  for target in 2..=2000 {
    expect smallest_digits(target) == "{model.least_of_all_patterns(target)}"
  }
}

test "no pattern has a smaller example, where there are many ways to merge" {
  target = each(1 << 15, 6561 * 4, 6912, 13_824, 15_360, 20_736, 28_800, 32_256)
  expect smallest_digits(target) == "{model.least_of_all_patterns(target)}"
}

test "the known answers for large counts" {
  expect smallest_digits(103_680) == "897612484786617600"

  // Project Euler's problem 500 has this rule: multiply the smallest numbers of the form p^(2^k).
  var steps = List<Int>()
  for prime in primes.primes_below(4000) {
    var step = prime
    while step < 4000 {
      steps.push(step)
      step *= step
    }
  }

  var expected = one
  for step in steps.sorted()[..500] { expected = expected.mul(nat(step)) }
  expect find([Power { base: nat(2), exponent: 500 }]).digits() == "{expected}"
}

test "an example is multiplied out up to 10,000 digits" {
  expect smallest_text(8) == "24 = 2^3 * 3"
  expect smallest_digits(33_211).size == 9998
  expect smallest_text(33_223) == "2^33222"
  expect smallest_text(8 * 1_000_000_007) == "2^1000000006*3*5*7"
}
