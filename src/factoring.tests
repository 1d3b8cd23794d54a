import ./model { parse }

fn factored(digits: Str, effort: Effort) -> Text {
  factor(parse(digits), Means { effort })
    .map(found => "{found.power.text()} {found.primality}")
    .join(", ")
}

test "the factors are increasing primes that multiply to the number" (a: u16, b: u16, c: u16) {
  n = nat((Int(a) + 1) * (Int(b) + 1) * (Int(c) + 1))
  factors = factor(n, Means { effort: 0 })
  expect numbers.product(factors.map(found => found.power)) == n
  bases = factors.map(found => Int(found.power.base.to_u64() else panic("it's small")))
  expect bases.all(base => model.is_prime(base)) and bases.is_sorted()
  expect Set.of(bases).size == bases.size
  expect factors.all(found => found.primality is :prime and found.power.exponent >= 1)
}

test "close primes are told apart, though one batch catches both" {
  close = primes.primes_below(1200).filter(prime => prime > primes.small_prime_limit)
  for i, p in close {
    for q in close[..i] { expect factored("{p * q}", 0) == "{q} prime, {p} prime" }
  }
}

test "a number below 2^64 is factored with no effort" {
  expect factored("1", 0) == ""
  expect factored("18446743979220271189", 0) == "4294967279 prime, 4294967291 prime"
}

test "a larger number takes effort, and what's left says so" {
  expect factored("55340232221128654851", 0) == "3 prime, 18446744073709551617 not_prime"
  expect factored("55340232221128654851", 1) == "3 prime, 274177 prime, 67280421310721 prime"
}

test "the power of a large prime is recognized" {
  expect factored("{parse("2305843009213693951").pow(6)}", 1) == "2305843009213693951^6 prime"
}

test "a factor above 2^64 is proved" {
  prime = parse("618970019642690137449562111")
  expect factored("{prime.mul(nat(1_000_003))}", 1) == "1000003 prime, {prime} prime"
}

test "a known prime is found with no effort" {
  known = parse("2305843009213693951")
  factors =
    factor(known.mul(parse("18446744073709551557")), Means { effort: 0, known_primes: [known] })
  expect numbers.product_text(proved(factors)) == "2305843009213693951 * 18446744073709551557"
}
