import ./model { parse }

fn factored(digits: Str, effort: Effort) -> Text {
  factor(parse(digits), Means { effort })
    .map(found => "{found.power.text()} {found.primality}")
    .join(", ")
}

test "the factors are increasing primes that multiply to the number" (a: u16, b: u16, c: u16) {
  n = nat((Int(a) + 1) * (Int(b) + 1) * (Int(c) + 1))
  factors = factor(n, Means { effort: 0 })
  expect numbers.product(factors.map(found => found.power)) == n
  bases = factors.map(found => Int(found.power.base.to_u64() else panic("it's small")))
  expect bases.all(base => model.is_prime(base)) and bases.is_sorted()
  expect Set.of(bases).size == bases.size
  expect factors.all(found => found.primality is :prime and found.power.exponent >= 1)
}

test "close primes are told apart, though one batch catches both" {
  close = primes.primes_below(1200).filter(prime => prime > primes.small_prime_limit)
  for i, p in close {
    for q in close[..i] { expect factored("{p * q}", 0) == "{q} prime, {p} prime" }
  }
}

test "a number below 2^64 is factored with no effort" {
  expect factored("1", 0) == ""
  expect factored("18446743979220271189", 0) == "4294967279 prime, 4294967291 prime"
}

test "a larger number takes effort, and what's left says so" {
  expect factored("55340232221128654851", 0) == "3 prime, 18446744073709551617 not_prime"
  expect factored("55340232221128654851", 1) == "3 prime, 274177 prime, 67280421310721 prime"
}

test "the power of a large prime is recognized" {
  expect factored("{parse("2305843009213693951").pow(6)}", 1) == "2305843009213693951^6 prime"
}

test "a factor above 2^64 is proved" {
  prime = parse("618970019642690137449562111")
  expect factored("{prime.mul(nat(1_000_003))}", 1) == "1000003 prime, {prime} prime"
}

test "a known prime is found with no effort" {
  known = parse("2305843009213693951")
  factors =
    factor(known.mul(parse("18446744073709551557")), Means { effort: 0, known_primes: [known] })
  expect numbers.product_text(proved(factors)) == "2305843009213693951 * 18446744073709551557"
}

fn factored_product(powers: [Power], effort: Effort) -> Text {
  factor_product(powers, effort).map(found => "{found.power.text()} {found.primality}").join(", ")
}

fn once(base: Nat) -> Power { Power { base, exponent: 1 } }

type Exponent = Int where 1 <= it <= 3

test "a product of small bases has the factors of its value" (written: List<(u8, Exponent)>) {
  powers = written.map(((base, exponent)) => Power { base: nat(Int(base) + 1), exponent })
  expect factor_product(powers, 0) == factor(numbers.product(powers), Means { effort: 0 })
}

// The product of any two is above 2^64, so it can't be split without effort.
const large_primes: List<Text> = ["4294967311", "67280421310721", "1000000000000000003"]

type Share = Int where 0 <= it <= 2

// Each base is given by its exponents of 2 and of the large primes.
fn powers_for(written: [([Share; 4], Exponent)]) -> List<Power> {
  written.map(((shares, exponent)) => {
    var base = nat(1 << shares[3])
    for at, prime in large_primes { base = base.mul(parse(prime).pow(shares[at])) }
    Power { base, exponent }
  })
}

test "a product's factors share nothing, even if they can't be split" (
  written: [([Share; 4], Exponent); 3],
) {
  powers = powers_for(written)
  factors = factor_product(powers, 0)
  expect numbers.product(factors.map(found => found.power)) == numbers.product(powers)
  for at, found in factors {
    base = found.power.base
    is_prime = base == nat(2) or large_primes.has("{base}")
    expect found.primality == if is_prime { :prime } else { :not_prime }
    expect factors[..at].all(other => is_less(other.power.base, base))
    expect factors[..at].all(other => other.power.base.gcd(base) == one)
  }
}

test "written primes split every other base, wherever they stand" (
  written: [([Share; 4], Exponent); 3],
) {
  var powers = powers_for(written)
  at = each(0..=3)
  for prime in large_primes { powers.insert(at, once(parse(prime))) }
  factors = factor_product(powers, 0)
  expect numbers.product(proved(factors)) == numbers.product(powers)
}

test "a written base is still split by effort" {
  powers = [Power { base: parse("18446744073709551617"), exponent: 2 }]
  expect factored_product(powers, 0) == "18446744073709551617^2 not_prime"
  expect factored_product(powers, 1) == "274177^2 prime, 67280421310721^2 prime"
}

test "a written prime isn't taken on trust, but the others help to prove it" {
  (p, q) = (parse("1000000000000000003"), parse("2000000000000008673"))
  prime = numbers.plus_one(p.mul(q).shl(1))
  expect factored_product([once(prime)], 0) == "{prime} unproved"
  expect factored_product([once(prime), once(q), once(p)], 0)
    == "{p} prime, {q} prime, {prime} prime"
}
