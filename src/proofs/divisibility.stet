// Facts about divisors and primes, up to Euclid's lemma.
part of theory

pub proof fn divides_product(a: Int, b: Int) {
  require a > 0, b > 0
  claim is_divisor(a, a * b) and is_divisor(b, a * b) and a * b / a == b and a * b / b == a
}

pub proof fn has_cofactor(d: Int, n: Int) {
  require is_divisor(d, n)
  claim d * (n / d) == n and is_divisor(n / d, n) and d <= n
  claim if d > 1 { n / d < n }
}

pub proof fn divides_multiple(d: Int, n: Int, factor: Int) {
  require is_divisor(d, n), factor > 0
  claim is_divisor(d, n * factor)
}

pub proof fn divisor_of_divisor(a: Int, b: Int, c: Int) {
  require is_divisor(a, b), is_divisor(b, c)
  claim is_divisor(a, c)
}

pub proof fn common_factor_cancels(factor: Int, d: Int, n: Int) {
  require factor > 0, d > 0, n > 0
  claim is_divisor(factor * d, factor * n) == is_divisor(d, n)
}

pub proof fn adding_a_multiple(d: Int, multiple: Int, n: Int) {
  require is_divisor(d, multiple), n > 0
  claim is_divisor(d, multiple + n) == is_divisor(d, n)
}

pub proof fn divisors_of_prime(d: Int, p: Int) {
  require is_prime(p)
  claim is_divisor(d, p) == (d == 1 or d == p)
}

// Euclid's lemma. If p divides a * b, then so it does with a remainder in place of a.
pub proof fn prime_divides_a_factor(p: Int, a: Int, b: Int) {
  require is_prime(p), a > 0, b > 0
  decreases a
  claim is_divisor(p, a * b) == (is_divisor(p, a) or is_divisor(p, b))

  if a == 1 or is_divisor(p, a) or is_divisor(p, b) or not is_divisor(p, a * b) { return }

  if a > p {
    // a * b and a % p * b differ by a multiple of p.
    adding_a_multiple(p, p * (a / p * b), a % p * b)
    prime_divides_a_factor(p, a % p, b)
  } else {
    divisors_of_prime(a, p)

    // p * b and p % a * b differ by a multiple of a * b.
    adding_a_multiple(p, a * b * (p / a), p % a * b)
    prime_divides_a_factor(p, p % a, b)
  }
}

// A prime can be left out of a product, as far as the divisors that lack it are concerned.
pub proof fn divisor_without_prime(d: Int, p: Int, n: Int) {
  require is_prime(p), d > 0, n > 0, not is_divisor(p, d)
  claim is_divisor(d, p * n) == is_divisor(d, n)

  if is_divisor(d, p * n) {
    cofactor = p * n / d
    prime_divides_a_factor(p, d, cofactor)
    common_factor_cancels(d, p, cofactor)
    common_factor_cancels(p, d, n)
  }
}

pub proof fn prime_divides_power(p: Int, base: Int, exponent: Int) {
  require is_prime(p), is_prime(base), exponent >= 0
  claim is_divisor(p, big.power(base, exponent)) == (p == base and exponent > 0)

  if exponent > 0 {
    prime_divides_power(p, base, exponent - 1)
    prime_divides_a_factor(p, base, big.power(base, exponent - 1))
  }
}

// The least divisor of n that's `from` or more.
spec fn next_divisor(n: Int, from: Int) -> Int {
  require 1 <= from <= n
  decreases n - from
  claim from <= result <= n and is_divisor(result, n)
  claim every d in from..result { not is_divisor(d, n) }

  if from == n or is_divisor(from, n) { from } else { next_divisor(n, from + 1) }
}

pub spec fn least_prime(n: Int) -> Int {
  opaque

  require n > 1
  claim is_prime(result) and is_divisor(result, n)
  claim every d in 2..result { not is_divisor(d, n) }

  least = next_divisor(n, 2)
  prove every d in 2..least { not is_divisor(d, least) } by { divisor_of_divisor(d, least, n) }
  least
}

pub proof fn composite_splits(n: Int) {
  require n > 1, not is_prime(n)

  spec least = least_prime(n)
  claim least <= n / least and least * (n / least) == n and least * least <= n

  has_cofactor(least, n)
}
