// Facts about how often a prime divides a number.
part of theory

pub spec fn exponent_of(p: Int, n: Int) -> Int {
  decreases n
  claim result >= 0 and (result > 0) == (p > 1 and is_divisor(p, n))

  if p > 1 and is_divisor(p, n) { exponent_of(p, n / p) + 1 } else { 0 }
}

pub spec fn without_prime(p: Int, n: Int) -> Int {
  decreases n
  claim if p > 1 and n > 0 { 0 < result <= n and not is_divisor(p, result) }

  if p > 1 and is_divisor(p, n) { without_prime(p, n / p) } else { n }
}

pub proof fn splits_at_prime(p: Int, n: Int) {
  require p > 1, n > 0
  decreases n
  claim without_prime(p, n) * big.power(p, exponent_of(p, n)) == n
  claim is_divisor(without_prime(p, n), n)

  if is_divisor(p, n) { splits_at_prime(p, n / p) }
}

pub proof fn split_is_unique(p: Int, e: Int, m: Int) {
  require p > 1, e >= 0, m > 0, not is_divisor(p, m)
  claim exponent_of(p, m * big.power(p, e)) == e and without_prime(p, m * big.power(p, e)) == m

  if e > 0 { split_is_unique(p, e - 1, m) }
}

pub proof fn splits_multiply(p: Int, a: Int, b: Int) {
  require is_prime(p), a > 0, b > 0
  claim exponent_of(p, a * b) == exponent_of(p, a) + exponent_of(p, b)
  claim without_prime(p, a * b) == without_prime(p, a) * without_prime(p, b)

  splits_at_prime(p, a)
  splits_at_prime(p, b)
  (e, m) = (exponent_of(p, a) + exponent_of(p, b), without_prime(p, a) * without_prime(p, b))
  prime_divides_a_factor(p, without_prime(p, a), without_prime(p, b))
  big.exponents_add(p, exponent_of(p, a), exponent_of(p, b))
  split_is_unique(p, e, m)
}

pub proof fn split_of_divisor(p: Int, d: Int, n: Int) {
  require is_prime(p), is_divisor(d, n)
  claim exponent_of(p, d) <= exponent_of(p, n)
  claim is_divisor(without_prime(p, d), without_prime(p, n))

  splits_multiply(p, d, n / d)
}

pub proof fn other_exponents_stay(p: Int, m: Int, other: Int, e: Int) {
  require is_prime(p), is_prime(other), p != other, m > 0, e >= 0
  claim exponent_of(p, m * big.power(other, e)) == exponent_of(p, m)

  splits_multiply(p, m, big.power(other, e))
  prime_divides_power(p, other, e)
}

pub spec fn first_exponent(n: Int) -> Int {
  if n > 1 { exponent_of(least_prime(n), n) } else { 0 }
}

// What's left of n without the power of its least prime.
pub spec fn later_part(n: Int) -> Int {
  if n > 1 { without_prime(least_prime(n), n) } else { 1 }
}

pub proof fn splits_at_least_prime(n: Int) {
  require n > 1
  claim first_exponent(n) >= 1 and 0 < later_part(n) < n
  claim big.power(least_prime(n), first_exponent(n)) * later_part(n) == n
  claim later_part(n) == 1 or least_prime(later_part(n)) > least_prime(n)

  splits_at_prime(least_prime(n), n)
  if later_part(n) > 1 {
    divisor_of_divisor(least_prime(later_part(n)), later_part(n), n)
  }
}
