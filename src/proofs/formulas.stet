// Derives the textbook formulas from the definitions, by adding one prime at a time.
part of theory

// The sum of d^degree over the divisors d of n, as far as `last`. Degree 0 counts them.
spec fn power_sum(n: Int, degree: Int, last: Int) -> Int {
  if last <= 0 { return 0 }
  power_sum(n, degree, last - 1) + if is_divisor(last, n) { weight(last, degree) } else { 0 }
}

spec fn weight(d: Int, degree: Int) -> Int {
  if degree == 0 { 1 } else { d }
}

proof fn power_sum_is_total(n: Int, last: Int) {
  require last >= 0

  spec found = range_list(1, last + 1).filter(d => is_divisor(d, n))
  claim power_sum(n, 0, last) == found.size and power_sum(n, 1, last) == found.sum()

  if last > 0 { power_sum_is_total(n, last - 1) }
}

proof fn no_divisor_is_larger(n: Int, degree: Int, last: Int) {
  require 0 < n <= last
  claim power_sum(n, degree, last) == power_sum(n, degree, n)

  if last > n { no_divisor_is_larger(n, degree, last - 1) }
}

proof fn divisor_without_power(d: Int, p: Int, e: Int, m: Int) {
  require is_prime(p), d > 0, e >= 0, m > 0, not is_divisor(p, d)
  claim is_divisor(d, big.power(p, e) * m) == is_divisor(d, m)

  if e > 0 {
    divisor_without_power(d, p, e - 1, m)
    divisor_without_prime(d, p, big.power(p, e - 1) * m)
  }
}

// A divisor of p * n is p times a divisor of n, or else it lacks p, and then it's a divisor of m.
proof fn split_divisors(p: Int, n: Int, m: Int, degree: Int, last: Int) {
  require is_prime(p), n > 0, m > 0, last >= 0, not is_divisor(p, m)
  require every d in 1..=last { is_divisor(p, d) or is_divisor(d, p * n) == is_divisor(d, m) }
  decreases last
  claim power_sum(p * n, degree, last)
    == weight(p, degree) * power_sum(n, degree, last / p) + power_sum(m, degree, last)

  if last == 0 { return }
  split_divisors(p, n, m, degree, last - 1)
  quotient_steps_up(p, last)
  if is_divisor(p, last) { common_factor_cancels(p, last / p, n) }
}

proof fn quotient_steps_up(p: Int, n: Int) {
  require p > 0, n > 0
  claim n / p == (n - 1) / p + Int(is_divisor(p, n))
}

proof fn totals_with_one_more(p: Int, e: Int, m: Int) {
  require is_prime(p), e >= 0, m > 0, not is_divisor(p, m)

  spec n = big.power(p, e) * m
  claim divisor_count(p * n) == divisor_count(n) + divisor_count(m)
  claim divisor_sum(p * n) == p * divisor_sum(n) + divisor_sum(m)

  prove every d in 1..=p * n { is_divisor(p, d) or is_divisor(d, p * n) == is_divisor(d, m) } by {
    divisor_without_power(d, p, e, m)
    divisor_without_prime(d, p, n)
  }

  divides_product(p, n)
  split_divisors(p, n, m, 0, p * n)
  split_divisors(p, n, m, 1, p * n)
  no_divisor_is_larger(m, 0, p * n)
  no_divisor_is_larger(m, 1, p * n)
  power_sum_is_total(p * n, p * n)
  power_sum_is_total(n, n)
  power_sum_is_total(m, m)
}

pub proof fn geometric_series(p: Int, e: Int) {
  require e >= 0
  claim sum_of_powers(p, e) * (p - 1) == big.power(p, e + 1) - 1
}

pub proof fn divisors_with_new_prime(p: Int, e: Int, m: Int) {
  require is_prime(p), e >= 0, m > 0, not is_divisor(p, m)
  claim divisor_count(big.power(p, e) * m) == (e + 1) * divisor_count(m)
  claim divisor_sum(big.power(p, e) * m) == sum_of_powers(p, e) * divisor_sum(m)

  if e == 0 { return }
  divisors_with_new_prime(p, e - 1, m)
  totals_with_one_more(p, e - 1, m)
  geometric_series(p, e - 1)
}

// How many numbers from 1 to `last` share no factor with n.
spec fn coprimes(n: Int, last: Int) -> Int {
  if last <= 0 { 0 } else { coprimes(n, last - 1) + Int(shares_no_factor(last, n)) }
}

proof fn coprimes_is_count(n: Int, last: Int) {
  require last >= 0
  claim coprimes(n, last) == range_list(1, last + 1).count(k => shares_no_factor(k, n))

  if last > 0 { coprimes_is_count(n, last - 1) }
}

spec fn shared_prime(k: Int, n: Int) -> Int {
  opaque

  require not shares_no_factor(k, n)
  claim is_prime(result) and is_divisor(result, k) and is_divisor(result, n)

  d = last_shared(k, n, n)
  divisor_of_divisor(least_prime(d), d, k)
  divisor_of_divisor(least_prime(d), d, n)
  least_prime(d)
}

spec fn last_shared(k: Int, n: Int, last: Int) -> Int {
  claim (result > 1 and is_divisor(result, k) and is_divisor(result, n))
    or every d in 2..=last { not (is_divisor(d, k) and is_divisor(d, n)) }

  if last < 2 or (is_divisor(last, k) and is_divisor(last, n)) { return last }
  last_shared(k, n, last - 1)
}

proof fn sharing_with_product(k: Int, p: Int, n: Int) {
  require is_prime(p), k > 0, n > 0
  claim shares_no_factor(k, p * n) == (shares_no_factor(k, n) and not is_divisor(p, k))

  if not shares_no_factor(k, p * n) {
    q = shared_prime(k, p * n)
    prime_divides_a_factor(q, p, n)
  }
}

proof fn coprimes_repeat(n: Int, start: Int, more: Int) {
  require is_divisor(n, start), more >= 0
  claim coprimes(n, start + more) == coprimes(n, start) + coprimes(n, more)

  if more > 0 { coprimes_repeat(n, start, more - 1) }
}

proof fn coprimes_in_laps(n: Int, laps: Int) {
  require n > 0, laps > 0
  claim coprimes(n, laps * n) == laps * coprimes(n, n)

  if laps > 1 {
    coprimes_in_laps(n, laps - 1)
    coprimes_repeat(n, (laps - 1) * n, n)
  }
}

// A new prime rules out its own multiples. One that's in n already rules out nothing more.
proof fn split_coprimes(p: Int, n: Int, last: Int) {
  require is_prime(p), n > 0, last >= 0
  decreases last
  claim coprimes(p * n, last)
    == coprimes(n, last) - if is_divisor(p, n) { 0 } else { coprimes(n, last / p) }

  if last == 0 { return }
  split_coprimes(p, n, last - 1)
  if is_divisor(p, last) { sharing_with_product(n, p, last / p) }
}

proof fn totient_with_one_more(p: Int, n: Int) {
  require is_prime(p), n > 0
  claim totient(p * n) == totient(n) * if is_divisor(p, n) { p } else { p - 1 }

  divides_product(p, n)
  split_coprimes(p, n, p * n)
  coprimes_in_laps(n, p)
  coprimes_is_count(p * n, p * n)
}

pub proof fn totient_with_new_prime(p: Int, e: Int, m: Int) {
  require is_prime(p), e >= 1, m > 0, not is_divisor(p, m)
  claim totient(big.power(p, e) * m) == (big.power(p, e) - big.power(p, e - 1)) * totient(m)

  n = big.power(p, e - 1) * m
  totient_with_one_more(p, n)
  if e > 1 {
    totient_with_new_prime(p, e - 1, m)
    prime_divides_power(p, p, e - 1)
  }
}

pub proof fn values_at_one() {
  claim totient(1) == 1 and divisor_sum(1) == 1 and divisor_count(1) == 1
}

pub proof fn totient_is_even_past_two(n: Int) {
  require n > 0
  decreases n
  claim if n <= 2 { totient(n) == 1 } else { is_divisor(2, totient(n)) }

  if n == 1 { return }
  p = least_prime(n)
  totient_is_even_past_two(n / p)
  totient_with_one_more(p, n / p)
  divisors_of_prime(2, p)
}

pub proof fn values_flank_number(n: Int) {
  claim if n > 0 { divisor_count(n) <= n and totient(n) <= n <= divisor_sum(n) }
}
