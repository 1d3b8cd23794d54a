// The spec's terms, defined by counting and adding, for claims to use. None of this is ever run.
part proofs/divisibility, proofs/formulas

import big

pub spec fn is_divisor(d: Int, n: Int) -> Bool { d > 0 and n > 0 and n % d == 0 }

pub spec fn is_prime(n: Int) -> Bool {
  n > 1 and every d in 2..n { not is_divisor(d, n) }
}

pub spec fn shares_no_factor(k: Int, n: Int) -> Bool {
  every d in 2..=n { not (is_divisor(d, k) and is_divisor(d, n)) }
}

pub spec fn totient(n: Int) -> Int { range_list(1, n + 1).count(k => shares_no_factor(k, n)) }

pub spec fn divisors_of(n: Int) -> [Int] { range_list(1, n + 1).filter(d => is_divisor(d, n)) }

pub spec fn divisor_sum(n: Int) -> Int { divisors_of(n).sum() }

pub spec fn divisor_count(n: Int) -> Int { divisors_of(n).size }

// This is 1 + p + ... + p^e.
pub spec fn sum_of_powers(p: Int, e: Int) -> Int {
  if e <= 0 { 1 } else { sum_of_powers(p, e - 1) + big.power(p, e) }
}
