// The spec's terms, defined by counting and adding, for claims to use. None of this is ever run.
part proofs/divisibility, proofs/exponents, proofs/formulas, proofs/parts, proofs/powers
part proofs/reducing

import big

pub spec fn is_divisor(d: Int, n: Int) -> Bool {
  opaque

  claim if result { 0 < d <= n }

  d > 0 and n > 0 and n % d == 0
}

pub spec fn is_prime(n: Int) -> Bool {
  opaque

  claim if result { n > 1 }

  n > 1 and every d in 2..n { not is_divisor(d, n) }
}

pub spec fn shares_no_factor(k: Int, n: Int) -> Bool {
  every d in 2..=n { not (is_divisor(d, k) and is_divisor(d, n)) }
}

pub spec fn totient(n: Int) -> Int {
  opaque
  range_list(1, n + 1).count(k => shares_no_factor(k, n))
}

pub spec fn divisors_of(n: Int) -> [Int] { range_list(1, n + 1).filter(d => is_divisor(d, n)) }

pub spec fn divisor_sum(n: Int) -> Int {
  opaque
  divisors_of(n).sum()
}

pub spec fn divisor_count(n: Int) -> Int {
  opaque
  divisors_of(n).size
}

// This is 1 + p + ... + p^e.
pub spec fn sum_of_powers(p: Int, e: Int) -> Int {
  if e <= 0 { 1 } else { sum_of_powers(p, e - 1) + big.power(p, e) }
}

pub spec fn product(parts: [Int]) -> Int {
  claim if every part in parts { part > 0 } { result > 0 }

  last = parts.last() else return 1
  product(parts[..parts.size - 1]) * last
}

// The number whose exponent at each of `primes` is one less than the part there.
pub spec fn number_for(primes: [Int], parts: [Int]) -> Int {
  claim if every prime in primes { prime > 0 } { result > 0 }

  last = parts.last() else return 1
  number_for(primes, parts[..parts.size - 1])
    * big.power(primes.get(parts.size - 1) else 1, last - 1)
}

pub spec fn are_different_primes(primes: [Int]) -> Bool {
  every j in 0..primes.size {
    is_prime(primes[j]) and every i in 0..j { primes[i] != primes[j] }
  }
}

pub spec fn never_rises(parts: [Int]) -> Bool {
  every j in 0..parts.size {
    every i in 0..j { parts[i] >= parts[j] }
  }
}

// Whether these are the parts of an exponent pattern with this divisor count, largest first.
pub spec fn is_pattern_for(parts: [Int], count: Int) -> Bool {
  never_rises(parts) and product(parts) == count and every part in parts { part > 1 }
}

// Whether n is what the pattern with these parts gives for some different primes.
pub spec fn fits_pattern(n: Int, parts: [Int]) -> Bool {
  opaque
  any primes: Wholes {
    are_different_primes(primes.values)
      and primes.values.size == parts.size
      and number_for(primes.values, parts) == n
  }
}

// In `every x: Int`, x has only 64 bits. These stand in for numbers of any size.
pub spec data Whole { value: Int }
pub spec data Wholes { values: List<Int> }

pub spec fn are_rising_primes(primes: [Int]) -> Bool {
  every j in 0..primes.size {
    is_prime(primes[j]) and every i in 0..j { primes[i] < primes[j] }
  }
}

// Whether these are just the primes below `limit`, in increasing order.
pub spec fn are_primes_below(primes: [Int], limit: Int) -> Bool {
  are_rising_primes(primes) and (every prime in primes { prime < limit }) and every n in 0..limit {
    if is_prime(n) { primes.has(n) }
  }
}

pub spec fn are_first_primes(primes: [Int]) -> Bool {
  are_primes_below(primes, (primes.last() else 0) + 1)
}

// Whether these are the first primes that are at least `floor`, in increasing order.
pub spec fn are_primes_from(primes: [Int], floor: Int) -> Bool {
  are_rising_primes(primes)
    and (every prime in primes { prime >= floor })
    and every n in floor..=(primes.last() else 0) {
      if is_prime(n) { primes.has(n) }
    }
}
