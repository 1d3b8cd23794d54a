// Lists small primes, and tells primes from composites where that's quick.
import big { Nat }
import ./numbers { minus_one, nat, one, small_divides }
import ./theory { is_divisor, is_prime, least_prime }

// An unproved number is probably prime, but no answer may rest on it.
pub type Primality = prime | not_prime | unproved

pub spec fn Primality.is_true_of(self, n: Nat) -> Bool {
  self is :unproved or (self is :prime) == is_prime(n.value())
}

const small_prime_bits = 10
pub const small_prime_limit = 1 << small_prime_bits
pub const small_primes: List<Int> = primes_below(small_prime_limit)

// No composite below 2^64 passes the Miller-Rabin test for all of these (Jiang and Deng, 2014).
const witnesses = [2, 3, 5, 7, 11, 13, 17, 19, 23, 29, 31, 37]

pub fn primes_below(limit: Size) -> List<Int> {
  claim theory.are_primes_below(result, limit)

  var primes = List<Int>(), is_crossed_out = List.filled(limit, false)
  for n in 2..limit {
    invariant every m in 2..limit {
      if is_crossed_out[m] { not is_prime(m) } else { is_prime(m) or least_prime(m) >= n }
    }

    if is_crossed_out[n] { continue }
    primes.push(n)
    cross_out(edit is_crossed_out, n)
    prove every m in 2..limit {
      if not is_prime(m) and least_prime(m) == n { is_crossed_out[m] }
    } by {
      theory.composite_splits(m)
    }
  }

  primes
}

fn cross_out(edit is_crossed_out: [Bool], prime: Int) {
  require prime > 1
  claim every m in 0..is_crossed_out.size {
    is_crossed_out[m] == ((old is_crossed_out)[m] or (m >= prime * prime and is_divisor(prime, m)))
  }

  for multiple in prime * prime..is_crossed_out.size by prime {
    invariant is_divisor(prime, multiple)

    is_crossed_out[multiple] = true
  }
}

pub proof fn small_primes_are_right() {
  claim theory.are_primes_below(small_primes, small_prime_limit)
}

pub fn first_primes(count: Size) -> List<Int> {
  claim result.size == count and theory.are_first_primes(result)

  var limit = small_prime_limit
  loop {
    primes = primes_below(limit)
    if primes.size >= count { return copy primes[..count] }
    limit *= 2
  }
}

// Lists more primes whenever it's asked for one that's past those it has.
pub type Sieve { limit: Size, primes: List<Int> }
  claim theory.are_primes_below(@primes, @limit)

pub fn Sieve.new() -> Sieve {
  Sieve { limit: small_prime_limit, primes: primes_below(small_prime_limit) }
}

// Returns the least prime that's at least `floor`.
pub fn Sieve.first_from(edit self, floor: Int) -> Int {
  claim result >= floor and is_prime(result) and every n in floor..result { not is_prime(n) }

  loop {
    if @primes.get(@primes.partition_point(prime => prime < floor)) is some(prime) { return prime }
    @limit *= 2
    @primes = primes_below(@limit)
  }
}

// Returns the first `count` primes that are at least `floor`.
pub fn Sieve.run_from(edit self, floor: Int, count: Size) -> List<Int> {
  claim result.size == count and theory.are_primes_from(result, floor)

  var run = List<Int>(), next = floor
  for _ in 0..count {
    invariant theory.are_primes_from(run, floor) and next == (run.last() else floor - 1) + 1

    prime = @first_from(next)
    run.push(prime)
    next = prime + 1
  }

  run
}

// Returns an exponent past which the power of any prime that isn't small is above `n`.
pub fn max_large_exponent(n: Nat) -> Size { n.bit_length() / small_prime_bits }

// Decides every number below 2^64. A larger one is either not prime, or unproved.
pub fn screen(n: Nat) -> Primality {
  // These are the conditions under which the test is known to have no exceptions.
  claim if result is :prime and not is_prime(n.value()) {
    n.bit_length() <= 64 and every witness in witnesses {
      any passes_miller_rabin(tried, base) returned true { tried == n and base.value() == witness }
    }
  }

  proof small_primes_are_right()
  if n.is_zero() or n == one { return :not_prime }
  if small_primes.first_where(prime => small_divides(prime, n)) is some(prime) {
    return if n == nat(prime) { :prime } else { :not_prime }
  }

  if not witnesses.all(base => passes_miller_rabin(n, nat(base))) { return :not_prime }
  if n.bit_length() <= 64 { :prime } else { :unproved }
}

// Every odd prime above `base` passes.
fn passes_miller_rabin(n: Nat, base: Nat) -> Bool {
  last = minus_one(n)
  twos = last.trailing_zeros() else panic("n is above 1")
  var residue = numbers.pow_mod(base, last.shr(twos), n)
  if residue == one { return true }
  for _ in 0..twos {
    if residue == last { return true }
    residue = numbers.modulo(residue.mul(residue), n)
  }

  false
}
