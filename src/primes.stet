// Lists small primes, and tells primes from composites where that's quick.
import big { Nat }
import ./numbers { minus_one, nat, one, small_divides }

// An unproved number is probably prime, but no answer may rest on it.
pub type Primality = prime | not_prime | unproved

const small_prime_bits = 10
pub const small_prime_limit = 1 << small_prime_bits
pub const small_primes: List<Int> = primes_below(small_prime_limit)

// No composite below 2^64 passes the Miller-Rabin test for all of these (Jiang and Deng, 2014).
const witnesses = [2, 3, 5, 7, 11, 13, 17, 19, 23, 29, 31, 37]

pub fn primes_below(limit: Size) -> List<Int> {
  var primes = List<Int>(), is_crossed_out = List.filled(limit, false)
  for n in 2..limit {
    if is_crossed_out[n] { continue }
    primes.push(n)
    for multiple in n * n..limit by n { is_crossed_out[multiple] = true }
  }

  primes
}

pub fn first_primes(count: Size) -> List<Int> {
  var limit = small_prime_limit
  loop {
    primes = primes_below(limit)
    if primes.size >= count { return copy primes[..count] }
    limit *= 2
  }
}

// Returns an exponent past which the power of any prime that isn't small is above `n`.
pub fn max_large_exponent(n: Nat) -> Size { n.bit_length() / small_prime_bits }

// Decides every number below 2^64. A larger one is either not prime, or unproved.
pub fn screen(n: Nat) -> Primality {
  if n.is_zero() or n == one { return :not_prime }
  if small_primes.first_where(prime => small_divides(prime, n)) is some(prime) {
    return if n == nat(prime) { :prime } else { :not_prime }
  }

  if not witnesses.all(base => passes_miller_rabin(n, nat(base))) { return :not_prime }
  if n.bit_length() <= 64 { :prime } else { :unproved }
}

// Every odd prime above `base` passes.
fn passes_miller_rabin(n: Nat, base: Nat) -> Bool {
  last = minus_one(n)
  twos = last.trailing_zeros() else panic("n is above 1")
  var residue = numbers.pow_mod(base, last.shr(twos), n)
  if residue == one { return true }
  for _ in 0..twos {
    if residue == last { return true }
    residue = numbers.modulo(residue.mul(residue), n)
  }

  false
}
