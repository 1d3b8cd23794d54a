// Finds the prime powers that could be part of a solution: those at which the function's value
// divides the target.
import big { Nat }
import ./divisors { Divisors, Position }
import ./factoring { Means }
import ./functions { Function }
import ./numbers { Power, is_less, nat }
import ./primes
import ./proving

pub data Candidate {
  power: Power,
  number: Nat,
  share: Position,  // The function's value at this power, among the target's divisors.
  rank: Size,       // The powers of one prime have the same rank, and a larger prime's is higher.
}

pub data Candidates {
  proved: List<Candidate>,  // In order of rank, and then of exponent.
  unproved: List<Nat>,      // Numbers that would give more candidates if they were proved prime.
}

pub fn find(function: Function, divisors: Divisors, means: Means) -> Candidates {
  var found = Candidates { proved: [], unproved: [] }
  for rank, base in possible_bases(function, divisors) {
    match proving.decide(base, means) {
      :prime => found.proved.append(powers_of(base, rank, function, divisors))
      :unproved => found.unproved.push(base)
      :not_prime => {}
    }
  }

  found
}

// Returns increasing numbers, among which is the prime of every candidate.
fn possible_bases(function: Function, divisors: Divisors) -> List<Nat> {
  var bases = match function {
    // The totient of any power of p is a multiple of p - 1.
    :totient => divisors.values.map(divisor => numbers.plus_one(divisor))

    // Trying each small prime saves taking roots of every high degree.
    :sum => primes.small_primes.map(prime => nat(prime))
      + divisors.values.flat_map(divisor => large_bases_with_sum(divisor))
  }

  bases.sort_with((a, b) => is_less(a, b))
  bases.dedup()
  bases
}

// Returns numbers p for which 1 + p + ... + p^e is `sum` for some e. It may leave out small ones.
fn large_bases_with_sum(sum: Nat) -> List<Nat> {
  var bases: List<Nat> = [numbers.minus_one(sum)]
  for exponent in 2..=primes.max_large_exponent(sum) {
    // An odd prime's sum has `exponent + 1` odd terms.
    if sum.is_odd() != (exponent % 2 == 0) { continue }

    // The sum lies between p^e and (p + 1)^e, so only its root can be p. That's at least 2.
    power = Power { base: numbers.root(sum, exponent), exponent }
    if Function.sum.at_power(power) == sum { bases.push(power.base) }
  }

  bases
}

fn powers_of(prime: Nat, rank: Size, function: Function, divisors: Divisors) -> List<Candidate> {
  var found = List<Candidate>(), power = Power { base: prime, exponent: 1 }
  loop {
    value = function.at_power(power)
    if is_less(divisors.target(), value) { return found }
    if divisors.find(value) is some(share) {
      found.push(Candidate { power: copy power, number: power.number(), share, rank })
    }

    power.exponent += 1
  }
}
