// Finds the prime powers that could be part of a solution: those at which the function's value
// divides the target.
part proofs/candidates

import big { Nat }
import ./divisors { Divisors, Position }
import ./factoring { Means }
import ./functions { Finite, Function }
import ./numbers { Power, is_less, nat }
import ./primes
import ./proving
import ./theory { is_divisor, is_prime }

pub data Candidate {
  power: Power,
  number: Nat,
  share: Position,  // The function's value at this power, among the target's divisors.
  rank: Size,       // The powers of one prime have the same rank, and a larger prime's is higher.
}

pub data Candidates {
  proved: List<Candidate>,  // In order of rank, and then of exponent.
  unproved: List<Nat>,      // Numbers that would give more candidates if they were proved prime.
}

// Like a Power, but of any size, so that a claim can be about all of them.
pub spec data PrimePower { prime: Int, exponent: Int }

pub spec fn PrimePower.could_contribute(self, function: Function, target: Int) -> Bool {
  is_prime(@prime)
    and @exponent >= 1
    and is_divisor(function.value_at_power(@prime, @exponent), target)
}

pub spec fn PrimePower.is_among(self, candidates: [Candidate]) -> Bool {
  any candidate in candidates {
    candidate.power.base.value() == @prime and candidate.power.exponent == @exponent
  }
}

spec fn PrimePower.has_base_among(self, bases: [Nat]) -> Bool {
  any base in bases { base.value() == @prime }
}

spec fn PrimePower.is_large_with_sum(self, sum: Int) -> Bool {
  is_prime(@prime)
    and @prime >= primes.small_prime_limit
    and @exponent >= 1
    and theory.sum_of_powers(@prime, @exponent) == sum
}

pub spec fn has_every_power(candidates: [Candidate], function: Function, target: Int) -> Bool {
  every power: PrimePower {
    if power.could_contribute(function, target) { power.is_among(candidates) }
  }
}

pub spec fn Candidate.has_right_share(self, function: Function, divisors: Divisors) -> Bool {
  divisors.is_divisor_at(@share)
    and divisors.value_at(@share) == function.value_at_power(@power.base.value(), @power.exponent)
}

pub spec fn has_one_base_per_rank(candidates: [Candidate]) -> Bool {
  every a in candidates {
    every b in candidates {
      if a.rank == b.rank { a.power.base == b.power.base }
    }
  }
}

// Whether these are all the candidates that a search needs, each with its right share and rank.
pub spec fn are_all_for(candidates: [Candidate], function: Function, divisors: Divisors) -> Bool {
  divisors.is_exact()
    and has_every_power(candidates, function, divisors.product())
    and has_one_base_per_rank(candidates)
    and every candidate in candidates { candidate.has_right_share(function, divisors) }
}

pub spec fn are_in_order(candidates: [Candidate]) -> Bool {
  every j in 0..candidates.size {
    candidates[j].number.value() == candidates[j].power.value()
      and every i in 0..j { candidates[i].rank <= candidates[j].rank }
      and every other in candidates {
        if other.power.base.value() < candidates[j].power.base.value() {
          other.rank < candidates[j].rank
        }
      }
  }
}

pub spec fn has_prime_bases(candidates: [Candidate]) -> Bool {
  every candidate in candidates { is_prime(candidate.power.base.value()) }
}

pub fn find(function: Finite, divisors: Divisors, means: Means) -> Candidates {
  // No prime power that could contribute is left out, unless a number is set aside as unproved.
  claim if divisors.is_exact() and result.unproved.is_empty() and proving.decisions_were_right() {
    has_every_power(result.proved, function, divisors.product())
  }

  claim if proving.decisions_were_right() { has_prime_bases(result.proved) }
  claim if divisors.is_exact() {
    every candidate in result.proved { candidate.has_right_share(function, divisors) }
  }

  claim has_one_base_per_rank(result.proved)
  claim are_in_order(result.proved)

  var found = Candidates { proved: [], unproved: [] }
  bases = possible_bases(function, divisors)
  for rank, base in bases {
    invariant every candidate in found.proved { bases.get(candidate.rank) == candidate.power.base }
    invariant every candidate in found.proved {
      candidate.rank < rank and candidate.number.value() == candidate.power.value()
    }

    invariant every j in 0..found.proved.size {
      every i in 0..j { found.proved[i].rank <= found.proved[j].rank }
    }

    invariant if proving.decisions_were_right() { has_prime_bases(found.proved) }
    invariant if divisors.is_exact() {
      every candidate in found.proved { candidate.has_right_share(function, divisors) }
    }

    invariant if divisors.is_exact()
        and found.unproved.is_empty()
        and proving.decisions_were_right() {
      every power: PrimePower {
        if power.could_contribute(function, divisors.product())
            and power.has_base_among(bases[..rank]) {
          power.is_among(found.proved)
        }
      }
    }

    match proving.decide(base, means) {
      :prime => found.proved.append(powers_of(base, rank, function, divisors))
      :unproved => found.unproved.push(base)
      :not_prime => {}
    }
  }

  found
}

// Returns increasing numbers, among which is the prime of every candidate.
fn possible_bases(function: Finite, divisors: Divisors) -> List<Nat> {
  claim every j in 0..result.size {
    every i in 0..j { result[i].value() <= result[j].value() }
  }

  claim every power: PrimePower {
    if divisors.is_exact() and power.could_contribute(function, divisors.product()) {
      power.has_base_among(result)
    }
  }

  var bases = match function {
    // The totient of any power of p is a multiple of p - 1.
    :totient => divisors.values.map(divisor => numbers.plus_one(divisor))

    // Trying each small prime saves taking roots of every high degree.
    :sum => primes.small_primes.map(prime => nat(prime))
      + divisors.values.flat_map(divisor => large_bases_with_sum(divisor))
    :count => panic("the divisor count isn't finite")
  }

  prove every power: PrimePower {
    if divisors.is_exact() and power.could_contribute(function, divisors.product()) {
      power.has_base_among(bases)
    }
  } by {
    if function is :totient {
      totient_base_is_listed(power, divisors)
    } else {
      primes.small_primes_are_right()
      divisors.lists(theory.sum_of_powers(power.prime, power.exponent))
    }
  }

  bases.sort_with((a, b) => is_less(a, b))
  bases.dedup()
  bases
}

// Returns numbers p for which 1 + p + ... + p^e is `sum` for some e. It may leave out small ones.
fn large_bases_with_sum(sum: Nat) -> List<Nat> {
  claim every power: PrimePower {
    if power.is_large_with_sum(sum.value()) { power.has_base_among(result) }
  }

  prove every power: PrimePower {
    if power.is_large_with_sum(sum.value()) {
      power.exponent <= primes.max_large_exponent(sum) and sum.is_odd() == (power.exponent % 2 == 0)
    }
  } by {
    large_exponent_is_tried(power, sum.value())
  }

  var bases: List<Nat> = [numbers.minus_one(sum)]
  for exponent in 2..=primes.max_large_exponent(sum) {
    invariant every power: PrimePower {
      if power.is_large_with_sum(sum.value()) and power.exponent < exponent {
        power.has_base_among(bases)
      }
    }

    // An odd prime's sum has `exponent + 1` odd terms.
    if sum.is_odd() != (exponent % 2 == 0) { continue }

    // The sum lies between p^e and (p + 1)^e, so only its root can be p. That's at least 2.
    power = Power { base: numbers.root(sum, exponent), exponent }
    prove every wanted: PrimePower {
      if wanted.is_large_with_sum(sum.value()) and wanted.exponent == exponent {
        wanted.prime == power.base.value()
      }
    } by {
      root_is_base(wanted.prime, exponent, power.base.value())
    }

    if Function.sum.at_power(power).compare(sum) == 0 { bases.push(power.base) }
  }

  bases
}

fn powers_of(prime: Nat, rank: Size, function: Function, divisors: Divisors) -> List<Candidate> {
  claim every candidate in result { candidate.power.base == prime and candidate.rank == rank }
  claim every candidate in result { candidate.number.value() == candidate.power.value() }
  claim if divisors.is_exact() {
    every candidate in result { candidate.has_right_share(function, divisors) }
  }

  claim every wanted: PrimePower {
    if divisors.is_exact()
        and wanted.prime == prime.value()
        and wanted.could_contribute(function, divisors.product()) {
      wanted.is_among(result)
    }
  }

  proof if divisors.is_exact() { divisors.ends() }
  var found = List<Candidate>(), power = Power { base: prime, exponent: 1 }
  loop {
    invariant if divisors.is_exact() {
      every candidate in found { candidate.has_right_share(function, divisors) }
    }

    invariant every wanted: PrimePower {
      if divisors.is_exact()
          and wanted.prime == prime.value()
          and wanted.could_contribute(function, divisors.product()) {
        wanted.exponent >= power.exponent or wanted.is_among(found)
      }
    }

    value = function.at_power(power)
    prove every wanted: PrimePower {
      if wanted.prime == prime.value() and wanted.exponent >= power.exponent {
        function.value_at_power(wanted.prime, wanted.exponent) >= value.value()
      }
    } by {
      value_grows(function, wanted.prime, power.exponent, wanted.exponent)
    }

    if is_less(divisors.target(), value) { return found }
    if divisors.find(value) is some(share) {
      found.push(Candidate { power: copy power, number: power.number(), share, rank })
    }

    power.exponent += 1
  }
}

// Returns, for each divisor, the indexes of the candidates that have it as their share.
pub fn group_by_share(candidates: [Candidate], divisors: Divisors) -> List<List<Size>> {
  claim every index in 0..candidates.size {
    result.get(candidates[index].share) is some(indexes) and indexes.has(index)
  }

  var groups = List.filled(divisors.values.size, List<Size>())
  for index, candidate in candidates { groups[candidate.share].push(index) }
  groups
}
