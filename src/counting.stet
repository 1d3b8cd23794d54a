// Counts the solutions without listing them.
part proofs/counting

import big { Nat }
import ./candidates { Candidate, PrimePower }
import ./divisors { Divisors, Position }
import ./functions { Function }
import ./numbers { one, zero }
import ./theory { Wholes, is_divisor }

// More ways to make the divisor at a position.
type Gain = (Position, Nat)

// Returns how many ways there are to choose candidates, at most one for each prime, whose shares
// multiply to the target.
pub fn count(divisors: Divisors, found: [Candidate]) -> Nat {
  // No solution goes uncounted.
  claim every function: Function {
    if candidates.are_all_for(found, function, divisors) {
      function.has_at_most(result.value(), divisors.product())
    }
  } by {
    solutions_are_made(function, divisors, found, result.value())
  }

  spec is_exact = divisors.is_exact()
    and every candidate in found { divisors.is_divisor_at(candidate.share) }
  proof if is_exact { divisors.ends() }

  // How many ways there are to make each divisor from the primes so far.
  var ways = List.filled(divisors.values.size, zero)
  ways[0] = one

  groups = found.chunks_by(candidate => candidate.rank)
  for done, powers in groups {
    invariant if is_exact { counts_all(ways, [], divisors, groups[..done], []) }

    // The gains are added afterward, so that no power builds on another of the same prime.
    var gains = List<Gain>()
    for at, candidate in powers {
      invariant if is_exact {
        counts_all(ways, gains, divisors, groups[..done], powers[..at])
      }

      spec earlier = gains
      list_gains(edit gains, ways, divisors, candidate.share)
      proof if is_exact {
        counts_one_more_power(ways, earlier, gains, divisors, groups[..done], powers, at)
      }
    }

    add_gains(edit ways, gains)
  }

  ways[divisors.whole()]
}

// Adds to `gains` the ways to make each divisor that end with this share.
fn list_gains(edit gains: List<Gain>, ways: [Nat], divisors: Divisors, share: Position) {
  claim if divisors.is_divisor_at(share) { has_gained(old gains, gains, ways, divisors, share) }

  rests = divisors.dividing(divisors.whole() - share)
  for at, rest in rests {
    invariant every position in 0..divisors.values.size {
      gain_at(gains, position)
        >= gain_at(old gains, position)
          + if any done in rests[..at] { done == position - share } {
            ways_at(ways, position - share)
          } else {
            0
          }
    }

    if not ways[rest].is_zero() { gains.push((rest + share, ways[rest])) }
  }

  prove every d in 1..=divisors.product() {
    if divisors.is_divisor_at(share) and is_divisor(d, divisors.product()) {
      has_gained_at(d, old gains, gains, ways, divisors, share)
    }
  } by {
    if is_divisor(divisors.value_at(share), d) { rest_is_visited(divisors, share, d) }
  }
}

fn add_gains(edit ways: [Nat], gains: [Gain]) {
  claim every position in 0..ways.size {
    ways[position].value() == (old ways)[position].value() + gain_at(gains, position)
  }

  for (position, gain) in gains { ways[position] = ways[position].add(gain) }
}
