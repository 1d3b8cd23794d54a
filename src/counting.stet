// Counts the solutions without listing them.
import big { Nat }
import ./candidates { Candidate }
import ./divisors { Divisors, Position }
import ./numbers { one, zero }

// Returns how many ways there are to choose candidates, at most one for each prime, whose shares
// multiply to the target.
pub fn count(divisors: Divisors, candidates: [Candidate]) -> Nat {
  // How many ways there are to make each divisor from the primes so far.
  var ways = List.filled(divisors.values.size, zero)
  ways[0] = one

  for powers in candidates.chunks_by(candidate => candidate.rank) {
    // The gains are added afterward, so that no power builds on another of the same prime.
    var gains = List<(Position, Nat)>()
    for candidate in powers {
      for rest in divisors.dividing(divisors.whole() - candidate.share) {
        if not ways[rest].is_zero() { gains.push((rest + candidate.share, ways[rest])) }
      }
    }

    for (position, gain) in gains { ways[position] = ways[position].add(gain) }
  }

  ways[divisors.whole()]
}
