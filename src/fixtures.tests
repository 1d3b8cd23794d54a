// Sets up a search for the tests of its later stages.
import ./candidates { Candidate }
import ./divisors { Divisors }
import ./factoring { Means }
import ./functions { Finite }
import ./model
import ./numbers { nat }

pub const max_scanned_target = 1500
pub const finite_functions: List<Finite> = [:totient, :sum]

pub fn divisors_of(target: Int) -> Divisors {
  Divisors(factoring.proved(factoring.factor(nat(target), Means { effort: 0 })))
}

pub fn candidates_of(function: Finite, divisors: Divisors) -> List<Candidate> {
  candidates.find(function, divisors, Means { effort: 0 }).proved
}

// Returns the solutions for each target up to `max_scanned_target`, found by scanning a range. No
// number is above its divisor sum, and none below 10^12 is as much as 7 times its totient.
pub fn scan(function: Finite) -> Map<Int, List<Int>> {
  match function {
    :totient => model.by_totient(7 * max_scanned_target)
    :sum => model.by_divisor_total(max_scanned_target, d => d)
    :count => panic("the divisor count isn't finite")
  }
}
