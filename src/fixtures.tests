// Inputs that several tests share, and a search that's set up for the tests of its later stages.
import ./candidates { Candidate }
import ./divisors { Divisors }
import ./factoring { Means }
import ./functions { Finite }
import ./model
import ./numbers { nat }
import ./shortlist { Shortlist }

pub const max_scanned_target = 1500
pub const finite_functions: List<Finite> = [:totient, :sum]

// With no effort, a product of these can't be split, and the last can't be proved prime.
pub const hard_primes: List<Text> = [
  "4294967311", "67280421310721", "1000000000000000000000000000057",
]

pub type Exponent = Int where 0 <= it <= 2

pub fn divisors_of(target: Int) -> Divisors {
  Divisors(factoring.proved(factoring.factor(nat(target), Means { effort: 0 })))
}

pub fn candidates_of(function: Finite, divisors: Divisors) -> List<Candidate> {
  candidates.find(function, divisors, Means { effort: 0 }).proved
}

// Returns the solutions for each target up to `max_scanned_target`, found by scanning a range. No
// number is above its divisor sum, and none below 10^12 is as much as 7 times its totient.
pub fn scan(function: Finite) -> Map<Int, List<Int>> {
  match function {
    :totient => model.by_totient(7 * max_scanned_target)
    :sum => model.by_divisor_total(max_scanned_target, d => d)
    :count => panic("the divisor count isn't finite")
  }
}

// Checks a shortlist that was filled by a search. `solutions` are all those in the range, in order.
pub fn expect_nearest(take shortlist: Shortlist, room: Size, solutions: [Int]) {
  nearest = if shortlist.end is :smallest { copy solutions } else { solutions.reversed() }
  finds = shortlist.into_stack().reversed()
  expect finds.size >= min(room, solutions.size)
  expect finds.map(find => find.number) == nearest.first_items(finds.size).map(n => nat(n))
  for find in finds {
    expect numbers.product(find.powers) == find.number and find.doubt is none
  }
}
