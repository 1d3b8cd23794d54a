// Explains why a target has no solution, or none in a range.
import big { Nat }
import ./candidates { Candidate }
import ./divisors { Divisors }
import ./functions { Function }
import ./numbers { one }
import ./ranges { Range }
import ./theory { Whole }

// Returns a reason that needs no factoring, so it settles a target of any size.
pub fn at_a_glance(function: Function, target: Nat) -> Text? {
  claim if result is not none { function.never_gives(target.value()) }
  claim if result is none { target.value() > 0 }

  prove every n: Whole {
    if function.is_solution(n.value, target.value()) {
      target.value() > 0
        and (function is not :totient or target.value() == 1 or target.value() % 2 == 0)
    }
  } by {
    theory.totient_is_even_past_two(n.value)
  }

  proof target.equals_by_value(one)
  if target.is_zero() {
    return "The {function.noun} of a positive integer is at least 1."
  }

  if function is :totient and target.is_odd() and target != one {
    return "The totient of 1 or 2 is 1, and every other totient is even."
  }

  none
}

// Returns true if the range is on the wrong side of the target. No number is below its totient or
// its divisor count, or above its divisor sum.
pub fn rules_out_range(function: Function, target: Nat, range: Range) -> Bool {
  claim every n: Whole {
    if result and range.holds(n.value) { not function.is_solution(n.value, target.value()) }
  } by {
    theory.values_flank_number(n.value)
  }

  match function {
    :totient | :count => range.ends_below(target)
    :sum => range.starts_above(target)
  }
}

// Returns lines that say where the search failed. It has to have found nothing, with every branch
// resolved.
pub fn after_search(function: Function, divisors: Divisors, candidates: [Candidate]) -> List<Text> {
  noun = function.noun
  target = divisors.target()
  var lines: List<Text> = ["A number's {noun} is the product of those of its prime powers."]
  if candidates.is_empty() {
    lines.push("No prime power has a {noun} that divides {target}.")
    return lines
  }

  lines.push("Only these prime powers have a {noun} that divides {target}:")
  for candidate in candidates {
    lines.push("  {candidate.power.text()} gives {divisors.values[candidate.share]}")
  }

  // Any prime in the target would do, and the one with the fewest suppliers is quickest to follow.
  scarce = divisors.factors.min_by(factor => suppliers(factor.base, divisors, candidates).size)
    else panic("the target 1 has a solution")
  sources = suppliers(scarce.base, divisors, candidates)
  if sources.is_empty() {
    lines.push("None of them gives a multiple of {scarce.base}, which the target is.")
    return lines
  }

  lines.push("A solution needs one that gives a multiple of {scarce.base}, but each is a dead end:")
  for candidate in sources {
    left = divisors.values[divisors.whole() - candidate.share]
    lines.push("  {candidate.power.text()} leaves {left}, which the other primes can't make")
  }

  lines
}

fn suppliers(prime: Nat, divisors: Divisors, candidates: [Candidate]) -> List<Candidate> {
  candidates.filter(candidate => numbers.divides(prime, divisors.values[candidate.share]))
}
