// Answers one question from start to end, and prints the answer as it goes.
//
// Only the lines that hold answers begin with a digit, so that a script can pick them out.
import big { Nat }
import ./candidates { Candidate }
import ./checker { Checker }
import ./counting
import ./divisors { Divisors }
import ./factoring { Effort, Factor, Means }
import ./functions { Function }
import ./numbers { is_less, nat, one, product_text }
import ./reasons
import ./search { Search }
import ./verdicts { Extent, Gap, Verdict }

pub data Budget { limit: Size?, effort: Effort, max_divisors: Size }

pub fn invert(function: Function, target: Nat, budget: Budget) -> Verdict {
  if reasons.at_a_glance(function, target) is some(reason) {
    return rule_out(function.noun, target, reason)
  }

  factors = factor_target(function.noun, target, budget.effort)
  var gaps = verdicts.factoring_gaps(factors)
  divisors = list_divisors(factors, budget, edit gaps) else return conclude(gaps, :nothing_found)

  known_primes = factoring.proved(factors).map(power => power.base)
  found = candidates.find(function, divisors, Means { effort: budget.effort, known_primes })
  for number in found.unproved { gaps.push(:unproved_candidate(number)) }

  total = counting.count(divisors, found.proved)
  if total.is_zero() {
    if gaps.is_empty() {
      for line in reasons.after_search(function, divisors, found.proved) { Console.print(line) }
    }

    return conclude(gaps, :nothing_found)
  }

  Console.print("Found {total} {if total == one { "solution" } else { "solutions" }}.")
  extent = print_solutions(Checker(function, target), divisors, found.proved, total, budget.limit)
  conclude(gaps, extent)
}

fn heading(noun: Str, target: Nat) -> Text { "Numbers whose {noun} is {target}" }

fn rule_out(noun: Str, target: Nat, reason: Str) -> Verdict {
  Console.print(heading(noun, target))
  Console.print(reason)
  conclude([], :nothing_found)
}

// Also prints the heading, which shows the factors.
fn factor_target(noun: Str, target: Nat, effort: Effort) -> List<Factor> {
  factors = factoring.factor(target, Means { effort })
  factored = product_text(factors.map(factor => factor.power))
  Console.print(heading(noun, target) + if factored == "{target}" { "" } else { " = {factored}" })
  factors
}

fn list_divisors(factors: [Factor], budget: Budget, edit gaps: List<Gap>) -> Divisors? {
  powers = factors.map(factor => factor.power)
  count = divisors.count(powers)
  if is_less(nat(budget.max_divisors), count) {
    gaps.push(:too_many_divisors(count))
    return none
  }

  Divisors(powers)
}

fn print_solutions(
  take checker: Checker,
  divisors: Divisors,
  candidates: [Candidate],
  total: Nat,
  limit: Size?,
) -> Extent {
  if limit == 0 { return :stopped_at_limit }  // Setting up a search takes longer than counting.

  var search = Search(divisors, candidates), shown = 0
  while search.next() is some(powers) {
    if limit == shown { return :stopped_at_limit }
    number = checker.accept(powers) else panic("the search proposed a wrong answer")
    Console.print("{number} = {product_text(powers)}")
    shown += 1
  }

  if nat(shown) != total { panic("the search and the count disagree") }
  :all_found
}

fn conclude(gaps: [Gap], extent: Extent) -> Verdict {
  for line in verdicts.closing_lines(gaps, extent) { Console.print(line) }
  verdicts.judge(gaps, extent)
}
