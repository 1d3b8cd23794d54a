// Answers one question from start to end, and prints the answer as it goes.
//
// Only solutions begin with a digit, and only patterns with p1, so that a script can pick them out.
import big { Nat }
import io
import ./candidates { Candidate }
import ./checker { Checker, PatternChecker }
import ./counting
import ./divisors { Divisors }
import ./factoring { Effort, Factor, Means }
import ./functions { Function }
import ./numbers { Power, is_less, nat, one, product_text }
import ./patterns { Patterns }
import ./reasons
import ./search { Search }
import ./smallest
import ./verdicts { Extent, Gap, Verdict }

pub data Budget { limit: Size?, effort: Effort, max_divisors: Size }

spec fn is_fully_factored(factors: [Factor]) -> Bool {
  every factor in factors { factor.primality is :prime }
}

// Whether a factor of the target was left in doubt, or its divisors were too many to list.
spec fn has_gap_in_divisors() -> Bool {
  (last factor_target returned factors and not is_fully_factored(factors))
    or list_divisors returned none
}

pub fn invert(function: Function, target: Nat, budget: Budget) -> Verdict {
  // A final verdict has a reason that needs no search, or a search with every branch resolved.
  claim if result.is_final() {
    reasons.at_a_glance returned some(_)
      or (any factor_target returned factors { is_fully_factored(factors) }
        and any candidates.find returned found { found.unproved.is_empty() })
  }

  claim if result is :complete { print_solutions returned :all_found }
  claim (result is :unresolved)
    == (has_gap_in_divisors()
      or any candidates.find returned found { not found.unproved.is_empty() })

  // The limit is blamed only if it left something out.
  claim before conclude(_, extent) {
    (extent is :stopped_at_limit) == (print_solutions returned :stopped_at_limit)
  }

  claim conclude.calls.size == 1 and last conclude returned verdict and verdict == result

  if reasons.at_a_glance(function, target) is some(reason) {
    return rule_out(function.noun, target, reason)
  }

  factors = factor_target(function.noun, target, budget.effort)
  var gaps = verdicts.factoring_gaps(factors)
  divisors = list_divisors(factors, budget, edit gaps) else return conclude(gaps, :nothing_found)

  known_primes = factoring.proved(factors).map(power => power.base)
  found = candidates.find(function, divisors, Means { effort: budget.effort, known_primes })
  for number in found.unproved { gaps.push(:unproved_candidate(number)) }

  total = counting.count(divisors, found.proved)
  if total.is_zero() {
    if gaps.is_empty() {
      for line in reasons.after_search(function, divisors, found.proved) { Console.print(line) }
    }

    return conclude(gaps, :nothing_found)
  }

  Console.print("Found {total} {if total == one { "solution" } else { "solutions" }}.")
  extent = print_solutions(Checker(function, target), divisors, found.proved, total, budget.limit)
  conclude(gaps, extent)
}

pub fn invert_count(target: Nat, budget: Budget) -> Verdict {
  claim if result is :complete and target != one {
    any factor_target returned factors { is_fully_factored(factors) }
      and print_patterns returned :all_found
  }

  claim (result is :no_solution) == (target.value() == 0)
  claim if result is :complete and target == one { Console.print("1 = 1") called }
  claim if budget.limit == 0 { result is not :complete }
  claim (result is :unresolved) == has_gap_in_divisors()

  // The limit is blamed only if it left something out.
  claim before conclude(_, extent) {
    (extent is :stopped_at_limit)
      == ((budget.limit == 0 and target.value() > 0) or print_patterns returned :stopped_at_limit)
  }

  claim conclude.calls.size == 1 and last conclude returned verdict and verdict == result

  noun = "divisor count"
  if target.is_zero() { return rule_out(noun, target, reasons.for_zero(noun)) }

  factors = factor_target(noun, target, budget.effort)
  var gaps = verdicts.factoring_gaps(factors)
  if target == one {
    Console.print("Found 1 solution.")
    if budget.limit == 0 { return conclude(gaps, :stopped_at_limit) }
    Console.print("1 = 1")
    return conclude(gaps, :all_found)
  }

  print_example(factors, target)
  if budget.limit == 0 { return conclude(gaps, :stopped_at_limit) }

  divisors = list_divisors(factors, budget, edit gaps) else return conclude(gaps, :nothing_found)
  Console.print("These are their patterns, for any different primes p1, p2 and so on:")
  extent = print_patterns(PatternChecker(target), divisors, budget.limit)
  conclude(gaps, extent)
}

fn heading(noun: Str, target: Nat) -> Text { "Numbers whose {noun} is {target}" }

fn rule_out(noun: Str, target: Nat, reason: Str) -> Verdict {
  Console.print(heading(noun, target))
  Console.print(reason)
  conclude([], :nothing_found)
}

// Also prints the heading, which shows the factors.
fn factor_target(noun: Str, target: Nat, effort: Effort) -> List<Factor> {
  factors = factoring.factor(target, Means { effort })
  factored = product_text(factors.map(factor => factor.power))
  Console.print(heading(noun, target) + if factored == "{target}" { "" } else { " = {factored}" })
  factors
}

fn list_divisors(factors: [Factor], budget: Budget, edit gaps: List<Gap>) -> Divisors? {
  spec divisor_count = divisors.count(factors.map(factor => factor.power))
  claim (result is none) == (divisor_count.value() > budget.max_divisors)
  claim gaps
    == if result is none { old gaps + [:too_many_divisors(divisor_count)] } else { old gaps }

  powers = factors.map(factor => factor.power)
  count = divisors.count(powers)
  if is_less(nat(budget.max_divisors), count) {
    gaps.push(:too_many_divisors(count))
    return none
  }

  Divisors(powers)
}

fn print_solutions(
  take checker: Checker,
  divisors: Divisors,
  candidates: [Candidate],
  total: Nat,
  limit: Size?,
) -> Extent {
  // It prints what the checker accepts, and nothing else.
  claim before Console.print(line) {
    last Checker.accept(_, powers) returned some(number) and line == solution_line(number, powers)
  }

  claim before Console.print(_) { Console.print.calls.size + 1 == Checker.accept.calls.size }
  claim before Console.print(_) { limit is not some(most) or Console.print.calls.size < most }
  claim result is not :nothing_found
  claim if result is :all_found {
    last Search.next returned none and Console.print.calls.size == total.value()
  }

  claim if result is :stopped_at_limit {
    limit is some(most)
      and Console.print.calls.size == most
      and (most == 0 or last Search.next returned some(_))
  }

  if limit == 0 { return :stopped_at_limit }  // Setting up a search takes longer than counting.

  var search = Search(divisors, candidates), shown = 0
  while search.next() is some(powers) {
    if limit == shown { return :stopped_at_limit }
    number = checker.accept(powers) else panic("the search proposed a wrong answer")
    Console.print(solution_line(number, powers))
    shown += 1
  }

  if nat(shown) != total { panic("the search and the count disagree") }
  :all_found
}

fn solution_line(number: Nat, powers: [Power]) -> Text { "{number} = {product_text(powers)}" }

fn print_example(factors: [Factor], target: Nat) {
  example = smallest.find(factors.map(factor => factor.power))
  if not checker.has_count(example.pattern, target) { panic("the example is wrong") }
  is_sure = verdicts.factoring_gaps(factors).is_empty()
  description = if is_sure { "The smallest is" } else { "The smallest that was found is" }
  Console.print("There are infinitely many. {description}:")
  Console.print(example.text())
}

fn print_patterns(take checker: PatternChecker, divisors: Divisors, limit: Size?) -> Extent {
  // It prints what the checker accepts, and nothing else.
  claim before Console.print(line) {
    last PatternChecker.accept(_, pattern) returned true and line == pattern.text()
  }

  claim before Console.print(_) {
    Console.print.calls.size + 1 == PatternChecker.accept.calls.size
  }

  claim before Console.print(_) { limit is not some(most) or Console.print.calls.size < most }
  claim Console.print.calls.size + 1 == Patterns.next.calls.size
  claim result is not :nothing_found
  claim if result is :all_found { last Patterns.next returned none }
  claim if result is :stopped_at_limit {
    limit is some(most) and Console.print.calls.size == most and last Patterns.next returned some(_)
  }

  var patterns = Patterns(divisors), shown = 0
  while patterns.next() is some(pattern) {
    if limit == shown { return :stopped_at_limit }
    if not checker.accept(pattern) { panic("the search proposed a wrong pattern") }
    Console.print(pattern.text())
    shown += 1
  }

  :all_found
}

fn conclude(gaps: [Gap], extent: Extent) -> Verdict {
  claim result == verdicts.judge(gaps, extent)
  claim io.printed() == verdicts.closing_lines(gaps, extent).flat_map(line => "{line}\n".bytes)

  for line in verdicts.closing_lines(gaps, extent) { Console.print(line) }
  verdicts.judge(gaps, extent)
}
