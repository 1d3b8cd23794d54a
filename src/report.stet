// Answers one question from start to end, and prints the answer as it goes.
//
// This file has the steps of each kind of question, and the claims that a user relies on. The loops
// that print a list are in report_lists.stet and report_ranges.stet, and the wording of a line is
// in report_lines.stet.
part proofs/report, report_lines, report_lists, report_ranges, report_terms

import big { Nat }
import io
import ./assembly { Assembler }
import ./candidates { Candidate }
import ./checker { Checker, PatternChecker }
import ./range_search { RangeSearch }
import ./counting
import ./cuts { Count, Cut }
import ./divisors { Divisors }
import ./factoring { Effort, Factor, Means, is_fully_factored, powers_of }
import ./functions { Finite, Function }
import ./limits
import ./listing { Listing, Source }
import ./numbers { Power, is_less, nat, one, product_text }
import ./output { flush_or_fail, flush_quietly, is_all_sent, print_now }
import ./patterns { Pattern, Patterns }
import ./products { Product }
import ./proving { decisions_were_right }
import ./ranges { End, Range }
import ./reasons
import ./ordered_search { OrderedSearch }
import ./shortlist { Find }
import ./smallest { Example }
import ./theory { Whole, Wholes, is_pattern_for }
import ./verdicts { Extent, Gap, Verdict, has_no_unsplit_factor }

pub data Budget { cut: Cut, effort: Effort, max_divisors: Size }

// Answers `totient` or `sum`, with or without a range.
pub fn invert(function: Finite, target: Product, range: Range, budget: Budget) -> Verdict {
  spec query = Query { function, target: target.number, range }

  // Every answer gives exactly the target, lies in the range, and comes with its factorization.
  claim before print_solution(number, powers) {
    range.holds(number.value())
      and if decisions_were_right() { is_right_answer(function, target.number, number, powers) }
  }

  // Every answer appears once, in increasing order.
  claim before print_solution(number, _) {
    every print_solution(earlier, _) returned _ { earlier.value() < number.value() }
  }

  // Nothing is missing from a list that's called complete.
  claim if succeeds and result is :complete {
    not decisions_were_right() or query.was_printed_whole()
  }

  // What's said of a range is true, and so is what's said under --last.
  claim if succeeds and decisions_were_right() and (range.is_bounded() or budget.cut is :last(_)) {
    query.bears_out(result, budget.cut)
  }

  claim if succeeds and result is :empty_range and decisions_were_right() { query.is_empty() }

  // A range that's plainly empty is settled without so much as factoring the target.
  claim if query.is_plainly_empty() {
    factor_target never called
      and succeeds
      and result == if reasons.at_a_glance returned some(_) { :no_solution } else { :empty_range }
  }

  // It says that there's no solution only if there is none.
  claim if succeeds and result is :no_solution and decisions_were_right() {
    function.never_gives(target.value())
  }

  // With every branch resolved, there are no more solutions than it says that it found.
  claim every print_total(total, scope) returned _ {
    fails
      or scope is :range
      or result is :unresolved
      or not decisions_were_right()
      or function.has_at_most(total.value(), target.value())
  }

  // A reason that says "only these prime powers" is given all of them.
  claim before reasons.after_search(asked, divisors, found) {
    asked == function
      and divisors.product() == target.value()
      and if decisions_were_right() {
        candidates.are_all_for(found, function, divisors) and candidates.has_prime_bases(found)
      }
  }

  // It holds no more divisors than --max-divisors, and no more than 100 digits for each of those.
  claim before Divisors.new(powers) {
    count = divisors.count(powers).value()
    count <= budget.max_divisors
      and count * decimal(numbers.product_value(powers)).size <= 100 * budget.max_divisors
  }

  // A final verdict has a reason that needs no search, or a search with every branch resolved.
  claim if succeeds and result.is_final() {
    reasons.at_a_glance returned some(_)
      or query.is_plainly_empty()
      or (any factor_target returned factors { is_fully_factored(factors) }
        and any candidates.find returned found { found.unproved.is_empty() })
  }

  claim before print_solutions(cut: cut) { cut == budget.cut }
  claim if succeeds { budget.cut.allows(print_solution.calls.size) }
  claim if succeeds and result is :complete {
    print_solutions returned :all_found or print_range returned :all_found
  }

  claim if succeeds {
    (result is :unresolved)
      == (has_gap_in_divisors()
        or any candidates.find returned found { not found.unproved.is_empty() })
  }

  // The limit is blamed only if it left something out.
  claim before conclude(_, extent) {
    (extent is :stopped_at_limit)
        == (print_solutions returned :stopped_at_limit or print_range returned :stopped_at_limit)
      and budget.cut.could_give(extent)
  }

  // A target that's written out in primes is never said to have a factor that wasn't split.
  claim before conclude(gaps, _) {
    if is_given_in_primes(target) { has_no_unsplit_factor(gaps) }
  }

  // No line is held back when a stage of the work begins, or while its memory is freed.
  claim before Divisors.new(_) { is_all_sent() }
  claim before OrderedSearch.new(_, _) { is_all_sent() }
  claim before RangeSearch.new(_, _, _) { is_all_sent() }
  claim before conclude(_, extent) { extent is :nothing_found or is_all_sent() }
  claim if succeeds { is_all_sent() }

  // It ends with a verdict, unless its output was lost.
  claim if succeeds {
    conclude.calls.size == 1 and last conclude returned verdict and verdict == result
  } else {
    flush_or_fail failed _ and conclude never called
  }

  if rule_out(function, target.number, range) is some(verdict) { return verdict }

  factors = factor_target(function, target, range, budget.effort)
  var gaps = verdicts.factoring_gaps(factors)
  if limits.find_excess(function, target.number, factors, budget.max_divisors) is some(excess) {
    return conclude(gaps + [excess], :nothing_found)
  }

  divisors = Divisors(powers_of(factors))
  known_primes = factoring.proved(factors).map(power => power.base)
  found = candidates.find(function, divisors, Means { effort: budget.effort, known_primes })
  for number in found.unproved { gaps.push(:unproved_candidate(number)) }

  total = counting.count(divisors, found.proved)
  prove if gaps.is_empty() and decisions_were_right() {
    candidates.are_all_for(found.proved, function, divisors)
  }

  prove if gaps.is_empty() and decisions_were_right() {
    function.has_at_most(total.value(), target.value())
  }

  if total.is_zero() {
    proof functions.none_if_none_counted(function, target.value())
    if gaps.is_empty() {
      for line in reasons.after_search(function, divisors, found.proved) { Console.print(line) }
    }

    return conclude(gaps, :nothing_found)
  }

  if not range.is_bounded() { print_total(total, :all_numbers) }
  if range.is_bounded() or (budget.cut is :last(most) and is_less(nat(most), total)) {
    source: Source = :candidates(RangeSearch(function, divisors, found.proved))
    extent =
      print_range(Query { function, target: target.number, range }, source, budget, edit gaps)
    return conclude(gaps, extent)
  }

  extent = print_solutions(function, target.number, divisors, found.proved, total, budget.cut)
  conclude(gaps, extent)
}

// Answers `count` with no range, by the smallest example and the patterns.
pub fn invert_count(target: Product, budget: Budget) -> Verdict {
  // The example gives exactly the target, and if it's called the smallest, then it is.
  claim (print_example called) == (target.value() > 1)
  claim before print_example(example, is_smallest) {
    theory.divisor_count(example.value()) == target.value()
      and if is_smallest and decisions_were_right() { example.is_least_with(target.value()) }
  }

  // Every pattern gives exactly the target.
  claim before print_pattern(pattern) { is_pattern_for(pattern.parts(), target.value()) }

  // Every pattern appears once, in dictionary order.
  claim before print_pattern(pattern) {
    every print_pattern(earlier) returned _ { earlier.parts() < pattern.parts() }
  }

  // Nothing is missing from a list that's called complete.
  claim if succeeds and result is :complete and target.number != one {
    not decisions_were_right()
      or (printed_every_pattern(target.number) and covered_every_number(target.number))
  }

  claim if succeeds and result is :complete and target.number != one {
    any factor_target returned factors { is_fully_factored(factors) }
      and print_patterns returned :all_found
  }

  claim (succeeds and result is :no_solution) == (target.value() == 0)
  claim if succeeds and result is :complete and target.number == one {
    Console.print("1 = 1") called
  }

  // It holds no more divisors than --max-divisors.
  claim before Divisors.new(powers) { divisors.count(powers).value() <= budget.max_divisors }

  claim before print_patterns(cut: cut) { cut == budget.cut }
  claim if budget.cut is :counted { succeeds and result is not :complete }
  claim if succeeds { (result is :unresolved) == has_gap_in_divisors() }

  // The limit is blamed only if it left something out.
  claim before conclude(_, extent) {
    (extent is :stopped_at_limit)
      == ((budget.cut is :counted and target.value() > 0)
        or print_patterns returned :stopped_at_limit)
  }

  // A target that's written out in primes is never said to have a factor that wasn't split.
  claim before conclude(gaps, _) {
    if is_given_in_primes(target) { has_no_unsplit_factor(gaps) }
  }

  // No line is held back when a stage of the work begins, or while its memory is freed.
  claim before find_example(_, _) { is_all_sent() }
  claim before Divisors.new(_) { is_all_sent() }
  claim before print_patterns(_, _, _) { is_all_sent() }
  claim if succeeds { is_all_sent() }

  // It ends with a verdict, unless its output was lost.
  claim if succeeds {
    conclude.calls.size == 1 and last conclude returned verdict and verdict == result
  } else {
    flush_or_fail failed _ and conclude never called
  }

  if rule_out(:count, target.number, Range {}) is some(verdict) { return verdict }

  factors = factor_target(:count, target, Range {}, budget.effort)
  gaps = verdicts.factoring_gaps(factors)

  // Any other target is above 1, which is slow to prove without this step.
  proof target.number.equals_by_value(one)

  // Only 1 has one divisor. It has no primes to make a pattern of, so it's listed as a solution,
  // and there's nothing to search for or to check.
  if target.number == one {
    print_total(one, :all_numbers)
    if budget.cut is :counted { return conclude(gaps, :stopped_at_limit) }
    Console.print("1 = 1")  // As `print_solution` would word it.
    return conclude(gaps, :all_found)
  }

  print_example(find_example(factors, target.number), gaps.is_empty())
  if budget.cut is :counted { return conclude(gaps, :stopped_at_limit) }

  if limits.find_excess(:count, target.number, factors, budget.max_divisors) is some(excess) {
    return conclude(gaps + [excess], :nothing_found)
  }

  divisors = Divisors(powers_of(factors))
  print_now("These are their patterns, for any different primes p1, p2 and so on:")
  extent = print_patterns(target.number, divisors, budget.cut)
  conclude(gaps, extent)
}

// Answers `count` with a range. That has a top, so there are finitely many solutions to list.
pub fn invert_count_in(target: Product, range: Range, budget: Budget) -> Verdict {
  spec query = Query { function: :count, target: target.number, range }

  // Every answer gives exactly the target, lies in the range, and comes with its factorization.
  claim before print_solution(number, powers) {
    range.holds(number.value())
      and if decisions_were_right() { is_right_answer(:count, target.number, number, powers) }
  }

  // Every answer appears once, in increasing order.
  claim before print_solution(number, _) {
    every print_solution(earlier, _) returned _ { earlier.value() < number.value() }
  }

  // What's said of the range is true.
  claim if succeeds and decisions_were_right() { query.bears_out(result, budget.cut) }

  // A range that's plainly empty is settled without so much as factoring the target.
  claim if query.is_plainly_empty() {
    factor_target never called and succeeds and result is :empty_range
  }

  claim (succeeds and result is :no_solution) == (target.value() == 0)
  claim if succeeds { budget.cut.allows(print_solution.calls.size) }
  claim if succeeds {
    (result is :unresolved) == (has_gap_in_divisors() or met_a_doubt())
  }

  // The option that's blamed is the one that was given.
  claim before conclude(_, extent) { budget.cut.could_give(extent) }

  // A target that's written out in primes is never said to have a factor that wasn't split.
  claim before conclude(gaps, _) {
    if is_given_in_primes(target) { has_no_unsplit_factor(gaps) }
  }

  // No line is held back when the search begins, or while its memory is freed.
  claim before print_range(_, _, _, _) { is_all_sent() }
  claim if succeeds { is_all_sent() }

  // It ends with a verdict, unless its output was lost.
  claim if succeeds {
    conclude.calls.size == 1 and last conclude returned verdict and verdict == result
  } else {
    flush_or_fail failed _ and conclude never called
  }

  if rule_out(:count, target.number, range) is some(verdict) { return verdict }

  factors = factor_target(:count, target, range, budget.effort)
  var gaps = verdicts.factoring_gaps(factors)
  if limits.find_excess(:count, target.number, factors, budget.max_divisors) is some(excess) {
    return conclude(gaps + [excess], :nothing_found)
  }

  top = range.to else panic("a divisor count's range has a top")
  source: Source = :any_primes(Assembler(target.number, top))
  extent =
    print_range(Query { function: :count, target: target.number, range }, source, budget, edit gaps)
  conclude(gaps, extent)
}

// Gives the whole answer, if the target or its range can be ruled out with no factoring. A target's
// own reason comes first.
fn rule_out(function: Function, target: Nat, range: Range) -> Verdict? {
  reason = reasons.at_a_glance(function, target)
  if reason is none and not reasons.rules_out_range(function, target, range) { return none }

  Console.print(heading(function, target))
  print_bounds(range)
  line = reason else return conclude([], :none_in_range)
  Console.print(line)
  conclude([], :nothing_found)
}

// Also prints the heading, which shows the factors, and the range.
fn factor_target(
  function: Function,
  target: Product,
  range: Range,
  effort: Effort,
) -> List<Factor> {
  claim numbers.product_value(powers_of(result)) == target.value()
  claim if is_fully_factored(result) and decisions_were_right() {
    numbers.is_factorization(powers_of(result))
  }

  claim if is_given_in_primes(target) {
    every factor in result { factor.primality is not :not_prime }
  }

  factors = factoring.factor_product(target.powers, effort)
  print_now(factored_heading(function, target.number, powers_of(factors)))
  print_bounds(range)
  factors
}

fn find_example(factors: [Factor], target: Nat) -> Example {
  spec powers = powers_of(factors)
  claim theory.divisor_count(result.value()) == target.value()
  claim if numbers.is_factorization(powers) { result.is_least_with(numbers.product_value(powers)) }

  example = smallest.find(powers_of(factors))
  if not checker.has_count(example.pattern, target) { panic("the example is wrong") }
  proof theory.parts_multiply_to_count(example.primes, example.pattern.parts())
  example
}
