// Prints the solutions that lie in a range, or the largest of them.
part of report

// With a top to the range, a divisor count has finitely many solutions, so they can be listed.
pub fn invert_count_in(range: Range, target: Nat, budget: Budget) -> Verdict {
  noun = Function.count.noun
  if target.is_zero() { return rule_out(noun, target, range, reasons.for_zero(noun)) }

  factors = factor_target(noun, target, range, budget.effort)
  var gaps = verdicts.factoring_gaps(factors)
  if has_too_many_divisors(factors, budget, edit gaps) { return conclude(gaps, :nothing_found) }

  top = range.to else panic("a divisor count's range has a top")
  source: Source = :any_primes(Assembler(target, top))
  extent = print_range(:count, target, source, range, budget, edit gaps)
  conclude(gaps, extent)
}

fn print_range(
  function: Function,
  target: Nat,
  take source: Source,
  range: Range,
  budget: Budget,
  edit gaps: List<Gap>,
) -> Extent {
  // To count the solutions is to use them all.
  wanted = budget.last else if budget.limit == 0 { none } else { budget.limit }
  end: End = if budget.last is none { :smallest } else { :largest }
  var listing = Listing(source, range, end, budget.effort, wanted)
  var checker = Checker(function, target)
  extent = if budget.last is some(most) {
    print_last(edit listing, edit checker, range, most)
  } else if budget.limit == 0 {
    print_count(edit listing, edit checker, range)
  } else {
    print_first(edit listing, edit checker, range, budget.limit)
  }

  for number in listing.unproved { gaps.push(:unproved_candidate(number)) }
  extent
}

fn print_count(edit listing: Listing, edit checker: Checker, range: Range) -> Extent {
  var total = 0
  while listing.next() is some(find) {
    if is_answer(edit checker, range, find) { total += 1 }
  }

  if total == 0 { return :none_in_range }
  print_total_in_range(total)
  :stopped_at_limit
}

fn print_first(edit listing: Listing, edit checker: Checker, range: Range, limit: Size?) -> Extent {
  var taken = 0, shown = 0
  while listing.next() is some(find) {
    is_proved = is_answer(edit checker, range, find)
    if limit == taken { return :stopped_at_limit }
    taken += 1
    if not is_proved { continue }

    print_solution(find.number, find.powers)
    shown += 1
    if shown % answers_per_flush == 0 { flush() }
  }

  end_whole_list(shown)
}

fn print_last(edit listing: Listing, edit checker: Checker, range: Range, most: Int) -> Extent {
  var finds = List<Find>()
  while finds.size <= most and listing.next() is some(find) { finds.push(find) }

  // One more than is wanted shows that some are left out.
  var shown = 0
  for at, find in reverse finds {
    if not is_answer(edit checker, range, find) or at == most { continue }

    print_solution(find.number, find.powers)
    shown += 1
    if shown % answers_per_flush == 0 { flush() }
  }

  if finds.size > most { :only_last } else { end_whole_list(shown) }
}

// Returns false for a find that's in doubt. Any other has to be right.
fn is_answer(edit checker: Checker, range: Range, find: Find) -> Bool {
  if find.doubt is not none { return false }
  if checker.accept(find.powers) != find.number or not range.has(find.number) {
    panic("the search proposed a wrong answer")
  }

  true
}

fn end_whole_list(total: Int) -> Extent {
  if total == 0 { return :none_in_range }
  print_total_in_range(total)
  :all_found
}

fn print_total_in_range(total: Int) {
  Console.print("Found {total} {if total == 1 { "solution" } else { "solutions" }} in the range.")
}
