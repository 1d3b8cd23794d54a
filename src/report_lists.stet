// Prints a list that has no range, from its start: a target's solutions, or a count's patterns.
part of report

// A --last only comes here if it leaves nothing out.
fn print_solutions(
  function: Function,
  target: Nat,
  divisors: Divisors,
  found: [Candidate],
  total: Nat,
  cut: Cut,
) -> Extent {
  spec are_prime = candidates.has_prime_bases(found)

  // Each line is a solution with its factorization, and is above all those before it.
  claim never uses Console except [print_solution]
  claim before print_solution(number, powers) {
    if are_prime { is_right_answer(function, target, number, powers) }
  }

  claim before print_solution(number, _) {
    every print_solution(earlier, _) returned _ { earlier.value() < number.value() }
  }

  claim if succeeds
      and result is :all_found
      and are_prime
      and function.has_at_most(total.value(), target.value()) {
    printed_every_solution(function, target)
  }

  // It stops early only at the limit, and only if there's more.
  claim before print_solution(_, _) { cut is :last(_) or cut.allows(print_solution.calls.size + 1) }
  claim cut is :last(_) or cut.allows(print_solution.calls.size)
  claim if succeeds { result is :all_found | :stopped_at_limit } else { flush_or_fail failed _ }
  claim if succeeds and result is :all_found {
    last OrderedSearch.next returned none and print_solution.calls.size == total.value()
  }

  claim if succeeds and result is :stopped_at_limit {
    cut is :counted
      or (cut is :first(most)
        and print_solution.calls.size == most
        and last OrderedSearch.next returned some(_))
  }

  // Setting up a search takes longer than counting.
  if cut is :counted { return :stopped_at_limit }

  var search = OrderedSearch(divisors, found), checker = Checker(function, target), shown = 0
  var flushed_at = Clock.monotonic()  // Nothing tells how long the next one will take to find.
  while search.next() is some(powers) {
    invariant checker.accepted.size == shown and print_solution.calls.size == shown
    invariant cut is not :first(most) or shown <= most
    invariant every number in checker.accepted { was_printed(number.value()) }
    invariant every print_solution(number, _) returned _ { checker.accepted.has(number) }
    invariant if are_prime {
      every number in checker.accepted { function.is_solution(number.value(), target.value()) }
    }

    if cut.stops_after(shown) {
      flush_quietly()
      return :stopped_at_limit
    }

    number = checker.accept(powers) else panic("the search proposed a wrong answer")
    print_solution(number, powers)
    shown += 1
    output.pace_by_clock_or_fail(shown, edit flushed_at)
  }

  flush_quietly()  // A large search takes seconds to free.
  if nat(shown) != total { panic("the search and the count disagree") }

  // There are as many different solutions here as there can be, however the search found them.
  prove every n: Whole {
    if are_prime
        and function.has_at_most(total.value(), target.value())
        and function.is_solution(n.value, target.value()) {
      was_printed(n.value)
    }
  } by {
    functions.full_list_has(
      function,
      target.value(),
      checker.accepted.map(number => number.value()),
      n.value,
    )
  }

  :all_found
}

fn print_patterns(target: Nat, divisors: Divisors, cut: Cut) -> Extent {
  proved require cut is not :counted
  spec is_exact = divisors.is_exact() and divisors.product() == target.value()

  // Each line is a pattern in its standard form, and comes after all those before it.
  claim never uses Console except [print_pattern]
  claim before print_pattern(pattern) { is_pattern_for(pattern.parts(), target.value()) }
  claim before print_pattern(pattern) {
    every print_pattern(earlier) returned _ { earlier.parts() < pattern.parts() }
  }

  claim if succeeds and result is :all_found and is_exact { printed_every_pattern(target) }
  claim if succeeds and result is :all_found and is_exact { covered_every_number(target) }

  // It stops early only at the limit, and only if there's more.
  claim before print_pattern(_) { cut is not :first(most) or print_pattern.calls.size < most }
  claim if succeeds { print_pattern.calls.size + 1 == Patterns.next.calls.size }
  claim if succeeds { result is not :nothing_found } else { flush_or_fail failed _ }
  claim if succeeds and result is :all_found { last Patterns.next returned none }
  claim if succeeds and result is :stopped_at_limit {
    cut is :first(most) and print_pattern.calls.size == most and last Patterns.next returned some(_)
  }

  var patterns = Patterns(divisors), checker = PatternChecker(target), shown = 0
  var flushed_at = Clock.monotonic()  // Nothing tells how long the next one will take to find.
  loop {
    invariant checker.target == target and print_pattern.calls.size == shown
    invariant every print_pattern(pattern) returned _ { checker.accepted.has(pattern) }
    invariant every parts: Wholes {
      if is_exact and is_pattern_for(parts.values, target.value()) {
        patterns.owes(parts.values) or was_printed_as_pattern(parts.values)
      }
    }

    pattern = patterns.next() else break
    if cut.stops_after(shown) { return :stopped_at_limit }
    if not checker.accept(pattern) { panic("the search proposed a wrong pattern") }
    print_pattern(pattern)
    shown += 1
    output.pace_by_clock_or_fail(shown, edit flushed_at)
  }

  prove every n: Whole {
    if is_exact and n.value > 0 and theory.divisor_count(n.value) == target.value() {
      any print_pattern(pattern) returned _ { theory.fits_pattern(n.value, pattern.parts()) }
    }
  } by {
    theory.every_number_has_a_pattern(n.value)
  }

  :all_found
}
