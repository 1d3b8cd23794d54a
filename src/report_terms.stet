// The terms that the claims in report.stet use for what was found and printed.
part of report

// Whether the target is written out in primes, and the prime test has made no mistake.
spec fn is_given_in_primes(target: Product) -> Bool {
  factoring.is_written_out(target.powers) and decisions_were_right()
}

// Whether a factor of the target was left in doubt, or its divisors were too many or too long to
// list.
spec fn has_gap_in_divisors() -> Bool {
  (last factor_target returned factors and not is_fully_factored(factors))
    or limits.find_excess returned some(_)
}

spec fn is_right_answer(function: Function, target: Nat, number: Nat, powers: [Power]) -> Bool {
  function.is_solution(number.value(), target.value())
    and numbers.is_factorization(powers)
    and numbers.product_value(powers) == number.value()
}

spec fn was_printed(n: Int) -> Bool {
  any print_solution(number, _) returned _ { number.value() == n }
}

spec fn printed_every_solution(function: Function, target: Nat) -> Bool {
  every n: Whole {
    if function.is_solution(n.value, target.value()) { was_printed(n.value) }
  }
}

spec fn was_printed_as_pattern(parts: [Int]) -> Bool {
  any print_pattern(pattern) returned _ { pattern.parts() == parts }
}

spec fn printed_every_pattern(target: Nat) -> Bool {
  every parts: Wholes {
    if is_pattern_for(parts.values, target.value()) { was_printed_as_pattern(parts.values) }
  }
}

// Whether each number with this divisor count fits one of the patterns that were printed.
spec fn covered_every_number(target: Nat) -> Bool {
  every n: Whole {
    if n.value > 0 and theory.divisor_count(n.value) == target.value() {
      any print_pattern(pattern) returned _ { theory.fits_pattern(n.value, pattern.parts()) }
    }
  }
}

spec fn Query.wants(self, n: Int) -> Bool {
  @function.is_solution(n, @target.value()) and @range.holds(n)
}

spec fn Query.has_exactly(self, total: Int) -> Bool {
  opaque
  any list: Wholes {
    list.values.size == total
      and list.values.all_distinct(n => n)
      and every n: Whole { @wants(n.value) == list.values.has(n.value) }
  }
}

spec fn Query.is_empty(self) -> Bool {
  every n: Whole { not @wants(n.value) }
}

// Whether the range lies on the side of the target where no solution can be.
spec fn Query.is_plainly_empty(self) -> Bool {
  match @function {
    :totient | :count => @range.to is some(high) and high.value() < @target.value()
    :sum => @range.from is some(low) and low.value() > @target.value()
  }
}

spec fn Query.was_printed_whole(self) -> Bool {
  every n: Whole {
    if @wants(n.value) { was_printed(n.value) }
  }
}

spec fn comes_after_printed(n: Int, end: End) -> Bool {
  every print_solution(number, _) returned _ { end.comes_before(number.value(), n) }
}

// Whether `count` were printed, some were left out, and all of those are farther from `end`.
spec fn Query.was_cut(self, count: Int, end: End) -> Bool {
  print_solution.calls.size == count
    and (any n: Whole { @wants(n.value) and not was_printed(n.value) })
    and every n: Whole {
      if @wants(n.value) { was_printed(n.value) or comes_after_printed(n.value, end) }
    }
}

// Whether the verdict, and any total that was given for the range, are true.
spec fn Query.bears_out(self, verdict: Verdict, cut: Cut) -> Bool {
  totals_are_exact = every print_total(total, scope) returned _ {
    scope is :all_numbers or @has_exactly(total.value())
  }

  (verdict is :unresolved or totals_are_exact) and match verdict {
    :complete => @was_printed_whole()
    :empty_range | :no_solution => @is_empty()
    :limited => match cut {
      :whole => false
      :first(most) => @was_cut(most, :smallest)
      :last(most) => @was_cut(most, :largest)
      :counted => @was_cut(0, :smallest)
    }
    :unresolved => true
  }
}

// Whether each test of a prime was right, and left no doubt.
spec fn is_resolved() -> Bool { decisions_were_right() and not met_a_doubt() }

// Whether a number in the range came up, and its largest prime couldn't be proved.
spec fn met_a_doubt() -> Bool {
  any Listing.next returned some(find) { find.doubt is not none }
}
