// The terms that the claims in report.stet use for what was found and printed.
part of report

spec fn is_fully_factored(factors: [Factor]) -> Bool {
  every factor in factors { factor.primality is :prime }
}

// Whether a factor of the target was left in doubt, or its divisors were too many to list.
spec fn has_gap_in_divisors() -> Bool {
  (last factor_target returned factors and not is_fully_factored(factors))
    or has_too_many_divisors returned true
}

spec fn is_right_answer(function: Function, target: Nat, number: Nat, powers: [Power]) -> Bool {
  function.is_solution(number.value(), target.value())
    and numbers.is_factorization(powers)
    and numbers.product_value(powers) == number.value()
}

spec fn was_printed(n: Int) -> Bool {
  any print_solution(number, _) returned _ { number.value() == n }
}

spec fn printed_every_solution(function: Function, target: Nat) -> Bool {
  every n: Whole {
    if function.is_solution(n.value, target.value()) { was_printed(n.value) }
  }
}

spec fn was_printed_as_pattern(parts: [Int]) -> Bool {
  any print_pattern(pattern) returned _ { pattern.parts() == parts }
}

spec fn printed_every_pattern(target: Nat) -> Bool {
  every parts: Wholes {
    if is_pattern_for(parts.values, target.value()) { was_printed_as_pattern(parts.values) }
  }
}

// Whether each number with this divisor count fits one of the patterns that were printed.
spec fn covered_every_number(target: Nat) -> Bool {
  every n: Whole {
    if n.value > 0 and theory.divisor_count(n.value) == target.value() {
      any print_pattern(pattern) returned _ { theory.fits_pattern(n.value, pattern.parts()) }
    }
  }
}
