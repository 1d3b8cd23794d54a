// Why no pattern is skipped.
part of patterns

// Whether the steps have taken the first `depth` of these parts, which leaves just the others.
spec fn has_taken(parts: [Int], depth: Int, steps: [Step], divisors: Divisors) -> Bool {
  0 <= depth < min(steps.size, parts.size)
    and steps[depth].left == divisors.position_of(theory.product(parts[depth..]))
    and every at in 0..depth { steps[at].uses(divisors.position_of(parts[at])) }
}

spec fn Step.uses(self, part: Int) -> Bool { @parts.size > 0 and @parts[@parts.size - 1] == part }

spec fn Step.holds_back(self, part: Int) -> Bool {
  any at in 0..@parts.size - 1 { @parts[at] == part }
}

// Whether these parts begin with all the ones that are in use.
spec fn is_under_way(parts: [Int], steps: [Step], divisors: Divisors) -> Bool {
  depth = steps.size - 1
  has_taken(parts, depth, steps, divisors) and steps[depth].uses(divisors.position_of(parts[depth]))
}

// Whether these parts branch off at one that a step has yet to use.
spec fn is_held_back(parts: [Int], steps: [Step], divisors: Divisors) -> Bool {
  any depth in 0..steps.size {
    has_taken(parts, depth, steps, divisors)
      and steps[depth].holds_back(divisors.position_of(parts[depth]))
  }
}

// Whether a step has each part up to `ceiling` that no prime in what's left is above.
spec fn Step.has_live_parts(self, ceiling: Int, divisors: Divisors) -> Bool {
  left = divisors.value_at(@left)
  every part in 1..=min(ceiling, left) {
    if is_divisor(part, left) and theory.has_no_prime_above(left, part) {
      any found in @parts { found == divisors.position_of(part) }
    }
  }
}

proof fn tail_is_listed(parts: [Int], depth: Int, divisors: Divisors) {
  require is_wanted(parts, divisors), 0 <= depth < parts.size

  spec left = theory.product(parts[depth..])
  claim divisors.is_divisor_at(divisors.position_of(left))
    and divisors.value_at(divisors.position_of(left)) == left
  claim divisors.value_at(divisors.position_of(parts[depth])) == parts[depth]
  claim is_divisor(parts[depth], left) and (left == parts[depth]) == (depth == parts.size - 1)
  claim divisors.position_of(theory.product(parts[depth + 1..]))
    == divisors.position_of(left) - divisors.position_of(parts[depth])

  theory.product_splits(parts, depth)
  theory.first_part_divides(parts[depth..])
  divisors.positions_subtract(parts[depth], left)
}

proof fn step_has_part(parts: [Int], depth: Int, step: Step, ceiling: Int, divisors: Divisors) {
  require is_wanted(parts, divisors), 0 <= depth < parts.size, parts[depth] <= ceiling
  require step.left == divisors.position_of(theory.product(parts[depth..]))
  require not divisors.is_divisor_at(step.left) or step.has_live_parts(ceiling, divisors)
  claim step.uses(divisors.position_of(parts[depth]))
    or step.holds_back(divisors.position_of(parts[depth]))

  tail_is_listed(parts, depth, divisors)
  theory.primes_are_within_parts(parts[depth..], parts[depth])
}

proof fn pending_at_first(parts: [Int], step: Step, divisors: Divisors) {
  require is_wanted(parts, divisors), step.left == divisors.values.size - 1 > 0
  require not divisors.is_divisor_at(step.left)
    or step.has_live_parts(divisors.value_at(step.left), divisors)
  claim is_pending(parts, [step], divisors)

  divisors.ends()
  tail_is_listed(parts, 0, divisors)
  step_has_part(parts, 0, step, divisors.product(), divisors)
}

proof fn pending_after_step(parts: [Int], steps: [Step], next: Step, divisors: Divisors) {
  require is_wanted(parts, divisors), is_pending(parts, steps, divisors), steps.size > 0

  spec step = steps[steps.size - 1]
  spec part = step.left - next.left

  require step.uses(part), next.left > 0
  require not divisors.is_divisor_at(next.left)
    or next.has_live_parts(divisors.value_at(part), divisors)

  claim is_pending(parts, steps + [next], divisors)

  if is_under_way(parts, steps, divisors) {
    tail_is_listed(parts, steps.size - 1, divisors)
    step_has_part(parts, steps.size, next, divisors.value_at(part), divisors)
  }
}

proof fn steps_spell_parts(parts: [Int], steps: [Step], pattern: Pattern, divisors: Divisors) {
  require is_wanted(parts, divisors), is_under_way(parts, steps, divisors)
  require steps[steps.size - 1].uses(steps[steps.size - 1].left),
    is_spelled_by(pattern, steps, divisors)
  claim pattern.parts() == parts

  tail_is_listed(parts, steps.size - 1, divisors)
  prove every at in 0..steps.size { pattern.parts()[at] == parts[at] } by {
    tail_is_listed(parts, at, divisors)
  }
}

spec fn is_spelled_by(pattern: Pattern, steps: [Step], divisors: Divisors) -> Bool {
  pattern.exponents.size == steps.size and every at, step in steps {
    step.parts.last() is some(part) and pattern.exponents[at].value() + 1 == divisors.value_at(part)
  }
}

proof fn pending_after_part(parts: [Int], steps: [Step], rest: Step, divisors: Divisors) {
  require is_held_back(parts, steps, divisors)

  spec step = steps[steps.size - 1]
  spec later = steps[..steps.size - 1] + [rest]

  require rest.left == step.left, rest.parts == step.parts[..max(step.parts.size - 1, 0)]

  claim is_pending(parts, later, divisors)
}
