// Lists the exponent patterns of the numbers that have a given divisor count.
//
// The count is the product of each exponent plus one. So a pattern is a way to write the target as
// a product of parts above 1, and taking the largest part first gives each way once.
part proofs/patterns

import big { Nat }
import ./divisors { Divisors, Position }
import ./numbers { is_less, minus_one, one }
import ./theory { Wholes, is_divisor }

// The exponents, largest first.
pub data Pattern { exponents: List<Nat> }

pub spec fn Pattern.parts(self) -> [Int] { @exponents.map(exponent => exponent.value() + 1) }

// The parts that could come next when the divisor at `left` is left. They're in falling order, and
// the last is the one that's in use.
data Step { left: Position, parts: List<Position> }

pub type Patterns { divisors: read Divisors, steps: List<Step> }

spec fn is_wanted(parts: [Int], divisors: Divisors) -> Bool {
  opaque
  divisors.is_exact() and theory.is_pattern_for(parts, divisors.product())
}

spec fn is_pending(parts: [Int], steps: [Step], divisors: Divisors) -> Bool {
  opaque
  is_under_way(parts, steps, divisors) or is_held_back(parts, steps, divisors)
}

// Whether these are the parts of a pattern that's still to come.
pub spec fn Patterns.owes(self, parts: [Int]) -> Bool {
  is_wanted(parts, @divisors) and is_pending(parts, @steps, @divisors)
}

// The target has to be above 1.
pub fn Patterns.new(divisors: Divisors) -> Patterns {
  require divisors.values.size > 1
  claim every parts: Wholes {
    if divisors.is_exact() and theory.is_pattern_for(parts.values, divisors.product()) {
      result.owes(parts.values)
    }
  }

  step = step_from(divisors, divisors.whole(), divisors.target())
  prove every parts: Wholes {
    if is_wanted(parts.values, divisors) { is_pending(parts.values, [step], divisors) }
  } by {
    pending_at_first(parts.values, step, divisors)
  }

  Patterns { divisors, steps: [step] }
}

// Returns the next pattern, in dictionary order of the exponents.
pub fn Patterns.next(edit self) -> Pattern? {
  // A pattern is owed until it's given, and the list doesn't end while any is.
  claim every parts: Wholes {
    if (old self).owes(parts.values) {
      result is some(pattern) and (pattern.parts() == parts.values or @owes(parts.values))
    }
  }

  if @steps.is_empty() { return none }

  finish_pattern(edit @steps, @divisors)
  pattern = spell(@steps, @divisors)
  prove every parts: Wholes {
    if is_wanted(parts.values, @divisors) and is_under_way(parts.values, @steps, @divisors) {
      pattern.parts() == parts.values
    }
  } by {
    steps_spell_parts(parts.values, @steps, pattern, @divisors)
  }

  @backtrack()
  pattern
}

// Adds steps until nothing is left.
fn finish_pattern(edit steps: List<Step>, divisors: Divisors) {
  claim steps.last() is some(step) and step.uses(step.left)
  claim every parts: Wholes {
    if is_wanted(parts.values, divisors) and is_pending(parts.values, old steps, divisors) {
      is_pending(parts.values, steps, divisors)
    }
  }

  loop {
    step = steps[steps.size - 1]
    if step.part() == step.left { break }
    next = step_from(divisors, step.left - step.part(), divisors.values[step.part()])
    prove every parts: Wholes {
      if is_wanted(parts.values, divisors) and is_pending(parts.values, steps, divisors) {
        is_pending(parts.values, steps + [next], divisors)
      }
    } by {
      pending_after_step(parts.values, steps, next, divisors)
    }

    steps.push(next)
  }
}

fn spell(steps: [Step], divisors: Divisors) -> Pattern {
  claim is_spelled_by(result, steps, divisors)

  Pattern { exponents: steps.map(step => minus_one(divisors.values[step.part()])) }
}

// Moves on to the next part in the last step that has one.
fn Patterns.backtrack(edit self) {
  claim identical(@divisors, old @divisors)
  claim every parts: Wholes {
    if is_held_back(parts.values, old @steps, @divisors) {
      is_pending(parts.values, @steps, @divisors)
    }
  }

  loop {
    invariant every parts: Wholes {
      if is_held_back(parts.values, old @steps, @divisors) {
        is_held_back(parts.values, @steps, @divisors)
      }
    }

    spec steps = @steps
    var step = @steps.pop() else return
    if step.parts.size == 1 { continue }

    step.parts.pop()
    @steps.push(step)
    prove every parts: Wholes {
      if is_held_back(parts.values, steps, @divisors) {
        is_pending(parts.values, @steps, @divisors)
      }
    } by {
      pending_after_part(parts.values, steps, @steps[@steps.size - 1], @divisors)
    }

    return
  }
}

fn Step.part(self) -> Position { @parts.last() else panic("a step always has a part") }

// A part below the largest prime that's left would be a dead end, since later parts are no larger.
fn step_from(divisors: Divisors, left: Position, ceiling: Nat) -> Step {
  claim result.left == left
  claim if divisors.is_divisor_at(left) { result.has_live_parts(ceiling.value(), divisors) }

  // Few are kept, and there's a step for each part, so `retain` would hold on to far too much room.
  floor = divisors.largest_base(left)
  var parts = divisors.dividing(left).filter(part => {
    not is_less(divisors.values[part], floor) and not is_less(ceiling, divisors.values[part])
  })

  spec d = divisors.value_at(left)
  prove every part in 1..=min(ceiling.value(), d) {
    if divisors.is_divisor_at(left) and is_divisor(part, d) and theory.has_no_prime_above(d, part) {
      any found in parts { found == divisors.position_of(part) }
    }
  } by {
    divisors.lists(part)
  }

  parts.sort_with((a, b) => is_less(divisors.values[b], divisors.values[a]))
  Step { left, parts }
}

// Writes the pattern as in "p1^2 * p2".
pub fn Pattern.text(self) -> Text { @terms(index => "p{index + 1}").join(" * ") }

// Writes each power in the pattern. `base` names the prime at each index.
pub fn Pattern.terms(self, base: fn(Size) -> Text) -> List<Text> {
  var terms = List<Text>()
  for index, exponent in @exponents {
    terms.push(if exponent == one { base(index) } else { "{base(index)}^{exponent}" })
  }

  terms
}
