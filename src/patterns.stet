// Lists the exponent patterns of the numbers that have a given divisor count.
//
// The count is the product of each exponent plus one. So a pattern is a way to write the target as
// a product of parts above 1, and taking the largest part first gives each way once.
import big { Nat }
import ./divisors { Divisors, Position }
import ./numbers { is_less, minus_one, one }
import ./theory

// The exponents, largest first.
pub data Pattern { exponents: List<Nat> }

pub spec fn Pattern.parts(self) -> [Int] { @exponents.map(exponent => exponent.value() + 1) }

// The parts that could come next when the divisor at `left` is left. They're in falling order, and
// the last is the one that's in use.
data Step { left: Position, parts: List<Position> }

pub type Patterns { divisors: read Divisors, steps: List<Step> }

// The target has to be above 1.
pub fn Patterns.new(divisors: Divisors) -> Patterns {
  require divisors.values.size > 1

  Patterns { divisors, steps: [step_from(divisors, divisors.whole(), divisors.target())] }
}

// Returns the next pattern, in dictionary order of the exponents.
pub fn Patterns.next(edit self) -> Pattern? {
  if @steps.is_empty() { return none }

  loop {
    step = @steps[@steps.size - 1]
    if step.part() == step.left { break }
    @steps.push(step_from(@divisors, step.left - step.part(), @divisors.values[step.part()]))
  }

  pattern = Pattern { exponents: @steps.map(step => minus_one(@divisors.values[step.part()])) }

  while @steps.pop() is some(step) {
    if step.parts.size == 1 { continue }
    var rest = step
    rest.parts.pop()
    @steps.push(rest)
    break
  }

  pattern
}

fn Step.part(self) -> Position { @parts.last() else panic("a step always has a part") }

// A part below the largest prime that's left would be a dead end, since later parts are no larger.
fn step_from(divisors: Divisors, left: Position, ceiling: Nat) -> Step {
  floor = divisors.largest_base(left)
  var parts = divisors.dividing(left)
  parts.retain(part => {
    not is_less(divisors.values[part], floor) and not is_less(ceiling, divisors.values[part])
  })

  parts.sort_with((a, b) => is_less(divisors.values[b], divisors.values[a]))
  Step { left, parts }
}

// Writes the pattern as in "p1^2 * p2".
pub fn Pattern.text(self) -> Text { @text_with(index => "p{index + 1}") }

// Writes the pattern as a product, in which `base` names the prime at each index.
pub fn Pattern.text_with(self, base: fn(Size) -> Text) -> Text {
  var terms = List<Text>()
  for index, exponent in @exponents {
    terms.push(if exponent == one { base(index) } else { "{base(index)}^{exponent}" })
  }

  terms.join(" * ")
}
