// Checks each answer before it's printed, without relying on the search that proposed it.
import big { Nat }
import ./functions { Function }
import ./numbers { Power, is_less, one, zero }
import ./patterns { Pattern }

pub type Checker { function: Function, target: Nat, last: Nat }

pub fn Checker.new(function: Function, target: Nat) -> Checker {
  Checker { function, target, last: zero }
}

// No base is repeated, and none is there for nothing.
spec fn is_canonical(powers: [Power]) -> Bool {
  every i in 0..powers.size {
    powers[i].exponent >= 1
      and powers[i].base.value() > if i == 0 { 1 } else { powers[i - 1].base.value() }
  }
}

// Returns the number that has these factors, or none if it can't be the next answer. It takes the
// bases to be prime.
pub fn Checker.accept(edit self, powers: [Power]) -> Nat? {
  claim (result is not none)
    == (is_canonical(powers)
      and @function.value_at(powers) == @target.value()
      and numbers.product_value(powers) > (old @last).value())
  claim if result is some(number) { number.value() == numbers.product_value(powers) }
  claim self == Checker { ..old self, last: result else old @last }

  if not is_well_formed(powers) or @function.at(powers).compare(@target) != 0 { return none }
  number = numbers.product(powers)
  if not is_less(@last, number) { return none }
  @last = number
  number
}

fn is_well_formed(powers: [Power]) -> Bool {
  claim result == is_canonical(powers)

  for i, power in powers {
    if power.exponent < 1 or not is_less(one, power.base) { return false }
    if i > 0 and not is_less(powers[i - 1].base, power.base) { return false }
  }

  true
}

pub type PatternChecker { target: Nat, last: List<Nat> }

pub fn PatternChecker.new(target: Nat) -> PatternChecker { PatternChecker { target, last: [] } }

// Returns false if this can't be the next pattern.
pub fn PatternChecker.accept(edit self, pattern: Pattern) -> Bool {
  claim if result { divisor_count(pattern.exponents) == @target.value() }

  if not has_count(pattern, @target) or not comes_before(@last, pattern.exponents) { return false }
  @last = pattern.exponents
  true
}

// A divisor has each prime to some power from 0 to its exponent.
spec fn divisor_count(exponents: [Nat]) -> Int {
  last = exponents.last() else return 1
  divisor_count(exponents[..exponents.size - 1]) * (last.value() + 1)
}

// Returns true if the exponents are in their standard order, and give `target` divisors.
pub fn has_count(pattern: Pattern, target: Nat) -> Bool {
  claim if result { divisor_count(pattern.exponents) == target.value() }

  var count = one
  for i, exponent in pattern.exponents {
    invariant count.value() == divisor_count(pattern.exponents[..i])

    if exponent.is_zero() { return false }
    if i > 0 and is_less(pattern.exponents[i - 1], exponent) { return false }
    count = count.mul(numbers.plus_one(exponent))
  }

  count == target
}

// Dictionary order.
fn comes_before(a: [Nat], b: [Nat]) -> Bool {
  for i in 0..min(a.size, b.size) {
    if a[i] != b[i] { return is_less(a[i], b[i]) }
  }

  a.size < b.size
}
