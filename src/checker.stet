// Checks each answer before it's printed, without relying on the search that proposed it.
import big { Nat }
import ./functions { Function }
import ./numbers { Power, is_canonical, is_less, one, zero }
import ./patterns { Pattern }
import ./theory { Wholes, is_pattern_for }

pub type Checker {
  pub readonly function: Function,
  pub readonly target: Nat,
  last: Nat,
  pub readonly accepted: ProofOnly<List<Nat>> = proof_only([]),
}
  // No number is accepted twice, or after a larger one.
  claim every j in 0..@accepted.size {
    every i in 0..j { @accepted[i].value() < @accepted[j].value() }
  }
  claim @last == (@accepted.last() else zero)

pub fn Checker.new(function: Function, target: Nat) -> Checker {
  Checker { function, target, last: zero }
}

// Returns the number that has these factors, or none if it can't be the next answer. It takes the
// bases to be prime.
pub fn Checker.accept(edit self, powers: [Power]) -> Nat? {
  claim (result is not none)
    == (is_canonical(powers)
      and @function.value_at(powers) == @target.value()
      and numbers.product_value(powers) > (old @last).value())
  claim if result is some(number) { number.value() == numbers.product_value(powers) }
  claim if result is some(number) and numbers.has_prime_bases(powers) {
    @function.value_of(number.value()) == @target.value()
  } by {
    functions.formula_meets_definition(@function, powers)
  }

  claim @accepted == if result is some(number) { old @accepted + [number] } else { old @accepted }
  claim @function == old @function and @target == old @target

  if not is_well_formed(powers) or @function.at(powers).compare(@target) != 0 { return none }
  number = numbers.product(powers)
  if not is_less(@last, number) { return none }
  @last = number
  @accepted = proof_only(@accepted + [number])
  number
}

fn is_well_formed(powers: [Power]) -> Bool {
  claim result == is_canonical(powers)

  for i, power in powers {
    if power.exponent < 1 or not is_less(one, power.base) { return false }
    if i > 0 and not is_less(powers[i - 1].base, power.base) { return false }
  }

  true
}

pub type PatternChecker {
  pub readonly target: Nat,
  last: Pattern,
  pub readonly accepted: ProofOnly<List<Pattern>> = proof_only([]),
}
  // Each pattern has one standard form, and those are in dictionary order, so none comes twice.
  claim every pattern in @accepted { is_pattern_for(pattern.parts(), @target.value()) }
  claim every j in 0..@accepted.size {
    every i in 0..j { @accepted[i].parts() < @accepted[j].parts() }
  }
  claim @last == (@accepted.last() else Pattern { exponents: [] })

pub fn PatternChecker.new(target: Nat) -> PatternChecker {
  PatternChecker { target, last: Pattern { exponents: [] } }
}

// Returns false if this can't be the next pattern.
pub fn PatternChecker.accept(edit self, pattern: Pattern) -> Bool {
  claim result
    == (is_pattern_for(pattern.parts(), @target.value()) and (old @last).parts() < pattern.parts())
  claim @accepted == if result { old @accepted + [pattern] } else { old @accepted }
  claim if result { not (old @accepted).has(pattern) }
  claim @target == old @target

  // Whichever different primes go in the pattern, the number has that many divisors.
  claim every primes: Wholes {
    if result
        and theory.are_different_primes(primes.values)
        and primes.values.size == pattern.exponents.size {
      theory.divisor_count(theory.number_for(primes.values, pattern.parts())) == @target.value()
    }
  } by {
    theory.parts_multiply_to_count(primes.values, pattern.parts())
  }

  if not has_count(pattern, @target) or not comes_before(@last, pattern) { return false }
  @last = pattern
  @accepted = proof_only(@accepted + [pattern])
  true
}

// Returns true if the exponents are in their standard order, and give `target` divisors.
pub fn has_count(pattern: Pattern, target: Nat) -> Bool {
  claim result == is_pattern_for(pattern.parts(), target.value())

  var count = one
  for i, exponent in pattern.exponents {
    invariant is_pattern_for(pattern.parts()[..i], count.value())

    if exponent.is_zero() { return false }
    if i > 0 and is_less(pattern.exponents[i - 1], exponent) { return false }
    count = count.mul(numbers.plus_one(exponent))
  }

  proof count.equals_by_value(target)
  count == target
}

// Dictionary order.
fn comes_before(first: Pattern, second: Pattern) -> Bool {
  claim result == (first.parts() < second.parts())

  a = first.exponents
  b = second.exponents
  for i in 0..min(a.size, b.size) {
    proof a[i].equals_by_value(b[i])
    if a[i] != b[i] { return is_less(a[i], b[i]) }
  }

  a.size < b.size
}
