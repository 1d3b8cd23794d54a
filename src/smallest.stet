// Finds the smallest number with a given divisor count, without going through every pattern.
//
// It has the first primes, with exponents that never rise, and each exponent plus one is a part of
// the target. Few parts can be composite. If a * b is the part at the prime p, then moving b to an
// unused prime q multiplies the number by (q / p^a)^(b - 1). So in the smallest number, p^a is
// below q, and the search need only try the few composites for which that's so.
part proofs/example, proofs/smallest

import big { Nat }
import ./numbers { Power, is_less, minus_one, nat, one }
import ./patterns { Pattern }
import ./primes
import ./theory { Whole, Wholes, is_divisor, is_prime, may_stay, number_for, product }

// An example such as 2^1000000006 is left as a product.
const max_digits = 10_000

// The number that has the pattern's exponents on `primes`.
pub data Example { pattern: Pattern, primes: List<Int> }

pub spec fn Example.value(self) -> Int { number_for(@primes, @pattern.parts()) }

// Whether no smaller number has this many divisors.
pub spec fn Example.is_least_with(self, count: Int) -> Bool {
  opaque
  every n in 1..@value() { theory.divisor_count(n) != count }
}

// A search for the best parts to put at `primes`. There's a prime for each factor, so any pattern
// with a composite part leaves the last of them spare. `head` has the parts that are being tried.
type Merger { primes: [Int], head: List<Int>, best: List<Int> }
  claim theory.are_rising_primes(@primes) and are_positive(@head) and are_positive(@best)

// `factors` are the target's, with the smallest first. The target has to be above 1.
pub fn find(factors: [Power]) -> Example {
  require not factors.is_empty(), factors.all(factor => is_less(one, factor.base))
  claim theory.are_rising_primes(result.primes)
    and result.primes.size == result.pattern.exponents.size
  claim if numbers.is_factorization(factors) {
    result.is_least_with(numbers.product_value(factors))
  }

  bases = primes.first_primes(factors.sum(factor => factor.exponent))
  max_composite = max_composite_at(2, bases[bases.size - 1])
  (large, small) = separate(factors, max_composite)

  var merger = Merger { primes: bases[large.exponents.size..], head: [], best: small }
  merger.explore(small)

  spec large_parts = large.parts()
  pattern = Pattern { exponents: large.exponents + merger.best.map(part => nat(part - 1)) }
  used = bases[..pattern.exponents.size]
  prove pattern.parts() == large_parts + merger.best
  proof theory.spare_primes_are_ignored(used, bases, pattern.parts())
  prove every n in 1..number_for(used, pattern.parts()) {
    if numbers.is_factorization(factors) {
      theory.divisor_count(n) != numbers.product_value(factors)
    }
  } by {
    spread_makes_target(factors)
    best_is_smallest(n, merger.best, large_parts, small, max_composite, bases)
  }

  Example { pattern, primes: used }
}

// A factor above every possible composite is a part by itself, and comes before the others. Returns
// the pattern for those, and the rest of the target's primes, largest first.
fn separate(factors: [Power], max_composite: Int) -> (Pattern, List<Int>) {
  claim result.0.parts() + result.1 == spread(factors) or not numbers.is_canonical(factors)
  claim if every factor in factors { factor.base.value() > 0 } { are_positive(result.1) }
  claim every part in result.0.parts() { part > max_composite }

  var large = Pattern { exponents: [] }, small = List<Int>()
  for at, factor in reverse factors {
    // Between them, the two lists have the primes of the factors that are done.
    invariant if numbers.is_canonical(factors) { large.parts() + small == spread(factors[at..]) }
    invariant if every each in factors { each.base.value() > 0 } { are_positive(small) }
    invariant every part in large.parts() { part > max_composite }
    invariant small.is_empty()
      or any done in at..factors.size { factors[done].base.value() <= max_composite }

    spec more = copies(factor.base.value(), factor.exponent)
    if is_less(nat(max_composite), factor.base) {
      spec earlier = large.parts()
      large.exponents.grow_by(factor.exponent, minus_one(factor.base))
      prove large.parts() == earlier + more
    } else {
      spec earlier = small
      small.grow_by(factor.exponent, Int(factor.base.to_u64() else panic("it's small")))
      prove small == earlier + more
    }
  }

  (large, small)
}

// Tries each way to go on from `head` that has another composite in it. `rest` has the target's
// primes that are left, largest first.
fn Merger.explore(edit self, rest: [Int]) {
  proved require are_positive(rest)
  claim @head == old @head and @primes == old @primes
  claim is_no_larger(@best, old @best, @primes)
  claim beats_all_mergings(@best, @head, rest, @primes)

  if rest.size < 2 {
    proof too_few_to_merge(@best, @head, rest, @primes)
    return
  }

  prime = @primes[@head.size]
  spare = @primes[@primes.size - 1]
  limit = max_composite_at(prime, spare)
  ceiling = min(limit, @head.last() else limit)
  if ceiling < 4 {
    proof too_low_to_merge(limit, @best, @head, rest, @primes)
    return
  }

  @head.push(rest[0])
  @explore(rest[1..])
  @head.pop()
  proof after_prime(@best, @head, rest, @primes)

  for part in rest[0] + 1..ceiling + 1 {
    invariant beats_mergings(@best, part, @head, rest, @primes)

    if is_worth_merging(part, prime, spare) and without_factors(rest, part) is some(remaining) {
      spec earlier = @best
      @head.push(part)
      parts = @head + remaining
      if is_smaller(parts, @best, @primes) { @best = parts }
      @explore(remaining)
      @head.pop()
      proof after_merging(part, remaining, earlier, @best, @head, rest, @primes)
    } else {
      proof after_skipping(part, @best, @head, rest, @primes)
    }
  }

  proof after_ceiling(limit, max(rest[0], ceiling) + 1, @best, @head, rest, @primes)
}

// Returns the largest a for which prime^a is at most `spare`.
fn max_cofactor(prime: Int, spare: Int) -> Int {
  require prime > 1
  claim result >= 0 and spare < big.power(prime, result + 1)

  var cofactor = 0, left = spare
  while left >= prime {
    invariant cofactor >= 0 and spare < big.power(prime, cofactor) * (left + 1)

    left /= prime
    cofactor += 1
  }

  cofactor
}

pub fn max_composite_at(prime: Int, spare: Int) -> Int {
  claim bounds_composites(result, prime, spare)

  cofactor = max_cofactor(prime, spare)
  prove every part: Whole {
    if may_stay(part.value, prime, spare) {
      is_prime(part.value) or part.value <= cofactor * cofactor
    }
  } by {
    cofactor_is_bounded(part.value, cofactor, prime, spare)
  }

  cofactor * cofactor
}

// Returns true if `part` is composite, and no split of it is sure to give a smaller number.
fn is_worth_merging(part: Int, prime: Int, spare: Int) -> Bool {
  spec is_wanted = may_stay(part, prime, spare) and not is_prime(part)
  claim if is_wanted { result }

  proof if is_wanted { theory.composite_splits(part) }
  for least in 2..=part.isqrt() {
    invariant if is_wanted { least <= theory.least_prime(part) }

    if part % least != 0 { continue }
    cofactor = max_cofactor(prime, spare)
    proof if is_wanted { cofactor_is_bounded(part, cofactor, prime, spare) }
    prove is_divisor(least, part)
    return part / least <= cofactor
  }

  false
}

// Returns `factors` without the primes of `part`, or none if it doesn't have them all.
fn without_factors(factors: [Int], part: Int) -> List<Int>? {
  spec is_inside = are_falling_primes(factors) and is_divisor(part, product(factors))
  claim if is_inside { result is not none }
  claim if result is some(remaining) and are_positive(factors) { are_positive(remaining) }
  claim if result is some(remaining) { is_left_by(remaining, part, factors) }

  var remaining = List<Int>(), left = part
  for at, factor in factors {
    invariant product(remaining) * part == product(factors[..at]) * left
    invariant if are_falling_primes(factors) {
      are_falling_primes(remaining)
        and every kept in remaining { at > 0 and kept >= factors[at - 1] }
    }

    proof if is_inside { rest_has_part(left, factors[at..]) }
    if left % factor == 0 { left /= factor } else { remaining.push(factor) }
  }

  if left == 1 { remaining } else { none }
}

// Compares the numbers that two lists of parts stand for, exactly. What they share is canceled.
fn is_smaller(a: [Int], b: [Int], bases: [Int]) -> Bool {
  proved require are_positive(a) and are_positive(b)
  claim if theory.are_rising_primes(bases) {
    result == (number_for(bases, a) < number_for(bases, b))
  }

  var only_a = one, only_b = one
  spec var shared = 1
  for index in 0..max(a.size, b.size) {
    invariant if theory.are_rising_primes(bases) { shared > 0 }
    invariant number_up_to(index, a, bases) == shared * only_a.value()
    invariant number_up_to(index, b, bases) == shared * only_b.value()

    spec shared_part = min(a.get(index) else 1, b.get(index) else 1)
    proof next_power(index, a, shared_part, shared, only_a.value(), bases)
    proof next_power(index, b, shared_part, shared, only_b.value(), bases)
    spec shared *= big.power(bases.get(index) else 1, shared_part - 1)

    // A part of 1 is a prime that isn't used.
    excess = (a.get(index) else 1) - (b.get(index) else 1)
    if excess > 0 { only_a = only_a.mul(nat(bases[index]).pow(excess)) }
    if excess < 0 { only_b = only_b.mul(nat(bases[index]).pow(-excess)) }
  }

  is_less(only_a, only_b)
}

// Writes the example as in "60 = 2^2 * 3 * 5", or as in "2^1000000006*3" if it's too long for
// digits. Either way, the first word is the whole number.
pub fn Example.text(self) -> Text {
  terms = @pattern.terms(index => "{@primes[index]}")
  if @digits() is some(digits) { "{digits} = {terms.join(" * ")}" } else { terms.join("*") }
}

// Returns none if there are more than `max_digits` of them.
fn Example.digits(self) -> Text? {
  claim if result is some(digits) { digits == decimal(@value()) }

  max_bits = 4 * max_digits  // A digit holds less than four bits.
  var number = one
  for index, exponent in @pattern.exponents {
    invariant number.value() == number_for(@primes, @pattern.parts()[..index])

    if is_less(nat(max_bits), exponent) or number.bit_length() > max_bits { return none }
    small_exponent = Int(exponent.to_u64() else panic("it's small"))
    number = number.mul(nat(@primes[index]).pow(small_exponent))
  }

  digits = number.decimal()
  if digits.size <= max_digits { digits } else { none }
}
