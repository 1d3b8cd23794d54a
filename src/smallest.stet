// Finds the smallest number with a given divisor count, without going through every pattern.
//
// It has the first primes, with exponents that never rise, and each exponent plus one is a part of
// the target. Few parts can be composite. If a * b is the part at the prime p, then moving b to an
// unused prime q multiplies the number by (q / p^a)^(b - 1). So in the smallest number, p^a is
// below q, and the search need only try the few composites for which that's so.
import big { Nat }
import ./numbers { Power, is_less, minus_one, nat, one }
import ./patterns { Pattern }
import ./primes

// An example such as 2^1000000006 is left as a product.
const max_digits = 10_000

// The number that has the pattern's exponents on `primes`.
pub data Example { pattern: Pattern, primes: List<Int> }

// A search for the best parts to put at `primes`. There's a prime for each factor, so any pattern
// with a composite part leaves the last of them spare. `head` has the parts that are being tried.
type Merger { primes: [Int], head: List<Int>, best: List<Int> }

// `factors` are the target's, with the smallest first. The target has to be above 1.
pub fn find(factors: [Power]) -> Example {
  require not factors.is_empty()

  var bases = primes.first_primes(factors.sum(factor => factor.exponent))
  max_composite = nat(max_composite_at(2, bases[bases.size - 1]))

  // A factor above every possible composite is a part by itself, and comes before the others.
  var exponents = List<Nat>(), small = List<Int>()
  for _, factor in reverse factors {
    if is_less(max_composite, factor.base) {
      exponents.grow_by(factor.exponent, minus_one(factor.base))
    } else {
      small.grow_by(factor.exponent, Int(factor.base.to_u64() else panic("it's small")))
    }
  }

  var merger = Merger { primes: bases[exponents.size..], head: [], best: small }
  merger.explore(small)
  for part in merger.best { exponents.push(nat(part - 1)) }

  bases.truncate(exponents.size)
  Example { pattern: Pattern { exponents }, primes: bases }
}

// Tries each way to go on from `head` that has another composite in it. `rest` has the target's
// primes that are left, largest first.
fn Merger.explore(edit self, rest: [Int]) {
  if rest.size < 2 { return }

  prime = @primes[@head.size]
  spare = @primes[@primes.size - 1]
  var ceiling = max_composite_at(prime, spare)
  if @head.last() is some(previous) { ceiling = min(ceiling, previous) }
  if ceiling < 4 { return }

  @head.push(rest[0])
  @explore(rest[1..])
  @head.pop()

  for part in rest[0] + 1..=ceiling {
    if not is_worth_merging(part, prime, spare) { continue }
    remaining = without_factors(rest, part) else continue
    @head.push(part)
    parts = @head + remaining
    if is_smaller(parts, @best, @primes) { @best = parts }
    @explore(remaining)
    @head.pop()
  }
}

// Returns the largest a for which prime^a is at most `spare`.
fn max_cofactor(prime: Int, spare: Int) -> Int {
  var cofactor = 0, left = spare
  while left >= prime {
    left /= prime
    cofactor += 1
  }

  cofactor
}

fn max_composite_at(prime: Int, spare: Int) -> Int { max_cofactor(prime, spare).pow(2) }

// Returns true if `part` is composite, and no split of it is sure to give a smaller number.
fn is_worth_merging(part: Int, prime: Int, spare: Int) -> Bool {
  for least in 2..=part.isqrt() {
    if part % least == 0 { return part / least <= max_cofactor(prime, spare) }
  }

  false
}

// Returns `factors` without the primes of `part`, or none if it doesn't have them all.
fn without_factors(factors: [Int], part: Int) -> List<Int>? {
  var remaining = List<Int>(), left = part
  for factor in factors {
    if left % factor == 0 { left /= factor } else { remaining.push(factor) }
  }

  if left == 1 { remaining } else { none }
}

// Compares the numbers that two lists of parts stand for, exactly. What they share is canceled.
fn is_smaller(a: [Int], b: [Int], bases: [Int]) -> Bool {
  var only_a = one, only_b = one
  for index in 0..max(a.size, b.size) {
    // A part of 1 is a prime that isn't used.
    excess = (a.get(index) else 1) - (b.get(index) else 1)
    if excess > 0 { only_a = only_a.mul(nat(bases[index]).pow(excess)) }
    if excess < 0 { only_b = only_b.mul(nat(bases[index]).pow(-excess)) }
  }

  is_less(only_a, only_b)
}

// Writes the example as in "60 = 2^2 * 3 * 5".
pub fn Example.text(self) -> Text {
  factored = @pattern.text_with(index => "{@primes[index]}")
  if @digits() is some(digits) { "{digits} = {factored}" } else { factored }
}

// Returns none if there are more than `max_digits` of them.
fn Example.digits(self) -> Text? {
  max_bits = 4 * max_digits  // A digit holds less than four bits.
  var number = one
  for index, exponent in @pattern.exponents {
    if is_less(nat(max_bits), exponent) or number.bit_length() > max_bits { return none }
    small_exponent = Int(exponent.to_u64() else panic("it's small"))
    number = number.mul(nat(@primes[index]).pow(small_exponent))
  }

  digits = number.decimal()
  if digits.size <= max_digits { digits } else { none }
}
