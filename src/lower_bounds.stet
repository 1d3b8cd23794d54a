// Bounds the numbers that have a given divisor count from below, so that assembly.stet can prune.
part proofs/lower_bounds

import big { Nat }
import ./functions
import ./numbers { is_less, nat, one, plus_one }
import ./primes { Sieve }
import ./smallest
import ./theory {
  Whole, first_exponent, has_no_prime_above, is_divisor, is_prime, later_part, least_prime,
}

// Primes that agree in this many leading bits share a lower bound, so that few have to be kept.
const floor_bits = 12

pub type LowerBounds {
  top: Nat,                     // A bound that's above this isn't worked out any further.
  known: Map<(Nat, Int), Nat>,  // By the count and the floor.
}
  claim every key, bound in @known { is_lower_bound(bound.value(), key.0.value(), key.1) }

pub fn LowerBounds.new(top: Nat) -> LowerBounds { LowerBounds { top, known: Map() } }

// No number below the result has `left` divisors and no prime below `floor`.
pub fn LowerBounds.for_count(edit self, edit sieve: Sieve, left: Nat, floor: Int) -> Nat {
  require not left.is_zero()
  claim @top == old @top and is_lower_bound(result.value(), left.value(), floor)

  proof left.equals_by_value(one)
  if left == one { return one }

  key = (left, floor - floor % (1 << max(floor.bit_width() - floor_bits, 0)))
  if @known.get(key) is some(known) { return known }

  // Each prime factor at most doubles the count, so a large count is often out of reach at once.
  prime = sieve.first_from(key.1)
  var bound = plus_one(@top)
  if is_less(nat(prime).pow(left.bit_length() - 1), bound) {
    parts = leading_parts(edit sieve, left, prime, @top)
    for at, part in parts {
      invariant @top == old @top and bound.value() <= @top.value() + 1
      invariant every n: Whole {
        if fits(n.value, left.value(), prime) and parts[..at].has(first_exponent(n.value) + 1) {
          bound.value() <= n.value
        }
      }

      least = @for_part(edit sieve, part, left, prime)
      if is_less(least, bound) { bound = least }
    }

    prove every n: Whole {
      if fits(n.value, left.value(), prime) and n.value <= @top.value() { bound.value() <= n.value }
    } by {
      match_has_bound(n.value, left.value(), prime, parts, bound.value())
    }
  }

  prove every n: Whole {
    if fits(n.value, left.value(), key.1) { bound.value() <= n.value }
  } by {
    count_needs_factors(n.value, left.value(), prime, big.bit_size(left.value()) - 1)
  }

  @known[key] = bound
  bound
}

// Like `for_count`, but just for the numbers whose least prime has this part.
pub fn LowerBounds.for_part(edit self, edit sieve: Sieve, part: Int, left: Nat, prime: Int) -> Nat {
  proved require part > 1 and is_divisor(part, left.value()) and prime > 1
  claim @top == old @top
  claim every n: Whole {
    if fits(n.value, left.value(), prime) and first_exponent(n.value) + 1 == part {
      result.value() <= n.value
    }
  }

  rest_bound = @for_count(edit sieve, numbers.divide(left, nat(part)).quotient, prime + 1)
  bound = nat(prime).pow(part - 1).mul(rest_bound)
  prove every n: Whole {
    if fits(n.value, left.value(), prime) and first_exponent(n.value) + 1 == part {
      bound.value() <= n.value
    }
  } by {
    bound_holds(n.value, left.value(), prime, rest_bound.value())
  }

  bound
}

// Returns the few parts that the least number with `left` divisors and no prime below `prime` could
// begin with. Its first part is its largest, and is only composite if it's small, as in
// smallest.stet.
fn leading_parts(edit sieve: Sieve, left: Nat, prime: Int, top: Nat) -> List<Int> {
  proved require left.value() > 1 and is_prime(prime)
  claim every part in result { part > 1 and is_divisor(part, left.value()) }
  claim every n: Whole {
    if fits(n.value, left.value(), prime) and n.value <= top.value() {
      is_matched(n.value, left.value(), prime, result)
    }
  }

  bases = sieve.run_from(prime, left.bit_length() - 1)
  max_composite = smallest.max_composite_at(prime, bases[bases.size - 1])
  var parts = List<Int>()
  largest = largest_prime(left, top.bit_length())
  if largest is some(low) {
    for part in low..max(low, max_composite) + 1 {
      invariant every done in low..part {
        if is_divisor(done, left.value()) { parts.has(done) }
      }

      if numbers.small_divides(part, left) { parts.push(part) }
    }
  }

  prove every n: Whole {
    if fits(n.value, left.value(), prime) and n.value <= top.value() {
      is_matched(n.value, left.value(), prime, parts)
    }
  } by {
    least = Whole { value: reduced(n.value, left.value(), bases, max_composite) }
    part_is_small(least.value, top.value())
  }

  parts
}

// Returns none if the largest prime in `n` is above `limit`.
fn largest_prime(n: Nat, limit: Int) -> Int? {
  proved require n.value() > 1
  claim match result {
    some(prime) =>
      is_prime(prime) and is_divisor(prime, n.value()) and has_no_prime_above(n.value(), prime)
    none => not has_no_prime_above(n.value(), limit)
  }

  var rest = copy n
  for divisor in 2..max(limit, 1) + 1 {
    // The smaller primes have been divided out, so only a prime can divide what's left.
    invariant rest.value() > 1 and has_primes_from(rest.value(), n.value(), divisor)

    spec earlier = rest.value()
    exponent = if numbers.small_divides(divisor, rest) {
      numbers.divide_out(edit rest, nat(divisor))
    } else {
      0
    }

    proof primes_move_on(rest.value(), exponent, earlier, n.value(), divisor)
    proof rest.equals_by_value(one)
    if rest == one { return divisor }
  }

  prove is_divisor(least_prime(rest.value()), n.value())
  none
}
