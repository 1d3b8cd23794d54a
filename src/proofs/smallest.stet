// Why the search tries every reduced form, and so can't miss the smallest number.
part of smallest

spec fn are_positive(parts: [Int]) -> Bool {
  every part in parts { part > 0 }
}

spec fn are_falling_primes(factors: [Int]) -> Bool {
  theory.never_rises(factors) and every factor in factors { is_prime(factor) }
}

spec fn is_left_by(remaining: [Int], part: Int, factors: [Int]) -> Bool {
  not are_falling_primes(factors)
    or (are_falling_primes(remaining) and product(remaining) * part == product(factors))
}

// Whether no composite above `limit` may stay at `prime`.
pub spec fn bounds_composites(limit: Int, prime: Int, spare: Int) -> Bool {
  opaque
  every part: Whole {
    if may_stay(part.value, prime, spare) { is_prime(part.value) or part.value <= limit }
  }
}

proof fn cofactor_is_bounded(part: Int, most: Int, prime: Int, spare: Int) {
  require prime > 1, most >= 0, spare < big.power(prime, most + 1)
  require may_stay(part, prime, spare), not is_prime(part)

  spec least = theory.least_prime(part)
  claim part / least <= most and part <= most * most and least * least <= part

  theory.composite_splits(part)
  if part / least > most { theory.larger_exponent(prime, most + 1, part / least) }
}

// Whether `tail` is a reduced way to go on from `head`, and merges some of the primes in `rest`.
spec fn is_merging(tail: [Int], head: [Int], rest: [Int], bases: [Int]) -> Bool {
  opaque
  theory.are_rising_primes(bases)
    and are_falling_primes(rest)
    and tail != rest
    and theory.is_reduced(head + tail, bases)
    and product(tail) == product(rest)
}

spec fn is_no_larger(a: [Int], b: [Int], bases: [Int]) -> Bool {
  number_for(bases, a) <= number_for(bases, b)
}

// Whether `best` is as good as each merging whose first part is below `end`.
spec fn beats_mergings(best: [Int], end: Int, head: [Int], rest: [Int], bases: [Int]) -> Bool {
  opaque
  every tail: Wholes {
    if is_merging(tail.values, head, rest, bases) and (tail.values.first() else 0) < end {
      is_no_larger(best, head + tail.values, bases)
    }
  }
}

spec fn beats_all_mergings(best: [Int], head: [Int], rest: [Int], bases: [Int]) -> Bool {
  opaque
  every tail: Wholes {
    if is_merging(tail.values, head, rest, bases) { is_no_larger(best, head + tail.values, bases) }
  }
}

proof fn beats_merging(tail: Wholes, best: [Int], head: [Int], rest: [Int], bases: [Int]) {
  require beats_all_mergings(best, head, rest, bases), is_merging(tail.values, head, rest, bases)
  claim is_no_larger(best, head + tail.values, bases)
}

// A merging begins with the largest prime, or else with a composite above it.
proof fn first_part(tail: [Int], head: [Int], rest: [Int], bases: [Int]) {
  require is_merging(tail, head, rest, bases)
  claim tail.size > 0
    and rest.size > 0
    and head.size < bases.size
    and tail[0] >= rest[0]
    and is_prime(tail[0]) == (tail[0] == rest[0])
    and may_stay(tail[0], bases[head.size], bases[bases.size - 1])
    and tail[0] <= (head.last() else tail[0])
    and is_divisor(tail[0], product(rest))
    and tail[0] * product(tail[1..]) == product(rest)

  if tail.size > 0 { theory.first_part_divides(tail) }
  if rest.size > 0 { theory.first_part_divides(rest) }
  theory.prime_divides_a_part(rest[0], tail)
  if is_prime(tail[0]) { theory.prime_divides_a_part(tail[0], rest) }
}

proof fn merging_goes_on(tail: [Int], head: [Int], rest: [Int], remaining: [Int], bases: [Int]) {
  require is_merging(tail, head, rest, bases), tail.size > 0, are_falling_primes(remaining)
  require product(remaining) * tail[0] == product(rest)
  claim tail[1..] == remaining or is_merging(tail[1..], head + [tail[0]], remaining, bases)

  first_part(tail, head, rest, bases)
}

proof fn merging_passes_prime(tail: [Int], head: [Int], rest: [Int], bases: [Int]) {
  require is_merging(tail, head, rest, bases), tail.size > 0, rest.size > 0, tail[0] == rest[0]
  claim is_merging(tail[1..], head + [rest[0]], rest[1..], bases)

  theory.first_part_divides(rest)
  merging_goes_on(tail, head, rest, rest[1..], bases)
}

// Somewhere in a merging is a composite, which is at least 4, and could stay at an earlier prime.
proof fn merging_needs_room(
  tail: [Int],
  head: [Int],
  rest: [Int],
  bases: [Int],
  prime: Int,
  limit: Int,
) {
  require is_merging(tail, head, rest, bases), head.size < bases.size, 0 < prime <= bases[head.size]
  require bounds_composites(limit, prime, bases[bases.size - 1])
  decreases tail.size
  claim limit >= 4 and (head.last() else 4) >= 4

  first_part(tail, head, rest, bases)
  if tail[0] == rest[0] {
    merging_passes_prime(tail, head, rest, bases)
    merging_needs_room(tail[1..], head + [rest[0]], rest[1..], bases, prime, limit)
  } else {
    theory.larger_base(prime, bases[head.size], tail[0] / theory.least_prime(tail[0]))
  }
}

proof fn merging_needs_two(tail: [Int], head: [Int], rest: [Int], bases: [Int]) {
  require is_merging(tail, head, rest, bases)
  claim rest.size >= 2

  first_part(tail, head, rest, bases)
  if rest.size >= 2 { return }
  theory.first_part_divides(rest)
}

proof fn too_few_to_merge(best: [Int], head: [Int], rest: [Int], bases: [Int]) {
  require rest.size < 2
  claim beats_all_mergings(best, head, rest, bases)

  prove every tail: Wholes { not is_merging(tail.values, head, rest, bases) } by {
    merging_needs_two(tail.values, head, rest, bases)
  }
}

proof fn too_low_to_merge(limit: Int, best: [Int], head: [Int], rest: [Int], bases: [Int]) {
  require head.size < bases.size, min(limit, head.last() else limit) < 4
  require bounds_composites(limit, bases[head.size], bases[bases.size - 1])
  claim beats_all_mergings(best, head, rest, bases)

  prove every tail: Wholes { not is_merging(tail.values, head, rest, bases) } by {
    merging_needs_room(tail.values, head, rest, bases, bases[head.size], limit)
  }
}

proof fn after_prime(best: [Int], head: [Int], rest: [Int], bases: [Int]) {
  require rest.size > 0, beats_all_mergings(best, head + [rest[0]], rest[1..], bases)
  claim beats_mergings(best, rest[0] + 1, head, rest, bases)

  prove every tail: Wholes {
    if is_merging(tail.values, head, rest, bases) and (tail.values.first() else 0) <= rest[0] {
      is_no_larger(best, head + tail.values, bases)
    }
  } by {
    first_part(tail.values, head, rest, bases)
    merging_passes_prime(tail.values, head, rest, bases)
  }
}

proof fn after_skipping(part: Int, best: [Int], head: [Int], rest: [Int], bases: [Int]) {
  require beats_mergings(best, part, head, rest, bases), rest.size > 0, part > rest[0]
  require head.size < bases.size
  require is_prime(part)
    or not may_stay(part, bases[head.size], bases[bases.size - 1])
    or not are_falling_primes(rest)
    or not is_divisor(part, product(rest))
  claim beats_mergings(best, part + 1, head, rest, bases)

  prove every tail: Wholes {
    if is_merging(tail.values, head, rest, bases) { (tail.values.first() else 0) != part }
  } by {
    first_part(tail.values, head, rest, bases)
  }
}

proof fn after_merging(
  part: Int,
  remaining: [Int],
  earlier: [Int],
  best: [Int],
  head: [Int],
  rest: [Int],
  bases: [Int],
) {
  require beats_mergings(earlier, part, head, rest, bases), is_no_larger(best, earlier, bases)
  require is_no_larger(best, head + [part] + remaining, bases)
  require beats_all_mergings(best, head + [part], remaining, bases)
  require is_left_by(remaining, part, rest)
  claim beats_mergings(best, part + 1, head, rest, bases)

  prove every tail: Wholes {
    if is_merging(tail.values, head, rest, bases) and (tail.values.first() else 0) == part {
      is_no_larger(best, head + tail.values, bases)
    }
  } by {
    merging_goes_on(tail.values, head, rest, remaining, bases)
  }
}

proof fn after_ceiling(limit: Int, end: Int, best: [Int], head: [Int], rest: [Int], bases: [Int]) {
  require beats_mergings(best, end, head, rest, bases), rest.size > 0, head.size < bases.size
  require bounds_composites(limit, bases[head.size], bases[bases.size - 1])
  require end > rest[0], end > min(limit, head.last() else limit)
  claim beats_all_mergings(best, head, rest, bases)

  prove every tail: Wholes {
    if is_merging(tail.values, head, rest, bases) { (tail.values.first() else 0) < end }
  } by {
    first_part(tail.values, head, rest, bases)
  }
}

// The number for the first `count` parts, with a part of 1 wherever there's none.
spec fn number_up_to(count: Int, parts: [Int], bases: [Int]) -> Int {
  require count >= 0

  number_for(bases, parts[..min(count, parts.size)])
}

proof fn next_power(at: Int, parts: [Int], shared_part: Int, shared: Int, only: Int, bases: [Int]) {
  spec part = parts.get(at) else 1
  spec base = bases.get(at) else 1

  require at >= 0, 0 < shared_part <= part, number_up_to(at, parts, bases) == shared * only

  claim number_up_to(at + 1, parts, bases)
    == shared * big.power(base, shared_part - 1) * (only * big.power(base, part - shared_part))

  big.exponents_add(base, shared_part - 1, part - shared_part)
}

proof fn rest_has_part(part: Int, factors: [Int]) {
  require factors.size > 0, are_falling_primes(factors), is_divisor(part, product(factors))
  claim is_divisor(
    if part % factors[0] == 0 { part / factors[0] } else { part },
    product(factors[1..]),
  )

  theory.first_part_divides(factors)
  if is_divisor(factors[0], part) {
    theory.common_factor_cancels(factors[0], part / factors[0], product(factors[1..]))
  } else {
    theory.divisor_without_prime(part, factors[0], product(factors[1..]))
  }
}
