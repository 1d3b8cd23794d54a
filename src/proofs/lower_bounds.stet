// Why no number that has the divisor count is below its bound.
part of lower_bounds

// Whether n has `count` divisors, and no prime below `floor`.
pub spec fn fits(n: Int, count: Int, floor: Int) -> Bool {
  n > 0 and theory.divisor_count(n) == count and (n == 1 or least_prime(n) >= floor)
}

pub spec fn is_lower_bound(bound: Int, count: Int, floor: Int) -> Bool {
  opaque
  every n: Whole {
    if fits(n.value, count, floor) { bound <= n.value }
  }
}

// Whether some number that's no larger than n fits too, and begins with one of these parts.
spec fn is_matched(n: Int, count: Int, floor: Int, parts: [Int]) -> Bool {
  opaque
  any other: Whole {
    other.value <= n
      and fits(other.value, count, floor)
      and parts.has(first_exponent(other.value) + 1)
  }
}

proof fn match_has_bound(n: Int, count: Int, floor: Int, parts: [Int], bound: Int) {
  require is_matched(n, count, floor, parts)
  require every other: Whole {
    if fits(other.value, count, floor) and parts.has(first_exponent(other.value) + 1) {
      bound <= other.value
    }
  }

  claim bound <= n
}

// A number is the power of its least prime, times a number that has the rest of the count.
pub proof fn splits(n: Int, count: Int, floor: Int) {
  require fits(n, count, floor), count > 1

  spec part = first_exponent(n) + 1
  claim n > 1 and part > 1 and is_divisor(part, count)
  claim big.power(least_prime(n), part - 1) * later_part(n) == n
  claim fits(later_part(n), count / part, least_prime(n) + 1)
  claim (later_part(n) == 1) == (part == count)

  theory.splits_at_least_prime(n)
  functions.value_splits(:count, least_prime(n), n)
  theory.only_one_has_one_divisor(later_part(n))
}

pub proof fn part_is_small(n: Int, top: Int) {
  require 1 < n <= top
  claim first_exponent(n) < big.bit_size(top)

  theory.splits_at_least_prime(n)
  theory.larger_base(2, least_prime(n), first_exponent(n))
  big.bit_size_upper_bound(top)
  if big.bit_size(top) <= first_exponent(n) {
    theory.larger_exponent(2, big.bit_size(top), first_exponent(n))
  }
}

proof fn doubling_beats_adding(e: Int) {
  require e >= 0
  claim e + 1 <= big.power(2, e)

  if e > 0 { doubling_beats_adding(e - 1) }
}

// It takes at least k prime factors to have 2^k divisors.
proof fn count_needs_factors(n: Int, count: Int, floor: Int, k: Int) {
  require fits(n, count, floor), floor > 1, k >= 0, big.power(2, k) <= count
  decreases n
  claim big.power(floor, k) <= n

  if k == 0 { return }
  doubling_beats_adding(k)
  splits(n, count, floor)
  theory.splits_at_least_prime(n)
  (e, rest) = (first_exponent(n), later_part(n))
  theory.larger_base(floor, least_prime(n), e)
  if k <= e { return }

  big.exponents_add(2, e, k - e)
  big.exponents_add(floor, e, k - e)
  count_needs_factors(rest, count / (e + 1), floor, k - e)
}

// Moving a number's first power to a smaller prime, and the rest to their bound, can't raise it.
proof fn bound_holds(n: Int, count: Int, prime: Int, rest_bound: Int) {
  require fits(n, count, prime), count > 1, prime > 1, rest_bound >= 0
  require is_lower_bound(rest_bound, count / (first_exponent(n) + 1), prime + 1)
  claim big.power(prime, first_exponent(n)) * rest_bound <= n

  splits(n, count, prime)
  rest = Whole { value: later_part(n) }
  prove rest_bound <= rest.value
  theory.larger_base(prime, least_prime(n), first_exponent(n))
}

// A number that's no larger than n, and whose first part is a large prime or a small composite.
spec fn reduced(n: Int, count: Int, bases: [Int], max_composite: Int) -> Int {
  opaque

  require count > 1, bases.size == big.bit_size(count) - 1, bases.size > 0, fits(n, count, bases[0])
  require theory.are_primes_from(bases, bases[0])
  require smallest.bounds_composites(max_composite, bases[0], bases[bases.size - 1])
  claim 1 < result <= n and fits(result, count, bases[0])
  claim is_divisor(first_exponent(result) + 1, count)
    and has_no_prime_above(count, first_exponent(result) + 1)
  claim is_prime(first_exponent(result) + 1) or first_exponent(result) + 1 <= max_composite

  splits(n, count, bases[0])
  theory.few_primes(count)
  parts = theory.reduced_parts(n, bases, bases[0])
  first = Whole { value: parts[0] }
  prove theory.may_stay(first.value, bases[0], bases[bases.size - 1])
  theory.first_part_leads(bases, parts)
  theory.first_part_divides(parts)
  theory.parts_multiply_to_count(bases, parts)
  theory.primes_are_within_parts(parts, parts[0])
  theory.number_for(bases, parts)
}

// Whether `rest` has just those of n's primes that are at least `floor`.
spec fn has_primes_from(rest: Int, n: Int, floor: Int) -> Bool {
  every p: Whole {
    if is_prime(p.value) {
      is_divisor(p.value, rest) == (p.value >= floor and is_divisor(p.value, n))
    }
  }
}

proof fn primes_move_on(rest: Int, exponent: Int, earlier: Int, n: Int, divisor: Int) {
  require rest > 0, exponent >= 0, divisor > 1, has_primes_from(earlier, n, divisor)
  require rest * big.power(divisor, exponent) == earlier, not is_divisor(divisor, rest)
  require (exponent > 0) == is_divisor(divisor, earlier)
  claim has_primes_from(rest, n, divisor + 1)
  claim if exponent > 0 { is_prime(divisor) and is_divisor(divisor, n) }

  if exponent == 0 { return }
  least = Whole { value: least_prime(divisor) }
  theory.divisor_of_divisor(least.value, divisor, earlier)
  prove every p: Whole {
    if is_prime(p.value) and p.value != divisor {
      is_divisor(p.value, rest) == is_divisor(p.value, earlier)
    }
  } by {
    theory.prime_divides_power(p.value, divisor, exponent)
    theory.prime_divides_a_factor(p.value, rest, big.power(divisor, exponent))
  }
}
