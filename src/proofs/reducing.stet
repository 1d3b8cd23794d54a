// Any number can be made no larger, and keep its divisor count, until it's in a reduced form: it
// has the first primes from some floor on, its parts never rise, and none of them is sure to be
// better off split.
part of theory

// Whether the part can stay at `prime`, when it could give a factor to `spare` or a smaller prime.
pub spec fn may_stay(part: Int, prime: Int, spare: Int) -> Bool {
  part > 1 and (is_prime(part) or big.power(prime, part / least_prime(part)) <= spare)
}

pub spec fn is_reduced(parts: [Int], primes: [Int]) -> Bool {
  never_rises(parts)
    and parts.size <= primes.size
    and every at, part in parts { may_stay(part, primes[at], primes[primes.size - 1]) }
}

// How many primes multiply to n, counting repeats.
pub spec fn prime_count(n: Int) -> Int {
  decreases n
  claim result >= Int(n > 1)

  if n <= 1 { 0 } else { prime_count(n / least_prime(n)) + 1 }
}

pub proof fn few_primes(n: Int) {
  require n > 0
  claim prime_count(n) < big.bit_size(n)

  each_prime_doubles(n)
  big.bit_size_upper_bound(n)
  if big.bit_size(n) <= prime_count(n) { larger_exponent(2, big.bit_size(n), prime_count(n)) }
}

proof fn each_prime_doubles(n: Int) {
  require n > 0
  decreases n
  claim big.power(2, prime_count(n)) <= n

  if n > 1 { each_prime_doubles(n / least_prime(n)) }
}

proof fn one_more_prime(p: Int, n: Int) {
  require is_prime(p), n > 0
  decreases n
  claim prime_count(p * n) == prime_count(n) + 1

  least = least_prime(p * n)
  if least == p { return }
  prime_divides_a_factor(least, p, n)
  has_cofactor(least, n)
  one_more_prime(p, n / least)
  one_more_prime(least, n / least)
}

proof fn prime_counts_add(a: Int, b: Int) {
  require a > 0, b > 0
  decreases b
  claim prime_count(a * b) == prime_count(a) + prime_count(b)

  if b == 1 { return }
  least = least_prime(b)
  prime_counts_add(a, b / least)
  one_more_prime(least, a * (b / least))
}

pub proof fn each_part_has_a_prime(parts: [Int]) {
  require every part in parts { part > 1 }
  claim parts.size <= prime_count(product(parts))
  claim if every part in parts { is_prime(part) } { parts.size == prime_count(product(parts)) }

  if parts.last() is some(last) {
    rest = parts[..parts.size - 1]
    each_part_has_a_prime(rest)
    prime_counts_add(product(rest), last)
  }
}

proof fn with_one_part(primes: [Int], parts: [Int], at: Int, part: Int) {
  require 0 <= at < parts.size <= primes.size

  spec others = parts.with_item_at(at, 1)
  claim product(parts.with_item_at(at, part)) == product(others) * part
  claim number_for(primes, parts.with_item_at(at, part))
    == number_for(primes, others) * big.power(primes[at], part - 1)

  last = parts.size - 1
  if at < last { with_one_part(primes, parts[..last], at, part) }
}

spec fn is_improvement(better: [Int], parts: [Int], primes: [Int]) -> Bool {
  product(better) == product(parts)
    and number_for(primes, better) < number_for(primes, parts)
    and every part in better { part > 1 }
}

spec fn with_swap(parts: [Int], at: Int, primes: [Int]) -> [Int] {
  opaque

  require are_rising_primes(primes), every part in parts { part > 1 }
  require 0 < at < parts.size <= primes.size, parts[at - 1] < parts[at]
  claim is_improvement(result, parts, primes)

  (low, high) = (parts[at - 1], parts[at])
  with_two_parts(primes, parts, at, low, high)
  with_two_parts(primes, parts, at, high, low)
  prove parts.with_item_at(at - 1, low).with_item_at(at, high) == parts
  others = number_for(primes, parts.with_item_at(at - 1, 1).with_item_at(at, 1))
  swap_is_smaller(others, primes[at - 1], primes[at], low - 1, high - 1)
  parts.with_item_at(at - 1, high).with_item_at(at, low)
}

proof fn with_two_parts(primes: [Int], parts: [Int], at: Int, first: Int, second: Int) {
  require 0 < at < parts.size <= primes.size

  spec others = parts.with_item_at(at - 1, 1).with_item_at(at, 1)
  spec both = parts.with_item_at(at - 1, first).with_item_at(at, second)
  claim product(both) == product(others) * first * second
  claim number_for(primes, both)
    == number_for(primes, others) * big.power(primes[at - 1], first - 1)
      * big.power(primes[at], second - 1)

  with_one_part(primes, parts.with_item_at(at - 1, first), at, second)
  with_one_part(primes, others, at - 1, first)
}

proof fn swap_is_smaller(others: Int, p: Int, q: Int, low: Int, high: Int) {
  require others > 0, 0 < p < q, 0 <= low < high
  claim others * big.power(p, high) * big.power(q, low)
    < others * big.power(p, low) * big.power(q, high)

  big.exponents_add(p, low, high - low)
  big.exponents_add(q, low, high - low)
  larger_base(p, q, high - low)
}

spec fn with_split(parts: [Int], at: Int, primes: [Int]) -> [Int] {
  opaque

  require are_rising_primes(primes), every part in parts { part > 1 }
  require 0 <= at < parts.size <= prime_count(product(parts)) <= primes.size
  require not may_stay(parts[at], primes[at], primes[primes.size - 1])
  claim is_improvement(result, parts, primes)

  moved = least_prime(parts[at])
  kept = parts[at] / moved
  composite_splits(parts[at])
  with_one_part(primes, parts, at, parts[at])
  with_one_part(primes, parts, at, kept)
  prove parts.with_item_at(at, parts[at]) == parts
  split = parts.with_item_at(at, kept) + [moved]
  prove product(split) == product(parts)
  each_part_has_a_prime(split)
  others = number_for(primes, parts.with_item_at(at, 1))
  split_is_smaller(others, primes[at], primes[parts.size], kept, moved)
  split
}

proof fn split_is_smaller(others: Int, p: Int, q: Int, kept: Int, moved: Int) {
  require others > 0, p > 0, kept > 0, moved > 1, 0 < q < big.power(p, kept)
  claim others * big.power(p, kept - 1) * big.power(q, moved - 1)
    < others * big.power(p, kept * moved - 1)

  larger_base(q, big.power(p, kept), moved - 1)
  power_of_power(p, kept, moved - 1)
  big.exponents_add(p, kept - 1, kept * (moved - 1))
}

// The last place before `end` where a part rises or may not stay, or -1.
spec fn last_flaw(parts: [Int], primes: [Int], end: Int) -> Int {
  require 0 <= end <= parts.size <= primes.size
  decreases end
  claim result < end
  claim if result < 0 {
    is_reduced(parts[..end], primes)
  } else {
    is_flawed_at(parts, primes, result)
  }

  if end == 0 { return -1 }
  if is_flawed_at(parts, primes, end - 1) { end - 1 } else { last_flaw(parts, primes, end - 1) }
}

spec fn is_flawed_at(parts: [Int], primes: [Int], at: Int) -> Bool {
  require 0 <= at < parts.size <= primes.size

  (at > 0 and parts[at - 1] < parts[at])
    or not may_stay(parts[at], primes[at], primes[primes.size - 1])
}

spec fn reduced(parts: [Int], primes: [Int]) -> [Int] {
  opaque

  require are_rising_primes(primes), every part in parts { part > 1 }
  require prime_count(product(parts)) <= primes.size
  decreases number_for(primes, parts)
  claim is_reduced(result, primes) and product(result) == product(parts)
  claim number_for(primes, result) <= number_for(primes, parts)

  each_part_has_a_prime(parts)
  at = last_flaw(parts, primes, parts.size)
  if at < 0 { return parts }
  if at > 0 and parts[at - 1] < parts[at] { return reduced(with_swap(parts, at, primes), primes) }
  reduced(with_split(parts, at, primes), primes)
}

// The parts of n in the order of their primes, of which none is above `last`.
spec fn parts_in_order(n: Int, last: Int) -> [Int] {
  decreases last
  claim every part in result { part > 1 }

  if last < 2 { return [] }
  if not is_prime(last) or not is_divisor(last, n) { return parts_in_order(n, last - 1) }
  parts_in_order(without_prime(last, n), last - 1) + [exponent_of(last, n) + 1]
}

proof fn first_primes_are_no_larger(n: Int, last: Int, primes: [Int], floor: Int) {
  require n > 0, has_no_prime_above(n, last), are_primes_from(primes, floor)
  require every d in 2..floor { not is_divisor(d, n) }
  decreases last

  spec parts = parts_in_order(n, last)
  claim product(parts) == divisor_count(n)
  claim if 0 < parts.size <= primes.size { primes[parts.size - 1] <= last }
  claim if parts.size <= primes.size { number_for(primes, parts) <= n }

  if last < 2 {
    if n > 1 { prove is_divisor(least_prime(n), n) }
    return
  }

  if not is_prime(last) or not is_divisor(last, n) {
    first_primes_are_no_larger(n, last - 1, primes, floor)
    return
  }

  (e, m) = (exponent_of(last, n), without_prime(last, n))
  splits_at_prime(last, n)

  first_primes_are_no_larger(m, last - 1, primes, floor)
  divisors_with_new_prime(last, e, m)
  if parts.size > primes.size { return }
  prime = primes[parts.size - 1]
  larger_base(prime, last, e)
  scaling(big.power(prime, e), number_for(primes, parts_in_order(m, last - 1)), m)
}

pub spec fn reduced_parts(n: Int, primes: [Int], floor: Int) -> [Int] {
  opaque

  require n > 0, are_primes_from(primes, floor), prime_count(divisor_count(n)) <= primes.size
  require every d in 2..floor { not is_divisor(d, n) }
  claim is_reduced(result, primes) and product(result) == divisor_count(n)
  claim number_for(primes, result) <= n

  first_primes_are_no_larger(n, n, primes, floor)
  each_part_has_a_prime(parts_in_order(n, n))
  reduced(parts_in_order(n, n), primes)
}
