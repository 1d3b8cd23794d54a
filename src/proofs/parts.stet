// Ties the parts of a divisor count, which are the exponents plus one, to the numbers that have it.
part of theory

proof fn unused_prime(primes: [Int], parts: [Int], at: Int) {
  require are_different_primes(primes), parts.size <= at < primes.size
  require every part in parts { part > 0 }
  claim not is_divisor(primes[at], number_for(primes, parts))

  if parts.is_empty() { return }
  last = parts.size - 1
  unused_prime(primes, parts[..last], at)
  prime_divides_power(primes[at], primes[last], parts[last] - 1)
  power = big.power(primes[last], parts[last] - 1)
  prime_divides_a_factor(primes[at], number_for(primes, parts[..last]), power)
}

pub proof fn parts_multiply_to_count(primes: [Int], parts: [Int]) {
  require are_different_primes(primes), parts.size <= primes.size, every part in parts { part > 0 }
  claim divisor_count(number_for(primes, parts)) == product(parts)

  if parts.is_empty() { return }
  last = parts.size - 1
  parts_multiply_to_count(primes, parts[..last])
  unused_prime(primes, parts[..last], last)
  divisors_with_new_prime(primes[last], parts[last] - 1, number_for(primes, parts[..last]))
}

pub proof fn product_splits(parts: [Int], at: Int) {
  require 0 <= at <= parts.size
  claim product(parts) == product(parts[..at]) * product(parts[at..])

  if at < parts.size { product_splits(parts[..parts.size - 1], at) }
}

pub proof fn first_part_divides(parts: [Int]) {
  require parts.size > 0, every part in parts { part > 1 }
  claim product(parts) == parts[0] * product(parts[1..]) and is_divisor(parts[0], product(parts))
  claim (product(parts) == parts[0]) == (parts.size == 1)

  if parts.size > 1 { first_part_divides(parts[1..]) }
}

pub proof fn first_part_leads(primes: [Int], parts: [Int]) {
  require are_rising_primes(primes), 0 < parts.size <= primes.size, every part in parts { part > 1 }

  spec n = number_for(primes, parts)
  claim n > 1 and least_prime(n) == primes[0] and exponent_of(primes[0], n) == parts[0] - 1

  last = parts.size - 1
  (m, p, e) = (number_for(primes, parts[..last]), primes[last], parts[last] - 1)
  if last == 0 {
    split_is_unique(p, e, 1)
  } else {
    first_part_leads(primes, parts[..last])
    other_exponents_stay(primes[0], m, p, e)
  }

  prime_divides_power(least_prime(n), p, e)
  prime_divides_a_factor(least_prime(n), m, big.power(p, e))
}

pub proof fn prime_divides_a_part(p: Int, parts: [Int]) {
  require is_prime(p), is_divisor(p, product(parts)), every part in parts { part > 0 }
  claim any part in parts { is_divisor(p, part) }

  if parts.last() is some(last) {
    prime_divides_a_factor(p, product(parts[..parts.size - 1]), last)
    if not is_divisor(p, last) { prime_divides_a_part(p, parts[..parts.size - 1]) }
  }
}

pub spec fn has_no_prime_above(n: Int, limit: Int) -> Bool {
  every p in limit + 1..=n { not (is_prime(p) and is_divisor(p, n)) }
}

pub proof fn primes_are_within_parts(parts: [Int], limit: Int) {
  require every part in parts { 0 < part <= limit }
  claim has_no_prime_above(product(parts), limit)

  prove every p in limit + 1..=product(parts) {
    not (is_prime(p) and is_divisor(p, product(parts)))
  } by {
    prime_divides_a_part(p, parts)
  }
}

// The prime in n that has the least exponent, among those up to `last` and the least of all.
spec fn rarest_prime(n: Int, last: Int) -> Int {
  require n > 1
  decreases last
  claim is_prime(result) and is_divisor(result, n)
  claim every p in 2..=last {
    if is_prime(p) and is_divisor(p, n) { exponent_of(result, n) <= exponent_of(p, n) }
  }

  if last < 2 { return least_prime(n) }
  rarest = rarest_prime(n, last - 1)
  if is_prime(last) and 0 < exponent_of(last, n) < exponent_of(rarest, n) { last } else { rarest }
}

// The primes in n, from the largest exponent to the least.
spec fn primes_of(n: Int) -> [Int] {
  decreases n

  if n <= 1 { return [] }
  primes_of(without_prime(rarest_prime(n, n), n)) + [rarest_prime(n, n)]
}

pub spec fn pattern_of(n: Int) -> [Int] {
  opaque
  primes_of(n).map(p => exponent_of(p, n) + 1)
}

proof fn pattern_spells_number(n: Int) {
  require n > 0
  decreases n
  claim are_different_primes(primes_of(n)) and every p in primes_of(n) { is_divisor(p, n) }
  claim never_rises(pattern_of(n)) and number_for(primes_of(n), pattern_of(n)) == n

  if n == 1 { return }
  rarest = rarest_prime(n, n)
  (e, m) = (exponent_of(rarest, n), without_prime(rarest, n))
  splits_at_prime(rarest, n)
  pattern_spells_number(m)
  prove every p in primes_of(m) { is_divisor(p, n) and exponent_of(p, n) == exponent_of(p, m) } by {
    divisor_of_divisor(p, m, n)
    other_exponents_stay(p, m, rarest, e)
  }

  prove pattern_of(n) == pattern_of(m) + [e + 1]
  spare_primes_are_ignored(primes_of(m), primes_of(n), pattern_of(m))
}

pub proof fn spare_primes_are_ignored(primes: [Int], more: [Int], parts: [Int]) {
  require primes.is_prefix_of(more), parts.size <= primes.size
  claim number_for(more, parts) == number_for(primes, parts)

  if parts.size > 0 {
    spare_primes_are_ignored(primes, more, parts[..parts.size - 1])
  }
}

pub proof fn every_number_has_a_pattern(n: Int) {
  require n > 0
  claim is_pattern_for(pattern_of(n), divisor_count(n)) and fits_pattern(n, pattern_of(n))

  pattern_spells_number(n)
  primes = Wholes { values: primes_of(n) }
  parts_multiply_to_count(primes.values, pattern_of(n))
}

// So the count 0 has no solution, and the count 1 has just one.
pub proof fn only_one_has_one_divisor(n: Int) {
  require n > 0
  claim divisor_count(n) > 0 and (divisor_count(n) == 1) == (n == 1)

  every_number_has_a_pattern(n)
}
