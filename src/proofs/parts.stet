// Ties the parts of a divisor count, which are the exponents plus one, to the numbers that have it.
part of theory

proof fn unused_prime(primes: [Int], parts: [Int], at: Int) {
  require are_different_primes(primes), parts.size <= at < primes.size
  require every part in parts { part > 0 }
  claim not is_divisor(primes[at], number_for(primes, parts))

  if parts.is_empty() { return }
  last = parts.size - 1
  unused_prime(primes, parts[..last], at)
  prime_divides_power(primes[at], primes[last], parts[last] - 1)
  power = big.power(primes[last], parts[last] - 1)
  prime_divides_a_factor(primes[at], number_for(primes, parts[..last]), power)
}

pub proof fn parts_multiply_to_count(primes: [Int], parts: [Int]) {
  require are_different_primes(primes), parts.size <= primes.size, every part in parts { part > 0 }
  claim divisor_count(number_for(primes, parts)) == product(parts)

  values_at_one()
  if parts.is_empty() { return }
  last = parts.size - 1
  parts_multiply_to_count(primes, parts[..last])
  unused_prime(primes, parts[..last], last)
  divisors_with_new_prime(primes[last], parts[last] - 1, number_for(primes, parts[..last]))
}

pub proof fn product_splits(parts: [Int], at: Int) {
  require 0 <= at <= parts.size
  claim product(parts) == product(parts[..at]) * product(parts[at..])

  if at < parts.size { product_splits(parts[..parts.size - 1], at) }
}

pub proof fn first_part_divides(parts: [Int]) {
  require parts.size > 0, every part in parts { part > 1 }
  claim product(parts) == parts[0] * product(parts[1..]) and is_divisor(parts[0], product(parts))
  claim (product(parts) == parts[0]) == (parts.size == 1)

  product_splits(parts, 1)
  divides_product(parts[0], product(parts[1..]))
  if parts.size > 1 { first_part_divides(parts[1..]) }
}

pub proof fn prime_divides_a_part(p: Int, parts: [Int]) {
  require is_prime(p), is_divisor(p, product(parts)), every part in parts { part > 0 }
  claim any part in parts { is_divisor(p, part) }

  if parts.last() is some(last) {
    prime_divides_a_factor(p, product(parts[..parts.size - 1]), last)
    if not is_divisor(p, last) { prime_divides_a_part(p, parts[..parts.size - 1]) }
  }
}

pub spec fn has_no_prime_above(n: Int, limit: Int) -> Bool {
  every p in limit + 1..=n { not (is_prime(p) and is_divisor(p, n)) }
}

pub proof fn primes_are_within_parts(parts: [Int], limit: Int) {
  require every part in parts { 0 < part <= limit }
  claim has_no_prime_above(product(parts), limit)

  prove every p in limit + 1..=product(parts) {
    not (is_prime(p) and is_divisor(p, product(parts)))
  } by {
    prime_divides_a_part(p, parts)
  }
}
