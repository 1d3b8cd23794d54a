// Ties the parts of a divisor count, which are the exponents plus one, to the numbers that have it.
part of theory

proof fn unused_prime(primes: [Int], parts: [Int], at: Int) {
  require are_different_primes(primes), parts.size <= at < primes.size
  require every part in parts { part > 0 }
  claim not is_divisor(primes[at], number_for(primes, parts))

  if parts.is_empty() { return }
  last = parts.size - 1
  unused_prime(primes, parts[..last], at)
  prime_divides_power(primes[at], primes[last], parts[last] - 1)
  power = big.power(primes[last], parts[last] - 1)
  prime_divides_a_factor(primes[at], number_for(primes, parts[..last]), power)
}

pub proof fn parts_multiply_to_count(primes: [Int], parts: [Int]) {
  require are_different_primes(primes), parts.size <= primes.size, every part in parts { part > 0 }
  claim divisor_count(number_for(primes, parts)) == product(parts)

  values_at_one()
  if parts.is_empty() { return }
  last = parts.size - 1
  parts_multiply_to_count(primes, parts[..last])
  unused_prime(primes, parts[..last], last)
  divisors_with_new_prime(primes[last], parts[last] - 1, number_for(primes, parts[..last]))
}
