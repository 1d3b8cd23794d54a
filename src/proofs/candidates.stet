// Why no prime power is overlooked.
part of candidates

proof fn value_grows(function: Function, p: Int, low: Int, high: Int) {
  require p > 1, 1 <= low <= high
  decreases high
  claim function.value_at_power(p, low) <= function.value_at_power(p, high)

  if high > low { value_grows(function, p, low, high - 1) }
}

proof fn totient_base_is_listed(power: PrimePower, divisors: Divisors) {
  require divisors.is_exact(), power.could_contribute(:totient, divisors.product())
  claim divisors.value_at(divisors.position_of(power.prime - 1)) == power.prime - 1
}

proof fn large_exponent_is_tried(power: PrimePower, sum: Int) {
  require power.is_large_with_sum(sum)
  claim 10 * power.exponent <= big.bit_size(sum)
  claim sum % 2 == (power.exponent + 1) % 2

  theory.sum_of_odd_powers(power.prime, power.exponent)
  theory.sum_is_between_powers(power.prime, power.exponent)
  theory.larger_base(big.power(2, 10), power.prime, power.exponent)
  theory.power_of_power(2, 10, power.exponent)
  big.bit_size_upper_bound(sum)
  if big.bit_size(sum) < 10 * power.exponent {
    theory.larger_exponent(2, big.bit_size(sum), 10 * power.exponent)
  }
}

proof fn root_is_base(p: Int, e: Int, root: Int) {
  require p > 0, e >= 2, root >= 0
  require big.power(root, e) <= theory.sum_of_powers(p, e) < big.power(root + 1, e)
  claim root == p

  theory.sum_is_between_powers(p, e)
  if root < p { theory.larger_base(root + 1, p, e) }
  if root > p { theory.larger_base(p + 1, root, e) }
}
