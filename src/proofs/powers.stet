// Facts about the sizes of powers, and of their sums.
part of theory

pub proof fn larger_base(low: Int, high: Int, e: Int) {
  require 0 <= low <= high, e >= 0
  claim 0 <= big.power(low, e) <= big.power(high, e)
  claim if low < high and e > 0 { big.power(low, e) < big.power(high, e) }

  if e > 0 { larger_base(low, high, e - 1) }
}

pub proof fn larger_exponent(base: Int, low: Int, high: Int) {
  require base > 0, 0 <= low <= high
  claim big.power(base, low) <= big.power(base, high)
}

pub proof fn power_of_power(base: Int, inner: Int, outer: Int) {
  require inner >= 0, outer >= 0
  decreases outer
  claim big.power(big.power(base, inner), outer) == big.power(base, inner * outer)

  if outer > 0 {
    power_of_power(base, inner, outer - 1)
    big.exponents_add(base, inner, inner * (outer - 1))
  }
}

pub proof fn power_of_one(e: Int) {
  decreases e
  claim big.power(1, e) == 1

  if e > 0 { power_of_one(e - 1) }
}

pub proof fn power_of_both(a: Int, b: Int, e: Int) {
  decreases e
  claim big.power(a * b, e) == big.power(a, e) * big.power(b, e)

  if e > 0 { power_of_both(a, b, e - 1) }
}

// The curve of x^e never falls below its tangent at `near`.
pub proof fn above_tangent(x: Int, near: Int, e: Int) {
  require x >= 0, near > 0, e >= 1
  decreases e
  claim big.power(x, e) >= big.power(near, e - 1) * (e * x - (e - 1) * near)

  if e == 1 { return }
  above_tangent(x, near, e - 1)
  scale = big.power(near, e - 2)
  (lower, upper) = ((e - 1) * x - (e - 2) * near, e * x - (e - 1) * near)
  scaling(x, scale * lower, big.power(x, e - 1))
  scaling(e - 1, 0, (x - near) * (x - near))
}

pub proof fn scaling(factor: Int, low: Int, high: Int) {
  require factor >= 0, low <= high
  claim factor * low <= factor * high
}

pub proof fn sum_is_between_powers(p: Int, e: Int) {
  require p > 0, e >= 0
  claim big.power(p, e) <= sum_of_powers(p, e) <= big.power(p + 1, e)
  claim if e >= 2 { sum_of_powers(p, e) < big.power(p + 1, e) }

  if e > 0 { sum_is_between_powers(p, e - 1) }
}

pub proof fn sum_of_odd_powers(p: Int, e: Int) {
  require p > 0, p % 2 == 1, e >= 0
  claim big.power(p, e) % 2 == 1 and sum_of_powers(p, e) > 0
  claim sum_of_powers(p, e) % 2 == (e + 1) % 2

  if e > 0 { sum_of_odd_powers(p, e - 1) }
}
