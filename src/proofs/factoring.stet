// Why a product keeps its value as its powers are split and merged.
part of factoring

spec fn large_part(powers: [Power]) -> Int {
  last = powers.last() else return 1
  large_part(powers[..powers.size - 1]) * if is_large(last.base) { last.value() } else { 1 }
}

proof fn parts_make_product(powers: [Power]) {
  decreases powers.size
  claim numbers.product_value(powers.filter(power => not is_large(power.base))) * large_part(powers)
    == numbers.product_value(powers)

  if powers.size > 0 { parts_make_product(powers[..powers.size - 1]) }
}

proof fn product_of_both(first: [Power], second: [Power]) {
  decreases second.size
  claim numbers.product_value(first + second)
    == numbers.product_value(first) * numbers.product_value(second)

  if second.size > 0 { product_of_both(first, second[..second.size - 1]) }
}

proof fn product_without(powers: [Power], at: Int) {
  require 0 <= at < powers.size
  claim numbers.product_value(powers)
    == numbers.product_value(powers[..at] + powers[at + 1..]) * powers[at].value()
}

proof fn higher_exponent(earlier: [Power], later: [Power], at: Int, extra: Power) {
  require 0 <= at < earlier.size, later.size == earlier.size
  require every i in 0..later.size { i == at or later[i] == earlier[i] }
  require earlier[at].base == extra.base, later[at].base == extra.base
  require later[at].exponent == earlier[at].exponent + extra.exponent
  claim numbers.product_value(later) == numbers.product_value(earlier) * extra.value()

  product_without(earlier, at)
  product_without(later, at)
  prove later[..at] + later[at + 1..] == earlier[..at] + earlier[at + 1..]
  big.exponents_add(extra.base.value(), earlier[at].exponent, extra.exponent)
}

proof fn next_raised(factors: [Factor], at: Int, exponent: Int) {
  require 0 <= at < factors.size, exponent >= 0

  spec next = factors[at].power
  claim big.power(product_value(factors[..at + 1]), exponent)
    == big.power(product_value(factors[..at]), exponent)
      * big.power(next.base.value(), next.exponent * exponent)

  prove product_value(factors[..at + 1]) == product_value(factors[..at]) * next.value()
  theory.power_of_both(product_value(factors[..at]), next.value(), exponent)
  theory.power_of_power(next.base.value(), next.exponent, exponent)
}

proof fn base_divides_product(powers: [Power], at: Int) {
  require numbers.is_canonical(powers), 0 <= at < powers.size
  claim is_divisor(powers[at].base.value(), numbers.product_value(powers))

  product_without(powers, at)
  product_is_positive(powers[..at] + powers[at + 1..])
}

proof fn product_is_positive(powers: [Power]) {
  require every power in powers { power.base.value() > 0 }
  decreases powers.size
  claim numbers.product_value(powers) > 0

  if powers.size > 0 { product_is_positive(powers[..powers.size - 1]) }
}

proof fn factors_of_prime(factors: [Factor]) {
  require numbers.is_canonical(factors.map(found => found.power))
  require product_value(factors) == 1 or is_prime(product_value(factors))
  claim have_prime_bases(factors)

  prove every at in 0..factors.size { is_prime(factors[at].power.base.value()) } by {
    base_divides_product(factors.map(found => found.power), at)
  }
}
