// Why a product can be refused before all of it has been multiplied out.
part of products

// A product is 0 if one of its bases is. Otherwise it's no less than its first `count` terms make.
proof fn product_bounds(terms: [Term], count: Int) {
  require have_exponents(terms), 0 <= count <= terms.size
  decreases terms.size
  claim if terms.any(term => term.base.is_zero()) {
    product_value(terms) == 0
  } else {
    0 < product_value(terms[..count]) <= product_value(terms)
  }

  if terms.last() is some(last) {
    rest = terms[..terms.size - 1]
    product_bounds(rest, min(count, rest.size))
  }
}

proof fn power_of_zero_or_one(base: Int, exponent: Int) {
  require 0 <= base <= 1, exponent > 0
  decreases exponent
  claim big.power(base, exponent) == base

  if exponent > 1 { power_of_zero_or_one(base, exponent - 1) }
}

proof fn power_has_bits(base: Int, base_bits: Int, exponent: Int, bits: Int) {
  require base_bits > 0, bits >= 0, big.power(2, base_bits) <= base, exponent > bits / base_bits
  claim big.power(2, bits) <= big.power(base, exponent)

  theory.larger_base(big.power(2, base_bits), base, exponent)
  theory.power_of_power(2, base_bits, exponent)
}
