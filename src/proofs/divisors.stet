// Why positions can stand in for divisors.
part of divisors

proof fn exponent_in_product(factors: [Power], at: Int) {
  require is_factorization(factors), 0 <= at < factors.size
  claim exponent_of(factors[at].base.value(), product_value(factors)) == factors[at].exponent

  (rest, last) = (factors[..factors.size - 1], factors[factors.size - 1])
  numbers.primes_of_product(last.base.value(), rest)
  if at == rest.size {
    theory.split_is_unique(last.base.value(), last.exponent, product_value(rest))
  } else {
    exponent_in_product(rest, at)
    theory.other_exponents_stay(
      factors[at].base.value(),
      product_value(rest),
      last.base.value(),
      last.exponent,
    )
  }
}

proof fn positions_count_divisors(factors: [Power]) {
  require is_factorization(factors)
  claim position_count(factors) == theory.divisor_count(product_value(factors))

  if factors.last() is some(last) {
    rest = factors[..factors.size - 1]
    positions_count_divisors(rest)
    numbers.primes_of_product(last.base.value(), rest)
    theory.divisors_with_new_prime(last.base.value(), last.exponent, product_value(rest))
  }
}

proof fn digit_fits(factors: [Power], at: Int, d: Int) {
  require is_factorization(factors), 0 <= at < factors.size, is_divisor(d, product_value(factors))
  claim exponent_of(factors[at].base.value(), d) <= factors[at].exponent

  exponent_in_product(factors, at)
  theory.split_of_divisor(factors[at].base.value(), d, product_value(factors))
}

proof fn lowest_digit(factors: [Power], n: Int) {
  require factors.size > 0

  spec radix = factors[0].exponent + 1
  claim position_count(factors) == radix * position_count(factors[1..])
  claim position_in(factors, n)
    == exponent_of(factors[0].base.value(), n) + radix * position_in(factors[1..], n)

  if factors.size > 1 { lowest_digit(factors[..factors.size - 1], n) }
}

proof fn next_digit(factors: [Power], at: Int, d: Int) {
  require is_factorization(factors), 0 <= at < factors.size, is_divisor(d, product_value(factors))

  spec digits = position_in(factors[at..], d)
  spec radix = factors[at].exponent + 1
  claim digits % radix == exponent_of(factors[at].base.value(), d)
  claim digits / radix == position_in(factors[at + 1..], d)

  digit_fits(factors, at, d)
  lowest_digit(factors[at..], d)
}

proof fn digits_add(factors: [Power], a: Int, b: Int) {
  require numbers.has_prime_bases(factors), a > 0, b > 0
  claim position_in(factors, a * b) == position_in(factors, a) + position_in(factors, b)

  if factors.last() is some(last) {
    digits_add(factors[..factors.size - 1], a, b)
    theory.splits_multiply(last.base.value(), a, b)
  }
}

proof fn other_prime_has_no_digit(factors: [Power], m: Int, p: Int, e: Int) {
  require numbers.has_prime_bases(factors), theory.is_prime(p), m > 0, e >= 0
  require every factor in factors { factor.base.value() != p }
  claim position_in(factors, m * big.power(p, e)) == position_in(factors, m)

  if factors.last() is some(last) {
    other_prime_has_no_digit(factors[..factors.size - 1], m, p, e)
    theory.other_exponents_stay(last.base.value(), m, p, e)
  }
}

proof fn product_comes_last(factors: [Power]) {
  require is_factorization(factors)
  claim position_in(factors, product_value(factors)) == position_count(factors) - 1

  if factors.last() is some(last) {
    rest = factors[..factors.size - 1]
    product_comes_last(rest)
    exponent_in_product(factors, rest.size)
    other_prime_has_no_digit(rest, product_value(rest), last.base.value(), last.exponent)
  }
}

// Whether `values` goes on from `earlier` with further rounds of it, each `base` times the last.
spec fn has_rounds(values: [Nat], earlier: [Nat], base: Int) -> Bool {
  earlier.size <= values.size and every i in 0..values.size {
    values[i].value()
      == if i < earlier.size { earlier[i].value() } else { values[i - earlier.size].value() * base }
  }
}

proof fn value_in_round(values: [Nat], earlier: [Nat], base: Int, at: Int, round: Int) {
  require has_rounds(values, earlier, base), 0 <= at < earlier.size, round >= 0
  require at + round * earlier.size < values.size
  decreases round
  claim values[at + round * earlier.size].value() == earlier[at].value() * big.power(base, round)

  if round > 0 { value_in_round(values, earlier, base, at, round - 1) }
}

proof fn rounds_have_divisor(factors: [Power], values: [Nat], earlier: [Nat], d: Int) {
  require is_factorization(factors), factors.size > 0, is_divisor(d, product_value(factors))

  spec rest = factors[..factors.size - 1]
  spec last = factors[factors.size - 1]

  require earlier.size == position_count(rest), values.size == position_count(factors)
  require has_every_divisor(earlier, rest), has_rounds(values, earlier, last.base.value())

  claim values.get(position_in(factors, d)) is some(value) and value.value() == d

  p = last.base.value()
  (e, m) = (exponent_of(p, d), theory.without_prime(p, d))
  numbers.primes_of_product(p, rest)
  theory.split_is_unique(p, last.exponent, product_value(rest))
  theory.split_of_divisor(p, d, product_value(factors))
  theory.splits_at_prime(p, d)
  theory.has_cofactor(m, product_value(rest))
  other_prime_has_no_digit(rest, m, p, e)
  value_in_round(values, earlier, p, position_in(rest, m), e)
}

// Dividing one divisor by another subtracts its position.
pub proof fn Divisors.positions_subtract(self, part: Int, d: Int) {
  require @is_exact(), is_divisor(part, d), is_divisor(d, @product())
  claim @position_of(d / part) == @position_of(d) - @position_of(part)
  claim is_divisor(d / part, @product()) and is_divisor(part, @product())

  digits_add(@factors, part, d / part)
}

pub proof fn Divisors.lists(self, d: Int) {
  require @is_exact(), is_divisor(d, @product())
  claim @position_of(d) < @values.size and @values[@position_of(d)].value() == d
}

pub proof fn Divisors.ends(self) {
  require @is_exact()
  claim @position_of(1) == 0 and @position_of(@product()) == @values.size - 1
  claim @values[@values.size - 1].value() == @product() and is_divisor(@product(), @product())

  digits_add(@factors, 1, 1)
  product_comes_last(@factors)
}

proof fn position_in_round(found: [Position], size: Int, stride: Int, at: Int, round: Int) {
  require 0 <= at < size, round >= 0, at + round * size < found.size
  require every i in size..found.size { found[i] == found[i - size] + stride }
  decreases round
  claim found[at + round * size] == found[at] + round * stride

  if round > 0 { position_in_round(found, size, stride, at, round - 1) }
}

// Whether `rest` is what's left of n without the first `done` of the factors' primes.
spec fn is_stripped(rest: Int, n: Int, factors: [Power], done: Int) -> Bool {
  is_divisor(rest, product_value(factors)) and every i, factor in factors {
    p = factor.base.value()
    exponent_of(p, rest) == if i < done { 0 } else { exponent_of(p, n) }
  }
}

proof fn strip_next(rest: Int, e: Int, n: Int, factors: [Power], at: Int) {
  require is_factorization(factors), 0 <= at < factors.size, e >= 0

  spec p = factors[at].base.value()

  require is_stripped(rest * big.power(p, e), n, factors, at), not is_divisor(p, rest)

  claim is_stripped(rest, n, factors, at + 1) and e == exponent_of(p, n) <= factors[at].exponent

  theory.split_is_unique(p, e, rest)
  digit_fits(factors, at, rest * big.power(p, e))
  prove every i, factor in factors {
    if i != at {
      exponent_of(factor.base.value(), rest * big.power(p, e))
        == exponent_of(factor.base.value(), rest)
    }
  } by {
    theory.other_exponents_stay(factor.base.value(), rest, p, e)
  }
}

proof fn nothing_is_left(rest: Int, n: Int, factors: [Power]) {
  require is_factorization(factors), is_stripped(rest, n, factors, factors.size)
  claim rest == 1

  if rest > 1 {
    theory.divisor_of_divisor(theory.least_prime(rest), rest, product_value(factors))
    numbers.primes_of_product(theory.least_prime(rest), factors)
  }
}
