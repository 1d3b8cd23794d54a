// Numbers the divisors of a factored target, so that the search can work on positions.
part proofs/divisors

import big { Nat }
import ./numbers { Power, is_factorization, nat, one, product_value }
import ./theory { exponent_of, is_divisor }

// A divisor's exponents are the digits of its position, in a mixed radix. So 1 is at position 0,
// and multiplying two divisors adds their positions, as long as the product is a divisor too.
pub type Position = Size

pub type Divisors { pub readonly factors: List<Power>, pub readonly values: List<Nat> }
  claim @values.size == position_count(@factors)
  // No divisor of a fully factored target is left out.
  claim if is_factorization(@factors) { has_every_divisor(@values, @factors) }

spec fn position_count(factors: [Power]) -> Int {
  claim result > 0

  last = factors.last() else return 1
  position_count(factors[..factors.size - 1]) * (last.exponent + 1)
}

spec fn position_in(factors: [Power], d: Int) -> Int {
  claim result >= 0

  last = factors.last() else return 0
  rest = factors[..factors.size - 1]
  position_in(rest, d) + exponent_of(last.base.value(), d) * position_count(rest)
}

spec fn has_every_divisor(values: [Nat], factors: [Power]) -> Bool {
  opaque
  every d in 1..=product_value(factors) {
    if is_divisor(d, product_value(factors)) {
      values.get(position_in(factors, d)) is some(value) and value.value() == d
    }
  }
}

// This is false if a factor couldn't be split, and then some divisors have no position.
pub spec fn Divisors.is_exact(self) -> Bool { is_factorization(@factors) }

pub spec fn Divisors.product(self) -> Int { product_value(@factors) }

pub spec fn Divisors.position_of(self, d: Int) -> Int { position_in(@factors, d) }

pub spec fn Divisors.value_at(self, position: Int) -> Int {
  if @values.get(position) is some(value) { value.value() } else { 0 }
}

// Whether this is the position of a divisor of a fully factored target.
pub spec fn Divisors.is_divisor_at(self, position: Int) -> Bool {
  d = @value_at(position)
  @is_exact() and is_divisor(d, @product()) and position == @position_of(d)
}

// Returns how many divisors would be listed. The product has more if a base is composite.
pub fn count(factors: [Power]) -> Nat {
  claim result.value() == position_count(factors)
  claim if is_factorization(factors) {
    result.value() == theory.divisor_count(product_value(factors))
  } by {
    positions_count_divisors(factors)
  }

  var total = one
  for factor in factors { total = total.mul(nat(factor.exponent + 1)) }
  total
}

pub fn Divisors.new(factors: [Power]) -> Divisors {
  claim result.factors == factors

  var values: List<Nat> = [one]
  for at, factor in factors {
    invariant if is_factorization(factors) { has_every_divisor(values, factors[..at]) }

    spec start = values
    for earlier in 0..values.size * factor.exponent {
      values.push(values[earlier].mul(factor.base))
    }

    spec done = factors[..=at]
    prove every d in 1..=product_value(done) {
      if is_factorization(factors) and is_divisor(d, product_value(done)) {
        values.get(position_in(done, d)) is some(value) and value.value() == d
      }
    } by {
      rounds_have_divisor(done, values, start, d)
    }
  }

  Divisors { factors: copy factors, values }
}

// Returns the position of the target itself.
pub fn Divisors.whole(self) -> Position { @values.size - 1 }

pub fn Divisors.target(self) -> read Nat { @values[@whole()] }

// Returns the positions of all that divides the divisor at `position`, lowest first.
pub fn Divisors.dividing(self, position: Position) -> List<Position> {
  spec d = @value_at(position)
  claim every part in 1..=d {
    if @is_divisor_at(position) and is_divisor(part, d) {
      any found in result { found == @position_of(part) }
    }
  }

  var found: List<Position> = [0], digits = position, stride = 1
  for at, factor in @factors {
    invariant stride == position_count(@factors[..at])
    invariant if @is_divisor_at(position) { digits == position_in(@factors[at..], d) }
    invariant every part in 1..=d {
      if @is_divisor_at(position) and is_divisor(part, d) {
        any low in found { low == position_in(@factors[..at], part) }
      }
    }

    radix = factor.exponent + 1
    proof if @is_divisor_at(position) { next_digit(@factors, at, d) }
    spec start = found
    add_rounds(edit found, digits % radix, stride)
    prove every part in 1..=d {
      if @is_divisor_at(position) and is_divisor(part, d) {
        any low in found { low == position_in(@factors[..=at], part) }
      }
    } by {
      theory.split_of_divisor(factor.base.value(), part, d)
      if start.find_where(low => low == position_in(@factors[..at], part)) is some(index) {
        position_in_round(found, start.size, stride, index, exponent_of(factor.base.value(), part))
      }
    }

    digits /= radix
    stride *= radix
  }

  found
}

// Repeats the positions `rounds` more times, each time `stride` higher.
fn add_rounds(edit found: List<Position>, rounds: Size, stride: Int) {
  spec size = old found.size
  claim found.size == size + rounds * size and (old found).is_prefix_of(found)
  claim every i in size..found.size { found[i] == found[i - size] + stride }

  for earlier in 0..found.size * rounds { found.push(found[earlier] + stride) }
}

// Returns the last of the factors' bases that's in the divisor at `position`.
pub fn Divisors.largest_base(self, position: Position) -> read Nat {
  require position > 0
  spec d = @value_at(position)
  claim if @is_divisor_at(position) {
    theory.is_prime(result.value()) and is_divisor(result.value(), d)
  }

  var digits = position
  for at, factor in @factors {
    invariant digits > 0
    invariant if @is_divisor_at(position) { digits == position_in(@factors[at..], d) }

    proof if @is_divisor_at(position) { next_digit(@factors, at, d) }
    digits /= factor.exponent + 1
    if digits == 0 { return factor.base }
  }

  panic("the position is past the last divisor")
}

// Returns none if `n` isn't one of the divisors.
pub fn Divisors.find(self, n: Nat) -> Position? {
  claim if @is_exact() { (result is not none) == is_divisor(n.value(), @product()) }
  claim if @is_exact() and result is some(position) { position == @position_of(n.value()) }

  proof if @is_exact() { @ends() }
  if n.is_zero() or not numbers.divides(n, @target()) { return none }

  var rest = copy n, position = 0, stride = 1
  for at, factor in @factors {
    invariant stride == position_count(@factors[..at])
    invariant if @is_exact() {
      position == position_in(@factors[..at], n.value())
        and is_stripped(rest.value(), n.value(), @factors, at)
    }

    exponent = numbers.divide_out(edit rest, factor.base)
    proof if @is_exact() { strip_next(rest.value(), exponent, n.value(), @factors, at) }
    if exponent > factor.exponent { return none }
    position += exponent * stride
    stride *= factor.exponent + 1
  }

  proof if @is_exact() { nothing_is_left(rest.value(), n.value(), @factors) }
  proof rest.equals_by_value(one)

  // Something is left if `n` has only a part of a factor that couldn't be split.
  if rest == one { position } else { none }
}
