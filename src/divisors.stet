// Numbers the divisors of a factored target, so that the search can work on positions.
import big { Nat }
import ./numbers { Power, nat, one }

// A divisor's exponents are the digits of its position, in a mixed radix. So 1 is at position 0,
// and multiplying two divisors adds their positions, as long as the product is a divisor too.
pub type Position = Size

pub type Divisors { pub readonly factors: List<Power>, pub readonly values: List<Nat> }

// Returns how many divisors there would be, without listing them.
pub fn count(factors: [Power]) -> Nat {
  var total = one
  for factor in factors { total = total.mul(nat(factor.exponent + 1)) }
  total
}

pub fn Divisors.new(factors: [Power]) -> Divisors {
  var values: List<Nat> = [one]
  for factor in factors {
    for earlier in 0..values.size * factor.exponent {
      values.push(values[earlier].mul(factor.base))
    }
  }

  Divisors { factors: copy factors, values }
}

// Returns the position of the target itself.
pub fn Divisors.whole(self) -> Position { @values.size - 1 }

pub fn Divisors.target(self) -> read Nat { @values[@whole()] }

// Returns the positions of all that divides the divisor at `position`, lowest first.
pub fn Divisors.dividing(self, position: Position) -> List<Position> {
  var found: List<Position> = [0], digits = position, stride = 1
  for factor in @factors {
    radix = factor.exponent + 1
    for earlier in 0..found.size * (digits % radix) { found.push(found[earlier] + stride) }
    digits /= radix
    stride *= radix
  }

  found
}

// Returns the last of the factors' bases that's in the divisor at `position`.
pub fn Divisors.largest_base(self, position: Position) -> read Nat {
  require position > 0

  var digits = position
  for factor in @factors {
    digits /= factor.exponent + 1
    if digits == 0 { return factor.base }
  }

  panic("the position is past the last divisor")
}

// Returns none if `n` isn't one of the divisors.
pub fn Divisors.find(self, n: Nat) -> Position? {
  if n.is_zero() or not numbers.divides(n, @target()) { return none }

  var rest = copy n, position = 0, stride = 1
  for factor in @factors {
    exponent = numbers.divide_out(edit rest, factor.base)
    if exponent > factor.exponent { return none }
    position += exponent * stride
    stride *= factor.exponent + 1
  }

  // Something is left if `n` has only a part of a factor that couldn't be split.
  if rest == one { position } else { none }
}
