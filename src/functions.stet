// The totient and the divisor sum, run forward on a factored number.
import big { Nat }
import ./numbers { Power, minus_one, one }

// The divisor count isn't here. It ignores which primes are used, so patterns.stet inverts it.
pub table Function | noun: Str {
  totient          | "totient"
  sum              | "divisor sum"
}

pub fn Function.at_power(self, power: Power) -> Nat {
  require power.exponent >= 1, numbers.is_less(one, power.base)

  match self {
    :totient => power.base.pow(power.exponent - 1).mul(minus_one(power.base))
    :sum => {
      next_power = power.base.pow(power.exponent + 1)
      numbers.divide(minus_one(next_power), minus_one(power.base)).quotient
    }
  }
}

// Both functions are multiplicative. The bases have to be different primes.
pub fn Function.at(self, powers: [Power]) -> Nat {
  var total = one
  for power in powers { total = total.mul(@at_power(power)) }
  total
}
