// The totient and the divisor sum, run forward on a factored number.
import big { Nat }
import ./numbers { Power, minus_one, one, plus_one }

// The divisor count isn't here. It ignores which primes are used, so patterns.stet inverts it.
pub table Function | noun: Str {
  totient          | "totient"
  sum              | "divisor sum"
}

pub fn Function.at_power(self, power: Power) -> Nat {
  require power.exponent >= 1, not power.base.is_zero()

  match self {
    :totient => power.base.pow(power.exponent - 1).mul(minus_one(power.base))
    :sum => {
      var total = one
      for _ in 0..power.exponent { total = plus_one(total.mul(power.base)) }
      total
    }
  }
}

// Both functions are multiplicative. The bases have to be different primes.
pub fn Function.at(self, powers: [Power]) -> Nat {
  var total = one
  for power in powers { total = total.mul(@at_power(power)) }
  total
}
