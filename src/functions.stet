// The totient and the divisor sum, run forward on a factored number.
import big { Nat }
import ./numbers { Power, minus_one, one }

// The divisor count isn't here. It ignores which primes are used, so patterns.stet inverts it.
pub table Function | noun: Str {
  totient          | "totient"
  sum              | "divisor sum"
}

// The divisors of p^e are 1, p and so on up to p^e.
pub spec fn sum_of_powers(p: Int, e: Int) -> Int {
  if e <= 0 { 1 } else { sum_of_powers(p, e - 1) + big.power(p, e) }
}

pub spec fn Function.value_at_power(self, p: Int, e: Int) -> Int {
  match self {
    :totient => big.power(p, e) - big.power(p, e - 1)  // All but the multiples of p.
    :sum => sum_of_powers(p, e)
  }
}

// Both functions are multiplicative, so this is their value if the bases are different primes.
pub spec fn Function.value_at(self, powers: [Power]) -> Int {
  last = powers.last() else return 1
  @value_at(powers[..powers.size - 1]) * @value_at_power(last.base.value(), last.exponent)
}

proof fn geometric_series(p: Int, e: Int) {
  require e >= 0
  claim sum_of_powers(p, e) * (p - 1) == big.power(p, e + 1) - 1
}

pub fn Function.at_power(self, power: Power) -> Nat {
  require power.exponent >= 1, numbers.is_less(one, power.base)
  claim result.value() == @value_at_power(power.base.value(), power.exponent)

  match self {
    :totient => power.base.pow(power.exponent - 1).mul(minus_one(power.base))
    :sum => {
      proof geometric_series(power.base.value(), power.exponent)
      next_power = power.base.pow(power.exponent + 1)
      numbers.divide(minus_one(next_power), minus_one(power.base)).quotient
    }
  }
}

pub fn Function.at(self, powers: [Power]) -> Nat {
  claim result.value() == @value_at(powers)

  var total = one
  for power in powers { total = total.mul(@at_power(power)) }

  total
}
