// Arithmetic on whole numbers of any size, beyond what the big library has.
import big { Nat }
import ./theory { is_divisor, is_prime }

pub const zero = Nat.zero()
pub const one = Nat.from_u64(1)

// `base` to the power `exponent`.
pub data Power { base: Nat, exponent: Size }

pub fn nat(n: Int) -> Nat {
  require n >= 0

  Nat.from_u64(u64(n))
}

pub fn is_less(a: Nat, b: Nat) -> Bool { a.compare(b) < 0 }

pub fn plus_one(n: Nat) -> Nat { n.add(one) }

pub fn minus_one(n: Nat) -> Nat { n.checked_sub(one) else panic("subtracted 1 from 0") }

pub fn divide(n: Nat, divisor: Nat) -> big.NatDivision {
  n.div_rem(divisor) else panic("divided by 0")
}

pub fn modulo(n: Nat, modulus: Nat) -> Nat { divide(n, modulus).remainder }

pub fn pow_mod(base: Nat, exponent: Nat, modulus: Nat) -> Nat {
  big.pow_mod(base, exponent, modulus) else panic("the modulus is 0")
}

pub fn divides(divisor: Nat, n: Nat) -> Bool { modulo(n, divisor).is_zero() }

// Like `divides`, but it allocates nothing, which matters in trial division.
pub fn small_divides(divisor: Int, n: Nat) -> Bool {
  require divisor > 0
  claim result == (n.value() % divisor == 0)

  var remainder: u64 = 0
  for at, limb in reverse n.limbs {
    invariant remainder == big.limbs_value(n.limbs[at..]) % divisor

    remainder = remainder.div_wide(limb, u64(divisor)).1
  }

  remainder == 0
}

// Divides `n` by `base` as often as that's exact, and returns how often that was.
pub fn divide_out(edit n: Nat, base: Nat) -> Size {
  require not n.is_zero(), is_less(one, base)
  claim n.value() * big.power(base.value(), result) == (old n).value()
  claim not is_divisor(base.value(), n.value())
  claim (result > 0) == is_divisor(base.value(), (old n).value())

  var exponent = 0
  loop {
    division = divide(n, base)
    if not division.remainder.is_zero() { return exponent }
    n = division.quotient
    exponent += 1
  }
}

// Returns the largest number whose power `degree` is at most `n`.
pub fn root(n: Nat, degree: Size) -> Nat {
  require degree >= 1, not n.is_zero()
  claim big.power(result.value(), degree) <= n.value() < big.power(result.value() + 1, degree)

  // Newton's method falls toward the root from any guess that's above it. But it crawls until the
  // guess is within one part in `degree`, so the first few bits are found by bisection.
  bits = n.bit_length().ceil_div(degree)
  var guess = one.shl(bits)
  proof theory.power_of_power(2, bits, degree)
  proof theory.larger_exponent(2, n.bit_length(), bits * degree)
  for bit in reverse max(bits - degree.bit_width(), 0)..bits {
    invariant n.value() < big.power(guess.value(), degree)

    lower = guess.checked_sub(one.shl(bit)) else panic("the guess is above each later bit")
    if is_less(n, lower.pow(degree)) { guess = lower }
  }

  proof theory.larger_base(guess.value(), guess.value() + 1, degree)
  loop {
    invariant n.value() < big.power(guess.value() + 1, degree)

    share = divide(n, guess.pow(degree - 1)).quotient
    next = divide(guess.mul(nat(degree - 1)).add(share), nat(degree)).quotient
    proof newton_step(n.value(), degree, guess.value(), share.value(), next.value())
    if not is_less(next, guess) { return guess }
    guess = next
  }
}

// A step never falls below the root, and it only fails to fall once it's there.
proof fn newton_step(n: Int, degree: Int, guess: Int, share: Int, next: Int) {
  require n > 0, degree >= 1, guess > 0, share == n / big.power(guess, degree - 1)
  require next == (guess * (degree - 1) + share) / degree
  claim n < big.power(next + 1, degree)
  claim next < guess or big.power(guess, degree) <= n

  theory.above_tangent(next + 1, guess, degree)
}

pub spec fn Power.value(self) -> Int { big.power(@base.value(), @exponent) }

pub fn Power.number(self) -> Nat { @base.pow(@exponent) }

pub fn Power.text(self) -> Text {
  if @exponent == 1 { "{@base}" } else { "{@base}^{@exponent}" }
}

pub spec fn product_value(powers: [Power]) -> Int {
  claim if has_prime_bases(powers) { result > 0 }

  last = powers.last() else return 1
  product_value(powers[..powers.size - 1]) * last.value()
}

// No base is repeated, and none is there for nothing.
pub spec fn is_canonical(powers: [Power]) -> Bool {
  every j in 0..powers.size {
    powers[j].exponent >= 1
      and powers[j].base.value() > 1
      and every i in 0..j { powers[i].base.value() < powers[j].base.value() }
  }
}

pub proof fn stays_canonical(powers: [Power], at: Int, power: Power) {
  require is_canonical(powers), 0 <= at <= powers.size, power.exponent > 0, power.base.value() > 1
  require at == 0 or powers[at - 1].base.value() < power.base.value()
  require at == powers.size or power.base.value() < powers[at].base.value()
  claim is_canonical(powers[..at] + [power] + powers[at..])
}

pub spec fn has_prime_bases(powers: [Power]) -> Bool {
  every power in powers { is_prime(power.base.value()) }
}

pub spec fn is_factorization(powers: [Power]) -> Bool {
  is_canonical(powers) and has_prime_bases(powers)
}

pub proof fn primes_of_product(p: Int, powers: [Power]) {
  require is_prime(p), has_prime_bases(powers), every power in powers { power.base.value() != p }
  claim product_value(powers) > 0 and not is_divisor(p, product_value(powers))

  if powers.last() is some(last) {
    primes_of_product(p, powers[..powers.size - 1])
    theory.prime_divides_power(p, last.base.value(), last.exponent)
    theory.prime_divides_a_factor(p, product_value(powers[..powers.size - 1]), last.value())
  }
}

pub proof fn product_with_one_more(powers: [Power], at: Int, power: Power) {
  require 0 <= at <= powers.size
  claim product_value(powers[..at] + [power] + powers[at..])
    == product_value(powers) * power.value()
}

pub fn product(powers: [Power]) -> Nat {
  claim result.value() == product_value(powers)

  var total = one
  for power in powers { total = total.mul(power.number()) }

  total
}

// Writes a product as in "2^3 * 5".
pub fn product_text(powers: [Power]) -> Text {
  if powers.is_empty() { "1" } else { powers.map(power => power.text()).join(" * ") }
}
