// Splits a number into primes, as far as the effort allows.
part proofs/factoring

import big { Nat }
import ./numbers { Power, is_less, modulo, nat, one }
import ./primes { Primality }
import ./proving
import ./theory { is_divisor, is_prime }

// How hard to try each number above 2^64. Smaller ones are always factored in full.
pub type Effort = Int where 0 <= it <= 1_000_000_000

// What factoring has to work with. `known_primes` are proved primes, which are tried as divisors.
pub data Means { effort: Effort, known_primes: [Nat] = [] }

// A factor that's `not_prime` is one that couldn't be split.
pub data Factor { power: Power, primality: Primality }

// The rho method takes a gcd once in this many steps, since that costs far more than a step.
const batch_size = 128

spec fn product_value(factors: [Factor]) -> Int {
  numbers.product_value(factors.map(found => found.power))
}

// The factors so far are in order, and each base has been taken out of `rest` in full.
spec fn are_extracted(factors: [Factor], rest: Nat) -> Bool {
  numbers.is_canonical(factors.map(found => found.power))
    and every found in factors { not is_divisor(found.power.base.value(), rest.value()) }
}

pub spec fn are_marked_truly(factors: [Factor]) -> Bool {
  every found in factors { found.primality.is_true_of(found.power.base) }
}

pub spec fn is_fully_factored(factors: [Factor]) -> Bool {
  every factor in factors { factor.primality is :prime }
}

spec fn Means.is_sound(self) -> Bool {
  every prime in @known_primes { is_prime(prime.value()) }
}

// Whether a product is written out in primes. A 1 among them does no harm.
pub spec fn is_written_out(powers: [Power]) -> Bool {
  every power in powers { power.base.value() == 1 or is_prime(power.base.value()) }
}

spec fn have_prime_bases(factors: [Factor]) -> Bool {
  every found in factors { is_prime(found.power.base.value()) }
}

// Returns the factors with the smallest base first.
pub fn factor(n: Nat, means: Means) -> List<Factor> {
  require not n.is_zero()
  claim product_value(result) == n.value()
  claim numbers.is_canonical(result.map(found => found.power))
  claim if proving.decisions_were_right() and means.is_sound() { are_marked_truly(result) }

  var factors = List<Factor>(), rest = copy n
  proof primes.small_primes_are_right()
  for prime in primes.small_primes {
    invariant product_value(factors) * rest.value() == n.value() and are_extracted(factors, rest)
    invariant are_marked_truly(factors)

    if numbers.small_divides(prime, rest) { extract(edit factors, edit rest, nat(prime), :prime) }
  }

  for prime in means.known_primes {
    invariant product_value(factors) * rest.value() == n.value() and are_extracted(factors, rest)
    invariant if means.is_sound() { are_marked_truly(factors) }

    if numbers.divides(prime, rest) { extract(edit factors, edit rest, prime, :prime) }
  }

  while rest != one {
    invariant product_value(factors) * rest.value() == n.value() and are_extracted(factors, rest)
    invariant if proving.decisions_were_right() and means.is_sound() { are_marked_truly(factors) }

    (base, primality) = find_base(rest, means)
    extract(edit factors, edit rest, base, primality)
  }

  factors
}

// Factors a product one base at a time, so that nothing which was written is searched for. Returns
// the factors with the smallest base first.
pub fn factor_product(powers: [Power], effort: Effort) -> List<Factor> {
  claim product_value(result) == numbers.product_value(powers)
  claim numbers.is_canonical(result.map(found => found.power))
  claim if proving.decisions_were_right() { are_marked_truly(result) }
  claim if proving.decisions_were_right() and is_written_out(powers) {
    every found in result { found.primality is not :not_prime }
  }

  // A small base is always factored in full. A large one may not be, and what's left of it mustn't
  // hide another of the factors, or the divisors would be miscounted.
  small = factor_each(powers.filter(power => not is_large(power.base)), effort)
  var coprime = small.map(found => found.power)
  for at, power in powers {
    invariant numbers.product_value(coprime) == product_value(small) * large_part(powers[..at])
    invariant if is_written_out(powers) { is_written_out(coprime) }

    if is_large(power.base) { add_coprime(edit coprime, power) }
  }

  proof parts_make_product(powers)

  factor_each(coprime, effort)
}

fn is_large(n: Nat) -> Bool { n.bit_length() > 64 }

fn factor_each(powers: [Power], effort: Effort) -> List<Factor> {
  require powers.all(power => power.exponent >= 1)
  claim product_value(result) == numbers.product_value(powers)
  claim numbers.is_canonical(result.map(found => found.power))
  claim if proving.decisions_were_right() { are_marked_truly(result) }
  claim if is_written_out(powers) { have_prime_bases(result) }

  var factors = List<Factor>()
  for power in powers {
    // A large prime is proved from the factors of a neighbor, which may be among those before it.
    known_primes = if is_large(power.base) { proved(factors).map(known => known.base) } else { [] }
    of_base = factor(power.base, Means { effort, known_primes })
    proof if is_written_out(powers) { factors_of_prime(of_base) }
    merge_all(edit factors, of_base, power.exponent)
  }

  factors
}

// Multiplies the factors by the product of `extras` to the power `exponent`.
fn merge_all(edit factors: List<Factor>, extras: [Factor], exponent: Size) {
  proved require exponent >= 1 and numbers.is_canonical(extras.map(found => found.power))
  proved require numbers.is_canonical(factors.map(found => found.power))
  claim product_value(factors)
    == product_value(old factors) * big.power(product_value(extras), exponent)
  claim numbers.is_canonical(factors.map(found => found.power))
  claim if are_marked_truly(old factors) and are_marked_truly(extras) { are_marked_truly(factors) }
  claim if have_prime_bases(old factors) and have_prime_bases(extras) { have_prime_bases(factors) }

  proof theory.power_of_one(exponent)
  for at, extra in extras {
    invariant product_value(factors)
      == product_value(old factors) * big.power(product_value(extras[..at]), exponent)
    invariant numbers.is_canonical(factors.map(found => found.power))

    raised = Power { ..extra.power, exponent: extra.power.exponent * exponent }
    proof next_raised(extras, at, exponent)
    merge(edit factors, Factor { power: raised, primality: extra.primality })
  }
}

// Multiplies the factors by one more, whose base may be among them already.
fn merge(edit factors: List<Factor>, take extra: Factor) {
  proved require numbers.is_canonical(factors.map(found => found.power))
  proved require extra.power.exponent >= 1 and extra.power.base.value() > 1
  claim product_value(factors) == product_value(old factors) * (old extra).power.value()
  claim numbers.is_canonical(factors.map(found => found.power))
  claim if are_marked_truly(old factors)
      and (old extra).primality.is_true_of((old extra).power.base) {
    are_marked_truly(factors)
  }

  claim if have_prime_bases(old factors) and is_prime((old extra).power.base.value()) {
    have_prime_bases(factors)
  }

  spec powers = factors.map(found => found.power)
  at = factors.partition_point(found => is_less(found.power.base, extra.power.base))
  if at < factors.size and factors[at].power.base == extra.power.base {
    factors[at].power.exponent += extra.power.exponent
    proof higher_exponent(powers, factors.map(found => found.power), at, extra.power)
  } else {
    proof if at < factors.size { powers[at].base.equals_by_value(extra.power.base) }
    proof numbers.product_with_one_more(powers, at, extra.power)
    spec expected = powers[..at] + [extra.power] + powers[at..]
    factors.insert(at, extra)
    prove factors.map(found => found.power) == expected
  }
}

// Multiplies `powers` by one more. Their bases are in order and share no factor, and any that would
// are split at their common one.
fn add_coprime(edit powers: List<Power>, power: Power) {
  claim numbers.product_value(powers) == numbers.product_value(old powers) * power.value()
  claim if is_written_out(old powers) and is_written_out([power]) { is_written_out(powers) }

  var pending: List<Power> = [power]
  loop {
    invariant numbers.product_value(powers) * numbers.product_value(pending)
      == numbers.product_value(old powers) * power.value()
    invariant if is_written_out(old powers) and is_written_out([power]) {
      is_written_out(powers) and is_written_out(pending)
    }

    spec (done, left) = (numbers.product_value(powers), numbers.product_value(pending))
    next = pending.pop() else break
    prove left == numbers.product_value(pending) * next.value()
    prove if next.base == one { next.value() == 1 } by { theory.power_of_one(next.exponent) }
    if next.base == one { continue }
    if powers.find_where(other => other.base.gcd(next.base) != one) is some(at) {
      proof product_without(powers, at)
      pieces = split_common(powers.remove(at), next)
      proof product_of_both(pending, pieces)
      pending.append(pieces)
      prove numbers.product_value(powers) * numbers.product_value(pending) == done * left
    } else {
      at = powers.partition_point(other => is_less(other.base, next.base))
      proof numbers.product_with_one_more(powers, at, next)
      powers.insert(at, next)
      prove numbers.product_value(powers) == done * powers[at].value()
    }
  }
}

// Returns three powers with the same product: what's left of each, and what their bases share.
fn split_common(take a: Power, take b: Power) -> List<Power> {
  claim numbers.product_value(result) == (old a).value() * (old b).value()
  claim if is_written_out([old a, old b]) { is_written_out(result) }

  common = a.base.gcd(b.base)
  from_a = take_out(edit a, common)
  from_b = take_out(edit b, common)
  proof big.exponents_add(common.value(), from_a, from_b)
  [a, b, Power { base: common, exponent: from_a + from_b }]
}

// Divides `power` by `divisor` as often as its base allows, and returns how often that was.
fn take_out(edit power: Power, divisor: Nat) -> Size {
  claim power.value() * big.power(divisor.value(), result) == (old power).value()
  claim if is_written_out([old power]) { is_written_out([power]) and is_prime(divisor.value()) }

  times = numbers.divide_out(edit power.base, divisor)
  if times == 0 { panic("the common factor isn't a divisor") }
  proof theory.power_of_both(power.base.value(), big.power(divisor.value(), times), power.exponent)
  proof theory.power_of_power(divisor.value(), times, power.exponent)

  times * power.exponent
}

pub fn powers_of(factors: [Factor]) -> List<Power> { factors.map(found => found.power) }

// Returns the factors whose bases are proved to be prime.
pub fn proved(factors: [Factor]) -> List<Power> {
  claim if are_marked_truly(factors) { numbers.has_prime_bases(result) }

  factors.filter(found => found.primality is :prime).map(found => found.power)
}

// Moves the whole power of `base` from `rest` to its place among the factors.
fn extract(edit factors: List<Factor>, edit rest: Nat, base: Nat, primality: Primality) {
  claim product_value(factors) * rest.value() == product_value(old factors) * (old rest).value()
  claim if are_extracted(old factors, old rest) { are_extracted(factors, rest) }
  claim if are_marked_truly(old factors) and primality.is_true_of(base) {
    are_marked_truly(factors)
  }

  power = Power { base, exponent: numbers.divide_out(edit rest, base) }
  if power.exponent == 0 { panic("the base isn't a divisor") }
  prove every found in factors {
    if is_divisor(found.power.base.value(), rest.value()) {
      is_divisor(found.power.base.value(), (old rest).value())
    }
  } by {
    theory.divides_multiple(found.power.base.value(), rest.value(), power.value())
  }

  at = factors.partition_point(found => is_less(found.power.base, base))
  spec powers = factors.map(found => found.power)
  proof numbers.product_with_one_more(powers, at, power)
  proof if are_extracted(factors, old rest) { numbers.stays_canonical(powers, at, power) }
  spec expected = powers[..at] + [power] + powers[at..]
  factors.insert(at, Factor { power, primality })
  prove factors.map(found => found.power) == expected
}

// Returns a divisor of `n` that's above 1, and can't be split any further.
fn find_base(n: Nat, means: Means) -> (Nat, Primality) {
  claim if proving.decisions_were_right() { result.1.is_true_of(result.0) }

  var base = copy n
  loop {
    primality = proving.decide(base, means)
    if primality is not :not_prime { return (base, primality) }
    smaller = split(base, means.effort) else return (base, primality)
    base = smaller
  }
}

// Returns a proper divisor of a composite that has no small prime factor.
fn split(n: Nat, effort: Effort) -> Nat? {
  limbs = n.limbs.size
  if limbs > 1 and effort == 0 { return none }
  if perfect_root(n) is some(base) { return base }

  // A step costs more on a longer number, so it gets fewer. A unit of effort is about 0.1 s.
  var steps = if limbs == 1 { Int.max_value() } else { effort * 8_000_000 / (16 + limbs * limbs) }
  var increment = one
  loop {
    divisor = try rho(n, increment, edit steps)
    if divisor != n { return divisor }
    increment = numbers.plus_one(increment)
  }
}

// The rho method is no quicker on the power of a large prime than on any other number.
fn perfect_root(n: Nat) -> Nat? {
  for degree in primes.primes_below(primes.max_large_exponent(n) + 1) {
    base = numbers.root(n, degree)
    if base.pow(degree) == n { return base }
  }

  none
}

// Pollard's rho method, with Brent's way of finding the cycle. Returns a divisor above 1, which is
// `n` itself if the walk was unlucky, or none if the steps run out.
fn rho(n: Nat, increment: Nat, edit steps: Int) -> Nat? {
  var walker = nat(2), lap = batch_size
  loop {
    marker = copy walker
    for _ in 0..lap by batch_size {
      if steps < batch_size { return none }
      steps -= batch_size

      var retraced = copy walker, gaps = one
      for _ in 0..batch_size {
        walker = advance(walker, increment, n)
        gaps = modulo(gaps.mul(distance(walker, marker)), n)
      }

      // The batch may have caught several primes, so look for its first step that caught one.
      if gaps.gcd(n) == one { continue }
      loop {
        retraced = advance(retraced, increment, n)
        divisor = distance(retraced, marker).gcd(n)
        if divisor != one { return divisor }
      }
    }

    lap *= 2
  }
}

fn advance(walker: Nat, increment: Nat, n: Nat) -> Nat {
  modulo(walker.mul(walker).add(increment), n)
}

fn distance(a: Nat, b: Nat) -> Nat {
  a.checked_sub(b) else b.checked_sub(a) else panic("one of two numbers is the larger")
}
