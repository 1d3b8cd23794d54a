// The totient, the divisor sum and the divisor count, run forward on a factored number.
import big { Nat }
import ./numbers { Power, minus_one, one }
import ./theory { Whole, Wholes }

pub table Function | noun: Str {
  totient          | "totient"
  sum              | "divisor sum"
  count            | "divisor count"
}

// A function for which only finitely many prime powers could contribute to a target. The divisor
// count ignores which primes are used, so any of them could.
pub type Finite = Function where it is not :count

// The function's value by its definition, with no factoring.
pub spec fn Function.value_of(self, n: Int) -> Int {
  opaque
  match self {
    :totient => theory.totient(n)
    :sum => theory.divisor_sum(n)
    :count => theory.divisor_count(n)
  }
}

pub spec fn Function.is_solution(self, n: Int, target: Int) -> Bool {
  n > 0 and @value_of(n) == target
}

pub spec fn Function.never_gives(self, target: Int) -> Bool {
  opaque
  every n: Whole { not @is_solution(n.value, target) }
}

pub spec fn Function.are_different_solutions(self, list: [Int], target: Int) -> Bool {
  list.all_distinct(n => n) and every n in list { @is_solution(n, target) }
}

// Whether the target has no more than `total` solutions.
pub spec fn Function.has_at_most(self, total: Int, target: Int) -> Bool {
  opaque
  every list: Wholes {
    if @are_different_solutions(list.values, target) { list.values.size <= total }
  }
}

pub spec fn Function.value_at_power(self, p: Int, e: Int) -> Int {
  match self {
    :totient => big.power(p, e) - big.power(p, e - 1)  // All but the multiples of p.
    :sum => theory.sum_of_powers(p, e)
    :count => e + 1
  }
}

// The functions are multiplicative, so this is their value if the bases are different primes.
pub spec fn Function.value_at(self, powers: [Power]) -> Int {
  last = powers.last() else return 1
  @value_at(powers[..powers.size - 1]) * @value_at_power(last.base.value(), last.exponent)
}

pub proof fn with_new_prime(function: Function, p: Int, e: Int, m: Int) {
  require theory.is_prime(p), e >= 1, m > 0, not theory.is_divisor(p, m)
  claim function.value_of(m * big.power(p, e))
    == function.value_of(m) * function.value_at_power(p, e)

  theory.totient_with_new_prime(p, e, m)
  theory.divisors_with_new_prime(p, e, m)
}

pub proof fn value_is_positive(function: Function, n: Int) {
  require n > 0
  decreases n
  claim function.value_of(n) > 0

  if n == 1 { return }
  p = theory.least_prime(n)
  (e, m) = (theory.exponent_of(p, n), theory.without_prime(p, n))
  theory.splits_at_prime(p, n)
  with_new_prime(function, p, e, m)
  value_is_positive(function, m)
  value_at_power_is_positive(function, p, e)
}

proof fn value_at_power_is_positive(function: Function, p: Int, e: Int) {
  require p > 1, e >= 1
  claim function.value_at_power(p, e) > 0
}

// Each prime power of a number has a share of the number's value, and the rest makes up the rest.
pub proof fn value_splits(function: Function, p: Int, n: Int) {
  require theory.is_prime(p), theory.is_divisor(p, n)

  spec share = function.value_at_power(p, theory.exponent_of(p, n))
  claim theory.is_divisor(share, function.value_of(n))
    and function.value_of(n) / share == function.value_of(theory.without_prime(p, n))

  (e, m) = (theory.exponent_of(p, n), theory.without_prime(p, n))
  theory.splits_at_prime(p, n)
  with_new_prime(function, p, e, m)
  value_is_positive(function, m)
}

// A list that's as long as the count has no room for a missing solution.
pub proof fn full_list_has(function: Function, target: Int, list: [Int], n: Int) {
  require function.has_at_most(list.size, target), function.are_different_solutions(list, target)
  claim if function.is_solution(n, target) { list.has(n) }

  longer = Wholes { values: list + [n] }
  prove not function.are_different_solutions(longer.values, target)
}

pub proof fn none_if_none_counted(function: Function, target: Int) {
  claim if function.has_at_most(0, target) { function.never_gives(target) }

  if function.has_at_most(0, target) {
    prove every n: Whole { not function.is_solution(n.value, target) } by {
      full_list_has(function, target, [], n.value)
    }
  }
}

pub proof fn formula_meets_definition(function: Function, powers: [Power]) {
  require numbers.is_canonical(powers), numbers.has_prime_bases(powers)
  claim function.value_at(powers) == function.value_of(numbers.product_value(powers))

  if powers.last() is some(last) {
    rest = powers[..powers.size - 1]
    formula_meets_definition(function, rest)
    numbers.primes_of_product(last.base.value(), rest)
    with_new_prime(function, last.base.value(), last.exponent, numbers.product_value(rest))
  }
}

pub fn Function.at_power(self, power: Power) -> Nat {
  require power.exponent >= 1, numbers.is_less(one, power.base)
  claim result.value() == @value_at_power(power.base.value(), power.exponent)

  match self {
    :totient => power.base.pow(power.exponent - 1).mul(minus_one(power.base))
    :sum => {
      proof theory.geometric_series(power.base.value(), power.exponent)
      next_power = power.base.pow(power.exponent + 1)
      numbers.divide(minus_one(next_power), minus_one(power.base)).quotient
    }
    :count => numbers.nat(power.exponent + 1)
  }
}

pub fn Function.at(self, powers: [Power]) -> Nat {
  claim result.value() == @value_at(powers)

  var total = one
  for power in powers { total = total.mul(@at_power(power)) }

  total
}
