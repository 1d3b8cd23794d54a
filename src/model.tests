// Slow, obvious versions of the spec's terms. They call none of the program's code.
import big { Nat }

pub fn parse(digits: Str) -> Nat {
  Nat.parse_decimal(digits, digits.size) else panic("not a number")
}

pub fn is_prime(n: Int) -> Bool {
  if n < 2 { return false }
  for divisor in 2..=n.isqrt() {
    if n % divisor == 0 { return false }
  }

  true
}

pub fn totient(n: Int) -> Int {
  var total = 0
  for other in 1..=n {
    if other.gcd(n) == 1 { total += 1 }
  }

  total
}

pub fn divisors(n: Int) -> List<Int> { List.filled_by(n, i => i + 1).filter(d => n % d == 0) }

// Returns each n from 1 to `limit` under its totient, by taking away the numbers that reduce to a
// smaller denominator: the totients of the divisors of n add up to n.
pub fn by_totient(limit: Size) -> Map<Int, List<Int>> {
  var values = List.filled_by(limit + 1, n => n)
  for d in 1..=limit {
    for multiple in 2 * d..=limit by d { values[multiple] -= values[d] }
  }

  by_value(values)
}

// Returns each n from 1 to `limit` under the sum of `weight` over its divisors.
pub fn by_divisor_total(limit: Size, weight: fn(Int) -> Int) -> Map<Int, List<Int>> {
  var values = List.filled(limit + 1, 0)
  for d in 1..=limit {
    for multiple in d..=limit by d { values[multiple] += weight(d) }
  }

  by_value(values)
}

fn by_value(values: [Int]) -> Map<Int, List<Int>> {
  var groups = Map<Int, List<Int>>()
  for n in 1..values.size { groups.get_or_insert(values[n], []).push(n) }
  groups
}

// Returns each way to write `n` as a product of parts from 2 to `ceiling` that never rise, in
// dictionary order.
pub fn products(n: Int, ceiling: Int) -> List<List<Int>> {
  if n == 1 { return [[]] }

  var found = List<List<Int>>()
  for part in 2..=min(n, ceiling) {
    if n % part != 0 { continue }
    for rest in products(n / part, part) { found.push([part] + rest) }
  }

  found
}

// Returns the least number with `count` divisors and no prime below `floor`, by trying every
// pattern on the first primes from there on.
pub fn least_of_all_patterns(count: Int, floor: Int = 2) -> Nat {
  bases = List.filled_by(200, i => floor + i).filter(n => is_prime(n))
  var least: Nat? = none
  for parts in products(count, count) {
    var number = Nat.from_u64(1)
    for index, part in parts {
      number = number.mul(Nat.from_u64(u64(bases[index])).pow(part - 1))
    }

    if least is some(best) and best.compare(number) < 0 { continue }
    least = number
  }

  least else panic("every count has a pattern")
}
