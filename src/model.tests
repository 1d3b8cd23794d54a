// Slow, obvious versions of the spec's terms. They call none of the program's code.
import big { Nat }

pub fn parse(digits: Str) -> Nat { Nat.parse_decimal(digits) else panic("not a number") }

pub fn is_prime(n: Int) -> Bool {
  if n < 2 { return false }
  for divisor in 2..=n.isqrt() {
    if n % divisor == 0 { return false }
  }

  true
}

pub fn totient(n: Int) -> Int {
  var total = 0
  for other in 1..=n {
    if other.gcd(n) == 1 { total += 1 }
  }

  total
}

pub fn divisors(n: Int) -> List<Int> { List.filled_by(n, i => i + 1).filter(d => n % d == 0) }
