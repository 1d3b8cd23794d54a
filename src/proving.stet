// Proves that a large number n is prime, from the factors of n - 1 or of n + 1.
//
// Both proofs show that every prime in n is 1 or -1 modulo F, where F is the factored part of the
// neighbor. If F - 1 is above the square root of n, then n has no room for two such primes. The
// proof from n - 1 is Pocklington's, and the one from n + 1 is Morrison's.
//
// This suits the search, whose candidates are nearly all next to a divisor of the factored target.
import big { Nat }
import ./factoring { Means }
import ./numbers { Power, is_less, minus_one, modulo, nat, one, plus_one, zero }
import ./primes { Primality }

type Side = below | above

// Where powers are taken: among the residues modulo n, or among the numbers x + y * sqrt(d) modulo
// n, up to a common factor. If n is prime, these groups have n - 1 and n + 1 members.
type Group = residues | quadratic(d: Nat)

// At least about half of all bases work for a prime, so this many failures are very unlikely. But
// small ones won't do: if n - 1 is a multiple of 8 and of each small prime, they're all squares.
const first_base = 1 << 32
const last_base = first_base + 1000

// The one thing that the claims about answers take on trust: each time that `decide` has called a
// number prime, or not prime, it was right.
pub spec fn decisions_were_right() -> Bool {
  every decide(n, _) returned primality { primality.is_true_of(n) }
}

pub fn decide(n: Nat, means: Means) -> Primality {
  // No large number is called prime on the word of the screening alone.
  claim if result is :prime and n.bit_length() > 64 { prove_from(n) returned :prime }

  screened = primes.screen(n)
  if screened is not :unproved { return screened }

  // Both sides get a cheap try before either gets a costly one.
  var efforts: List<factoring.Effort> = [0, min(1, means.effort), means.effort]
  efforts.dedup()
  for effort in efforts {
    for side in Side.all {
      if enough_factors(n, side, Means { ..means, effort }) is some(factors) {
        return prove_from(n, side, factors)
      }
    }
  }

  :unproved
}

fn neighbor(n: Nat, side: Side) -> Nat {
  match side {
    :below => minus_one(n)
    :above => plus_one(n)
  }
}

// A prime in n could be as small as F - 1, and there mustn't be room for two of those.
spec fn are_enough(factors: [Power], n: Nat) -> Bool {
  least = numbers.product_value(factors) - 1
  least * least > n.value()
}

// Returns as few proved factors of the neighbor as a proof needs, or none if they're too few.
fn enough_factors(n: Nat, side: Side, means: Means) -> List<Power>? {
  claim if result is some(factors) { are_enough(factors, n) }

  var powers = factoring.proved(factoring.factor(neighbor(n, side), means))
  powers.sort_with((a, b) => is_less(b.number(), a.number()))
  for count in 1..=powers.size {
    if is_less(n, minus_one(numbers.product(powers[..count])).pow(2)) {
      return copy powers[..count]
    }
  }

  none
}

fn prove_from(n: Nat, side: Side, factors: [Power]) -> Primality {
  proved require are_enough(factors, n)
  claim if result is :prime {
    every factor in factors { check_factor(n, _, _, factor.base) returned :prime }
  }

  // The group is the one that has as many members as the neighbor, if n is prime.
  claim before check_factor(_, group, order, _) {
    match group {
      :residues => side is :below and order.value() == n.value() - 1
      :quadratic(d) =>
        side is :above and order.value() == n.value() + 1 and is_nonsquare(d.value(), n.value())
    }
  }

  group: Group = match side {
    :below => :residues
    :above => :quadratic(find_nonsquare(n) else return :unproved)
  }

  for factor in factors {
    verdict = check_factor(n, group, neighbor(n, side), factor.base)
    if verdict is not :prime { return verdict }
  }

  :prime
}

// Looks for a member of the group whose order, modulo each prime in `n`, divides `order` but not
// `order / prime`. Finding one is reported as `prime`, which it shows as far as this factor goes.
fn check_factor(n: Nat, group: Group, order: Nat, prime: Nat) -> Primality {
  claim if result is :prime {
    any Group.gap(_, base, exponent, _) returned gap {
      exponent.value() == order.value() / prime.value()
        and gap.gcd(n) == one
        and any Group.gap(_, same, whole, _) returned closed {
          same == base and whole == order and closed.is_zero()
        }
    }
  }

  part = numbers.divide(order, prime).quotient
  for base in first_base..=last_base {
    if numbers.divides(n, nat(base)) { continue }  // A multiple of `n` isn't among the residues.
    if not group.gap(nat(base), order, n).is_zero() { return :not_prime }
    common = group.gap(nat(base), part, n).gcd(n)
    if common == one { return :prime }
    if common != n { return :not_prime }
  }

  :unproved
}

spec fn is_nonsquare(d: Int, n: Int) -> Bool { n > 0 and big.power(d, (n - 1) / 2) % n == n - 1 }

// Returns a number that isn't a square modulo `n`, by Euler's criterion.
fn find_nonsquare(n: Nat) -> Nat? {
  claim if result is some(d) { is_nonsquare(d.value(), n.value()) }

  last = minus_one(n)
  for base in first_base..=last_base {
    if numbers.pow_mod(nat(base), last.shr(1), n) == last { return nat(base) }
  }

  none
}

// Raises the member that `base` names to a power. Returns a number below `n` that's a multiple of
// just those primes in `n` modulo which the power is the identity.
fn Group.gap(self, base: Nat, exponent: Nat, n: Nat) -> Nat {
  match self {
    :residues => modulo(numbers.pow_mod(base, exponent, n).add(minus_one(n)), n)
    :quadratic(d) => lucas_term(base, d, exponent, n)
  }
}

// Returns y modulo `n`, where x + y * sqrt(d) is (base + sqrt(d))^exponent.
fn lucas_term(base: Nat, d: Nat, exponent: Nat, n: Nat) -> Nat {
  var x = one, y = zero
  for bit in reverse 0..exponent.bit_length() {
    (x, y) = (modulo(x.mul(x).add(y.mul(y).mul(d)), n), modulo(x.mul(y).shl(1), n))
    if exponent.has_bit(bit) {
      (x, y) = (modulo(x.mul(base).add(y.mul(d)), n), modulo(y.mul(base).add(x), n))
    }
  }

  y
}
