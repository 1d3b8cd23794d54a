// Assembles the numbers in a range that have a given divisor count.
//
// A number is built from its smallest prime up, and each exponent plus one is a part of the count.
// A branch ends as soon as the least number that it could lead to is above the range. The largest
// prime is then sought only among the bases that put the number in the range.
import big { Nat }
import ./factoring { Means }
import ./numbers { Power, is_less, minus_one, nat, one, plus_one }
import ./primes { Primality, Sieve }
import ./proving
import ./ranges { Range }
import ./shortlist { Find, Shortlist }

// Below this, it's quicker to look a base up in the sieve than to test it.
const sieved_limit = 1 << 24

// Primes that agree in this many leading bits share a lower bound, so that few have to be kept.
const floor_bits = 12

pub type Assembler {
  pub readonly target: Nat,
  pub readonly top: Nat,  // No range goes above this.
  sieve: Sieve,
  bounds: Map<(Nat, Int), Nat>,  // What `lower_bound` has worked out.
}

pub fn Assembler.new(target: Nat, top: Nat) -> Assembler {
  require not target.is_zero()

  Assembler { target, top, sieve: Sieve(), bounds: Map() }
}

// Offers the shortlist every solution that's in its range.
pub fn Assembler.gather(edit self, edit shortlist: Shortlist) {
  var chosen = List<Power>()
  if @target == one {
    shortlist.offer(Find { number: one, powers: chosen })
  } else {
    @explore(edit shortlist, edit chosen, one, @target, 2)
  }
}

// Tries each way to make the count `left`, which is above 1, from primes that are at least `floor`.
// `product` is `chosen`'s.
fn Assembler.explore(
  edit self,
  edit shortlist: Shortlist,
  edit chosen: List<Power>,
  product: Nat,
  left: Nat,
  floor: Int,
) {
  var parts = @parts_of(left)
  if parts.last() is some(part) and nat(part) == left {
    @finish(edit shortlist, chosen, product, part - 1, floor)
    parts.pop()
  }

  if parts.is_empty() { return }

  var prime = @sieve.first_from(floor)
  while not shortlist.range.ends_below(product.mul(@lower_bound(left, prime))) {
    for part in parts {
      power = Power { base: nat(prime), exponent: part - 1 }
      rest = numbers.divide(left, nat(part)).quotient
      chosen.push(power)
      @explore(edit shortlist, edit chosen, product.mul(power.number()), rest, prime + 1)
      chosen.pop()
    }

    prime = @sieve.first_from(prime + 1)
  }
}

// Tries each last prime that's at least `floor`, from the shortlist's end of the range.
fn Assembler.finish(
  edit self,
  edit shortlist: Shortlist,
  chosen: [Power],
  product: Nat,
  exponent: Size,
  floor: Int,
) {
  var base = first_base(shortlist.range.divided_by(product), shortlist.end, exponent, floor)
  while not is_less(base, nat(floor)) {
    power = Power { base, exponent }
    number = product.mul(power.number())
    if not shortlist.range.has(number) { return }

    primality = @screen(base)
    if primality is not :not_prime {
      doubt = if primality is :unproved { copy base } else { none }
      shortlist.offer(Find { number, powers: chosen + [power], doubt })
    }

    base = if shortlist.end is :smallest { plus_one(base) } else { minus_one(base) }
  }
}

// Returns the base to start at. No base that's nearer to `end` has its power in `wanted`, and is at
// least `floor` too.
fn first_base(wanted: Range, end: ranges.End, exponent: Size, floor: Int) -> Nat {
  match end {
    :smallest => {
      if wanted.from is some(low) and is_less(nat(floor).pow(exponent), low) {
        return plus_one(numbers.root(minus_one(low), exponent))
      }

      nat(floor)
    }
    :largest => {
      high = wanted.to else panic("a divisor count's range has a top")
      if is_less(high, nat(floor).pow(exponent)) {
        numbers.zero
      } else {
        numbers.root(high, exponent)
      }
    }
  }
}

// Spends no effort, since most finds are dropped before they're needed.
fn Assembler.screen(edit self, n: Nat) -> Primality {
  if n.to_u64() is some(small) and small < sieved_limit {
    return if @sieve.first_from(Int(small)) == Int(small) { :prime } else { :not_prime }
  }

  proving.decide(n, Means { effort: 0 })
}

// Returns the divisors of `left` that are one more than the exponent of a power up to the top.
fn Assembler.parts_of(self, left: Nat) -> List<Int> {
  var parts = List<Int>()
  for part in 2..=@top.bit_length() {
    if not numbers.small_divides(part, left) { continue }
    parts.push(part)
    if nat(part) == left { break }
  }

  parts
}

// No number below the result has `left` divisors and no prime below `floor`.
fn Assembler.lower_bound(edit self, left: Nat, floor: Int) -> Nat {
  if left == one { return one }

  key = (left, floor - floor % (1 << max(floor.bit_width() - floor_bits, 0)))
  if @bounds.get(key) is some(known) { return known }

  // Each prime factor at most doubles the count, so a large count is often out of reach at once.
  prime = @sieve.first_from(key.1)
  var bound = plus_one(@top)
  if is_less(nat(prime).pow(left.bit_length() - 1), bound) {
    for part in @parts_of(left) {
      rest = numbers.divide(left, nat(part)).quotient
      least = nat(prime).pow(part - 1).mul(@lower_bound(rest, prime + 1))
      if is_less(least, bound) { bound = least }
    }
  }

  @bounds[key] = bound
  bound
}
