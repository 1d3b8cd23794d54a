// Assembles the numbers in a range that have a given divisor count.
//
// This is the search for `count` with a range. Any prime could contribute to a divisor count, so it
// has no list of candidates, and shares nothing with range_search.stet but the shortlist it fills.
//
// A number is built from its smallest prime up, and each exponent plus one is a part of the count.
// A branch ends as soon as the least number that it could lead to, which lower_bounds.stet works
// out, is above the range. The largest prime is then sought only among the bases that put the
// number in the range.
part proofs/assembly

import big { Nat }
import ./factoring { Means }
import ./lower_bounds { LowerBounds, fits, part_is_small, splits }
import ./numbers { Power, is_less, minus_one, nat, one, plus_one }
import ./primes { Primality, Sieve }
import ./proving { decisions_were_right }
import ./ranges { End, Range }
import ./shortlist { Find, Shortlist }
import ./theory { Whole, first_exponent, is_divisor, is_prime, later_part, least_prime }

// Below this, it's quicker to look a base up in the sieve than to test it.
const sieved_limit = 1 << 24

// A part to give the next prime, and a bound on the numbers that it leads to.
data PartChoice { part: Int, least: Nat }

pub type Assembler {
  pub readonly target: Nat,
  pub readonly top: Nat,  // No range goes above this.
  sieve: Sieve,
  bounds: LowerBounds,
}

pub spec fn Assembler.can_find(self, n: Int) -> Bool {
  0 < n <= @top.value() and theory.divisor_count(n) == @target.value()
}

pub spec fn Assembler.is_like(self, other: Assembler) -> Bool {
  @target == other.target and @top == other.top
}

pub fn Assembler.new(target: Nat, top: Nat) -> Assembler {
  require not target.is_zero()

  Assembler { target, top, sieve: Sieve(), bounds: LowerBounds(top) }
}

// Offers the shortlist every solution that's in its range.
pub fn Assembler.gather(edit self, edit shortlist: Shortlist) {
  claim @is_like(old self) and shortlist.follows(old shortlist)
  claim every n: Whole {
    if decisions_were_right() and @can_find(n.value) { shortlist.settles(n.value) }
  } by {
    theory.only_one_has_one_divisor(n.value)
  }

  claim if decisions_were_right() and (old shortlist).is_sound() { shortlist.is_sound() }

  var chosen = List<Power>()
  if @target == one {
    shortlist.offer(Find { number: one, powers: chosen })
  } else {
    @explore(edit shortlist, edit chosen, one, @target, 2)
  }
}

// Tries each way to make the count `left`, which is above 1, from primes that are at least `floor`.
// `product` is `chosen`'s.
fn Assembler.explore(
  edit self,
  edit shortlist: Shortlist,
  edit chosen: List<Power>,
  product: Nat,
  left: Nat,
  floor: Int,
) {
  require not product.is_zero(), is_less(one, left), floor > 1
  spec was_sound = (old shortlist).is_sound() and numbers.has_prime_bases(old chosen)
  spec top = old @top.value()
  claim @is_like(old self) and shortlist.follows(old shortlist) and chosen == old chosen
  claim every n: Whole {
    if decisions_were_right() and fits(n.value, left.value(), floor) and n.value <= top {
      shortlist.settles(product.value() * n.value)
    }
  }

  claim if decisions_were_right() and was_sound { shortlist.is_sound() }

  var parts = @parts_of(left)
  if parts.last() is some(part) and nat(part) == left {
    @finish(edit shortlist, chosen, product, part - 1, floor)
    parts.pop()
  }

  prove every n: Whole {
    if decisions_were_right() and fits(n.value, left.value(), floor) and n.value <= top {
      n.value > 1
        and (shortlist.settles(product.value() * n.value) or parts.has(first_exponent(n.value) + 1))
    }
  } by {
    splits(n.value, left.value(), floor)
    part_is_small(n.value, top)
    last = Whole { value: least_prime(n.value) }
    prove if later_part(n.value) == 1 {
      shortlist.settles(product.value() * big.power(last.value, first_exponent(n.value)))
    }
  }

  if parts.is_empty() { return }

  var prime = @sieve.first_from(floor)
  choices = @choices_of(parts, product, left, prime, shortlist.end)
  loop {
    invariant is_prime(prime) and if decisions_were_right() and was_sound { shortlist.is_sound() }
    invariant every n: Whole {
      if decisions_were_right() and fits(n.value, left.value(), floor) and n.value <= top {
        shortlist.settles(product.value() * n.value)
          or (n.value > 1
            and least_prime(n.value) >= prime
            and is_led_to(n.value, product.value(), choices))
      }
    }

    bound = @bounds.for_count(edit @sieve, left, prime)
    if shortlist.range.ends_below(product.mul(bound)) { return }
    spec start = shortlist
    for at, choice in choices {
      invariant @is_like(old self) and shortlist.follows(start) and chosen == old chosen
      invariant if decisions_were_right() and was_sound { shortlist.is_sound() }
      invariant every n: Whole {
        if decisions_were_right()
            and fits(n.value, left.value(), floor)
            and 1 < n.value <= top
            and least_prime(n.value) == prime
            and is_led_to(n.value, product.value(), choices[..at]) {
          shortlist.settles(product.value() * n.value)
        }
      }

      if shortlist.range.ends_below(choice.least) { continue }

      part = choice.part
      power = Power { base: nat(prime), exponent: part - 1 }
      rest = numbers.divide(left, nat(part)).quotient
      chosen.push(power)
      @explore(edit shortlist, edit chosen, product.mul(power.number()), rest, prime + 1)
      chosen.pop()
      prove every n: Whole {
        if decisions_were_right()
            and fits(n.value, left.value(), floor)
            and 1 < n.value <= top
            and least_prime(n.value) == prime
            and first_exponent(n.value) + 1 == part {
          shortlist.settles(product.value() * n.value)
        }
      } by {
        splits(n.value, left.value(), floor)
        later = Whole { value: later_part(n.value) }
        prove shortlist.settles(product.value() * power.value() * later.value)
      }
    }

    prime = @sieve.first_from(prime + 1)
  }
}

// Bounds each of `parts`. If the smallest numbers are wanted, the best comes first, so that the
// shortlist narrows soon.
fn Assembler.choices_of(
  edit self,
  parts: [Int],
  product: Nat,
  left: Nat,
  prime: Int,
  end: End,
) -> List<PartChoice> {
  proved require prime > 1 and every part in parts { part > 1 and is_divisor(part, left.value()) }
  claim @is_like(old self) and every choice in result { parts.has(choice.part) }
  claim every n: Whole {
    if fits(n.value, left.value(), prime) and parts.has(first_exponent(n.value) + 1) {
      is_led_to(n.value, product.value(), result)
    }
  }

  var choices = List<PartChoice>()
  for at, part in parts {
    invariant every n: Whole {
      if fits(n.value, left.value(), prime) and parts[..at].has(first_exponent(n.value) + 1) {
        is_led_to(n.value, product.value(), choices)
      }
    }

    bound = @bounds.for_part(edit @sieve, part, left, prime)
    choices.push(PartChoice { part, least: product.mul(bound) })
  }

  if end is :smallest { choices.sort_with((a, b) => is_less(a.least, b.least)) }
  choices
}

// Tries each last prime that's at least `floor`, from the shortlist's end of the range.
fn Assembler.finish(
  edit self,
  edit shortlist: Shortlist,
  chosen: [Power],
  product: Nat,
  exponent: Size,
  floor: Int,
) {
  require not product.is_zero(), exponent > 0, floor > 1
  spec was_sound = (old shortlist).is_sound() and numbers.has_prime_bases(chosen)
  claim @is_like(old self) and shortlist.follows(old shortlist)
  claim every p: Whole {
    if decisions_were_right() and is_prime(p.value) and p.value >= floor {
      shortlist.settles(product.value() * big.power(p.value, exponent))
    }
  }

  claim if decisions_were_right() and was_sound { shortlist.is_sound() }

  var base = first_base(shortlist.range.divided_by(product), shortlist.end, exponent, floor)
  while not is_less(base, nat(floor)) {
    invariant shortlist.end is :largest or base.value() >= floor
    invariant shortlist.whole.is_reached_by(
      product.value() * big.power(base.value(), exponent),
      shortlist.end,
    )
    invariant every p: Whole {
      if decisions_were_right()
          and is_prime(p.value)
          and p.value >= floor
          and shortlist.end.comes_before(p.value, base.value()) {
        shortlist.settles(product.value() * big.power(p.value, exponent))
      }
    }

    power = Power { base, exponent }
    number = product.mul(power.number())
    prove every p: Whole {
      if p.value >= 0 {
        other = product.value() * big.power(p.value, exponent)
        (p.value < base.value()) == (other < number.value())
          and (p.value > base.value()) == (other > number.value())
      }
    } by {
      larger_number(product.value(), p.value, base.value(), exponent)
      larger_number(product.value(), base.value(), p.value, exponent)
    }

    if not shortlist.range.has(number) { return }

    primality = @screen(base)
    if primality is not :not_prime {
      doubt = if primality is :unproved { copy base } else { none }
      shortlist.offer(Find { number, powers: chosen + [power], doubt })
    }

    base = if shortlist.end is :smallest { plus_one(base) } else { minus_one(base) }
  }
}

// Returns the base to start at. No base that's nearer to `end` has its power in `wanted`, and is at
// least `floor` too.
fn first_base(wanted: Range, end: End, exponent: Size, floor: Int) -> Nat {
  require exponent > 0, floor > 1
  claim end is :largest or result.value() >= floor
  claim wanted.is_reached_by(big.power(result.value(), exponent), end)
  claim every p: Whole {
    if p.value >= floor and end.comes_before(p.value, result.value()) {
      not wanted.holds(big.power(p.value, exponent))
    }
  } by {
    theory.larger_base(floor, p.value, exponent)
    if end is :smallest {
      theory.larger_base(p.value, result.value() - 1, exponent)
    } else {
      theory.larger_base(result.value() + 1, p.value, exponent)
    }
  }

  match end {
    :smallest => {
      if wanted.from is some(low) and is_less(nat(floor).pow(exponent), low) {
        base = plus_one(numbers.root(minus_one(low), exponent))
        proof larger_number(1, floor, base.value(), exponent)
        return base
      }

      nat(floor)
    }
    :largest => {
      high = wanted.to else panic("a divisor count's range has a top")
      if is_less(high, nat(floor).pow(exponent)) {
        numbers.zero
      } else {
        numbers.root(high, exponent)
      }
    }
  }
}

// Spends no effort, since most finds are dropped before they're needed.
fn Assembler.screen(edit self, n: Nat) -> Primality {
  claim @is_like(old self) and if decisions_were_right() { result.is_true_of(n) }

  if n.to_u64() is some(small) and small < sieved_limit {
    return if @sieve.first_from(Int(small)) == Int(small) { :prime } else { :not_prime }
  }

  proving.decide(n, Means { effort: 0 })
}

// Returns the divisors of `left` that are one more than the exponent of a power up to the top.
fn Assembler.parts_of(self, left: Nat) -> List<Int> {
  require not left.is_zero()
  claim every part in 2..=big.bit_size(@top.value()) {
    if is_divisor(part, left.value()) { result.has(part) }
  }

  claim every at in 0..result.size {
    result[at] > 1
      and is_divisor(result[at], left.value())
      and (result[at] < left.value() or at == result.size - 1)
  }

  var parts = List<Int>()
  for part in 2..=@top.bit_length() {
    invariant every done in 2..part {
      if is_divisor(done, left.value()) { parts.has(done) }
    }

    invariant every kept in parts { 1 < kept < left.value() and is_divisor(kept, left.value()) }

    if not numbers.small_divides(part, left) { continue }
    parts.push(part)
    proof left.equals_by_value(nat(part))
    if nat(part) == left { break }
  }

  parts
}
