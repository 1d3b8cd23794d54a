// Reads a number that's written in digits, or as a product such as "2^8 * 3^4 * 5".
part proofs/products

import big { Nat }
import system
import ./numbers { Power, is_less, nat, one, zero }
import ./theory

// Plain digits have no limit, but a few characters of a product could stand for any amount.
const max_digits = 100_000

// A number, with the powers that it was written as. Their bases may be anything, in any order.
pub type Product { pub readonly number: Nat, pub readonly powers: List<Power> }
  claim numbers.product_value(@powers) == @number.value()

pub spec fn Product.value(self) -> Int { @number.value() }

pub table Mistake | complaint: LogLine {
  malformed       | "must be a whole number, in digits or as a product such as '2^8 * 3^4 * 5'"
  too_large       | "can't be a product or a power of more than 100,000 digits"
}

// Like a Power, but its exponent may be of any size.
data Term { base: Nat, exponent: Nat }

spec fn Term.value(self) -> Int { big.power(@base.value(), @exponent.value()) }

spec fn product_value(terms: [Term]) -> Int {
  last = terms.last() else return 1
  product_value(terms[..terms.size - 1]) * last.value()
}

spec fn have_exponents(terms: [Term]) -> Bool {
  every term in terms { term.exponent.value() > 0 }
}

spec fn have_same_bases(powers: [Power], terms: [Term]) -> Bool {
  powers.size == terms.size and every at in 0..terms.size { powers[at].base == terms[at].base }
}

spec fn are_below(terms: [Term], ceiling: Int) -> Bool {
  product_value(terms) < ceiling and every term in terms { term.value() < ceiling }
}

pub fn parse(text: Str) -> Product {
  // Plain digits are never refused.
  claim if text.size > 0 and every c in text.bytes { '0' <= c <= '9' } {
    succeeds and result.value() == value_of_digits(text, 10)
  }

  // A product stands for exactly the number that it multiplies out to, unless it's too large.
  claim if last parse_terms returned some(terms) {
    succeeds == are_below(terms, big.power(10, 100_000))
      and if succeeds {
        result.value() == product_value(terms) and have_same_bases(result.powers, terms)
      }
  }

  if parse_digits(text) is some(number) {
    return Product { number, powers: [Power { base: number, exponent: 1 }] }
  }

  terms = parse_terms(text) else fail Mistake.malformed
  multiply(terms, nat(10).pow(max_digits)) else fail Mistake.too_large
}

fn parse_digits(text: Str) -> Nat? { Nat.parse_decimal(text, system.no_limit) }

fn parse_terms(text: Str) -> List<Term>? {
  claim if result is some(terms) { have_exponents(terms) }

  if text.starts_with(" ") or text.ends_with(" ") { return none }

  var terms = List<Term>()
  for part in text.split('*') { terms.push(try parse_term(part.trim_chars(" "))) }
  terms
}

fn parse_term(text: Str) -> Term? {
  (base, exponent) = text.cut('^')
  term = Term { base: try parse_digits(base), exponent: try parse_digits(exponent else "1") }
  if term.exponent.is_zero() { none } else { term }
}

// Returns none unless the product, and each of its terms, is below `ceiling`.
fn multiply(terms: [Term], ceiling: Nat) -> Product? {
  proved require ceiling.value() > 1 and have_exponents(terms)
  claim (result is not none) == are_below(terms, ceiling.value())
  claim if result is some(product) {
    product.value() == product_value(terms) and have_same_bases(product.powers, terms)
  }

  // A 0 counts from the start, so that it doesn't matter where it's written.
  has_zero = terms.any(term => term.base.is_zero())
  var number = if has_zero { zero } else { one }, powers = List<Power>()
  for at, term in terms {
    invariant numbers.product_value(powers) == product_value(terms[..at])
    invariant number.value() == if has_zero { 0 } else { product_value(terms[..at]) }
    invariant have_same_bases(powers, terms[..at])
    invariant number.value() < ceiling.value()
    invariant every done in terms[..at] { done.value() < ceiling.value() }

    proof product_bounds(terms, at + 1)
    power = try term.within_reach(ceiling)
    value = power.number()
    number = number.mul(value)
    if not is_less(value, ceiling) or not is_less(number, ceiling) { return none }
    powers.push(power)
  }

  Product { number, powers }
}

// Returns an equal power that has at most twice the bits of `ceiling`, or else none, if its size
// alone shows that it's above `ceiling`.
fn Term.within_reach(self, ceiling: Nat) -> Power? {
  proved require @exponent.value() > 0
  claim if result is some(power) { power.value() == @value() } else { @value() > ceiling.value() }

  if not is_less(one, @base) {
    proof power_of_zero_or_one(@base.value(), @exponent.value())
    return Power { base: @base, exponent: 1 }
  }

  max_exponent = ceiling.bit_length() / (@base.bit_length() - 1)
  if is_less(nat(max_exponent), @exponent) {
    proof power_has_bits(
      @base.value(),
      @base.bit_length() - 1,
      @exponent.value(),
      ceiling.bit_length(),
    )
    return none
  }

  Power { base: @base, exponent: Int(@exponent.to_u64() else panic("it's small")) }
}
