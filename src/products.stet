// Reads a number that's written in digits, or as a product such as "2^8 * 3^4 * 5".
import big { Nat }
import system
import ./numbers { Power, is_less, nat, one, zero }

// Plain digits have no limit, but a few characters of a product could stand for any amount.
const max_digits = 100_000

// A number, with the powers that it was written as. Their bases may be anything, in any order.
pub type Product { pub readonly number: Nat, pub readonly powers: List<Power> }

pub spec fn Product.value(self) -> Int { @number.value() }

pub table Mistake | complaint: LogLine {
  malformed       | "must be a whole number, in digits or as a product such as '2^8 * 3^4 * 5'"
  too_large       | "can't be a product or a power of more than 100,000 digits"
}

// Like a Power, but its exponent may be of any size.
data Term { base: Nat, exponent: Nat }

pub fn parse(text: Str) -> Product {
  if parse_digits(text) is some(number) {
    return Product { number, powers: [Power { base: number, exponent: 1 }] }
  }

  terms = parse_terms(text) else fail Mistake.malformed
  multiply(terms, nat(10).pow(max_digits)) else fail Mistake.too_large
}

fn parse_digits(text: Str) -> Nat? { Nat.parse_decimal(text, system.no_limit) }

fn parse_terms(text: Str) -> List<Term>? {
  if text.starts_with(" ") or text.ends_with(" ") { return none }

  var terms = List<Term>()
  for part in text.split('*') { terms.push(try parse_term(part.trim_chars(" "))) }
  terms
}

fn parse_term(text: Str) -> Term? {
  (base, exponent) = text.cut('^')
  term = Term { base: try parse_digits(base), exponent: try parse_digits(exponent else "1") }
  if term.exponent.is_zero() { none } else { term }
}

// Returns none unless the product, and each of its terms, is below `ceiling`.
fn multiply(terms: [Term], ceiling: Nat) -> Product? {
  // A 0 counts from the start, so that it doesn't matter where it's written.
  var number = if terms.any(term => term.base.is_zero()) { zero } else { one }
  var powers = List<Power>()
  for term in terms {
    power = try term.within_reach(ceiling)
    value = power.number()
    number = number.mul(value)
    if not is_less(value, ceiling) or not is_less(number, ceiling) { return none }
    powers.push(power)
  }

  Product { number, powers }
}

// Returns an equal power that has at most twice the bits of `ceiling`, or else none, if its size
// alone shows that it's above `ceiling`.
fn Term.within_reach(self, ceiling: Nat) -> Power? {
  if not is_less(one, @base) { return Power { base: @base, exponent: 1 } }

  max_exponent = ceiling.bit_length() / (@base.bit_length() - 1)
  if is_less(nat(max_exponent), @exponent) { return none }
  Power { base: @base, exponent: Int(@exponent.to_u64() else panic("it's small")) }
}
