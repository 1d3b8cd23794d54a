// The limits that --max-divisors sets on a target, whose divisors are all held in memory.
//
// Every command limits how many divisors there are, and `totient` and `sum` limit their digits too.
// A run is spared only if it ends before it would list any solutions or patterns, as `count` does
// with `--limit 0` and no range.
import big { Nat }
import ./divisors
import ./factoring { Factor, is_fully_factored, powers_of }
import ./functions { Function }
import ./numbers { is_less, nat }
import ./verdicts { Gap }

// A totient or a divisor sum may have this many digits for each divisor that's allowed.
const digits_per_divisor = 100

// Returns the first limit that the target is over, as the gap that it leaves in the answer.
pub fn find_excess(function: Function, target: Nat, factors: [Factor], max_divisors: Size) -> Gap? {
  spec divisor_count = divisors.count(powers_of(factors))
  spec length = decimal(target.value()).size
  claim if divisor_count.value() > max_divisors {
    result == :too_many_divisors(divisor_count, is_fully_factored(factors))
  } else if function is not :count and divisor_count.value() * length > 100 * max_divisors {
    result == :too_many_digits(divisor_count, is_fully_factored(factors), length)
  } else {
    result is none
  }

  count = divisors.count(powers_of(factors))
  is_exact = factors.all(factor => factor.primality is :prime)
  if is_less(nat(max_divisors), count) { return :too_many_divisors(count, is_exact) }
  if function is :count { return none }

  digits = target.decimal().size
  if is_less(nat(digits_per_divisor * max_divisors), count.mul(nat(digits))) {
    return :too_many_digits(count, is_exact, digits)
  }

  none
}
