// Why the target's large primes can be left out of the search for the smallest example.
part of smallest

// The target's primes, with their repeats, from the last factor to the first.
spec fn spread(factors: [Power]) -> [Int] {
  claim result.size == factors.sum(factor => factor.exponent)

  first = factors.first() else return []
  spread(factors[1..]) + copies(first.base.value(), first.exponent)
}

spec fn copies(base: Int, count: Int) -> [Int] {
  decreases count
  claim result.size == max(count, 0) and every each in result { each == base }
  claim product(result) == big.power(base, count)

  if count <= 0 { [] } else { copies(base, count - 1) + [base] }
}

proof fn spread_makes_target(factors: [Power]) {
  require numbers.is_factorization(factors)
  claim are_falling_primes(spread(factors))
    and product(spread(factors)) == numbers.product_value(factors)
  claim every prime in spread(factors) { prime >= factors[0].base.value() }

  if factors.first() is some(first) {
    spread_makes_target(factors[1..])
    theory.product_splits(spread(factors), spread(factors[1..]).size)
    numbers.product_with_one_more(factors[1..], 0, first)
  }
}

proof fn number_splits(head: [Int], tail: [Int], bases: [Int]) {
  require head.size <= bases.size
  decreases tail.size
  claim number_for(bases, head + tail)
    == number_for(bases, head) * number_for(bases[head.size..], tail)

  if tail.size > 0 { number_splits(head, tail[..tail.size - 1], bases) }
}

// A prime that's above every possible composite is a part by itself.
proof fn large_primes_lead(parts: [Int], all: [Int], count: Int, limit: Int, bases: [Int]) {
  require is_merging(parts, [], all, bases), 0 <= count <= all.size, bases.size > 0
  require bounds_composites(limit, 2, bases[bases.size - 1]),
    every at in 0..count { all[at] > limit }
  decreases count
  claim count <= parts.size
    and parts[..count] == all[..count]
    and is_merging(parts[count..], all[..count], all[count..], bases)

  if count == 0 { return }
  at = count - 1
  large_primes_lead(parts, all, at, limit, bases)
  first_part(parts[at..], all[..at], all[at..], bases)
  if not is_prime(parts[at]) {
    theory.larger_base(2, bases[at], parts[at] / theory.least_prime(parts[at]))
  }

  merging_passes_prime(parts[at..], all[..at], all[at..], bases)
}

proof fn best_is_smallest(
  n: Int,
  best: [Int],
  large: [Int],
  small: [Int],
  limit: Int,
  bases: [Int],
) {
  require theory.are_first_primes(bases), bases.size == large.size + small.size > 0
  require are_falling_primes(large + small),
    n > 0,
    theory.divisor_count(n) == product(large + small)
  require bounds_composites(limit, 2, bases[bases.size - 1]), every prime in large { prime > limit }

  spec later = bases[large.size..]

  require beats_all_mergings(best, [], small, later), is_no_larger(best, small, later)

  claim number_for(bases, large + best) <= n

  all = large + small
  theory.each_part_has_a_prime(all)
  parts = theory.reduced_parts(n, bases, 2)
  if parts != all {
    large_primes_lead(parts, all, large.size, limit, bases)
    beats_merging(Wholes { values: parts[large.size..] }, best, [], small, later)
  }

  tail = parts[large.size..]
  number_splits(large, tail, bases)
}
