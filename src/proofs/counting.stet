// Why the count can't be less than the number of solutions.
part of counting

// The numbers whose shares multiply to d, with at most one candidate from each of `groups` and at
// most one from `powers`.
spec fn numbers_making(
  d: Int,
  divisors: Divisors,
  groups: [[Candidate]],
  powers: [Candidate],
) -> [Int] {
  decreases (groups.size, powers.size)

  if powers.last() is some(candidate) {
    share = divisors.value_at(candidate.share)
    without = numbers_making(d, divisors, groups, powers[..powers.size - 1])
    if not is_divisor(share, d) { return without }
    return without + times(numbers_making(d / share, divisors, groups, []), candidate.power.value())
  }

  last = groups.last() else return if d == 1 { [1] } else { [] }
  numbers_making(d, divisors, groups[..groups.size - 1], last)
}

spec fn times(numbers: [Int], factor: Int) -> [Int] { numbers.map(n => n * factor) }

spec fn gain_at(gains: [Gain], position: Int) -> Int {
  claim result >= 0

  last = gains.last() else return 0
  gain_at(gains[..gains.size - 1], position) + if last.0 == position { last.1.value() } else { 0 }
}

spec fn ways_at(ways: [Nat], position: Int) -> Int {
  if ways.get(position) is some(count) { count.value() } else { 0 }
}

spec fn counts_all(
  ways: [Nat],
  gains: [Gain],
  divisors: Divisors,
  groups: [[Candidate]],
  powers: [Candidate],
) -> Bool {
  opaque
  every d in 1..=divisors.product() {
    if is_divisor(d, divisors.product()) {
      position = divisors.position_of(d)
      numbers_making(d, divisors, groups, powers).size
        <= ways_at(ways, position) + gain_at(gains, position)
    }
  }
}

spec fn has_gained_at(
  d: Int,
  earlier: [Gain],
  gains: [Gain],
  ways: [Nat],
  divisors: Divisors,
  share: Int,
) -> Bool {
  (part, position) = (divisors.value_at(share), divisors.position_of(d))
  gain = if is_divisor(part, d) { ways_at(ways, divisors.position_of(d / part)) } else { 0 }
  gain_at(gains, position) >= gain_at(earlier, position) + gain
}

spec fn has_gained(
  earlier: [Gain],
  gains: [Gain],
  ways: [Nat],
  divisors: Divisors,
  share: Int,
) -> Bool {
  opaque
  every d in 1..=divisors.product() {
    if is_divisor(d, divisors.product()) { has_gained_at(d, earlier, gains, ways, divisors, share) }
  }
}

proof fn counts_one_more_power(
  ways: [Nat],
  earlier: [Gain],
  gains: [Gain],
  divisors: Divisors,
  groups: [[Candidate]],
  powers: [Candidate],
  at: Int,
) {
  require 0 <= at < powers.size, divisors.is_exact(), counts_all(ways, [], divisors, groups, [])
  require counts_all(ways, earlier, divisors, groups, powers[..at])
  require has_gained(earlier, gains, ways, divisors, powers[at].share)
  claim counts_all(ways, gains, divisors, groups, powers[..at + 1])

  part = divisors.value_at(powers[at].share)
  prove every d in 1..=divisors.product() {
    if is_divisor(d, divisors.product()) {
      position = divisors.position_of(d)
      numbers_making(d, divisors, groups, powers[..at + 1]).size
        <= ways_at(ways, position) + gain_at(gains, position)
    }
  } by {
    if is_divisor(part, d) { divisors.positions_subtract(part, d) }
  }
}

pub proof fn rest_is_visited(divisors: Divisors, share: Position, d: Int) {
  spec part = divisors.value_at(share)

  require divisors.is_divisor_at(share), is_divisor(part, d), is_divisor(d, divisors.product())

  spec left = divisors.values.size - 1 - share
  claim divisors.is_divisor_at(left) and is_divisor(d / part, divisors.value_at(left))
  claim divisors.position_of(d / part) == divisors.position_of(d) - share
  claim is_divisor(d / part, divisors.product())

  target = divisors.product()
  divisors.ends()
  divisors.positions_subtract(part, d)
  divisors.positions_subtract(part, target)
  theory.common_factor_cancels(part, d / part, target / part)
}

spec fn power_in(n: Int, p: Int) -> PrimePower {
  PrimePower { prime: p, exponent: theory.exponent_of(p, n) }
}

// Whether each prime power of n is among these candidates.
spec fn is_made_from(n: Int, groups: [[Candidate]], powers: [Candidate]) -> Bool {
  every p in 2..=n {
    if theory.is_prime(p) and is_divisor(p, n) {
      power_in(n, p).is_among(powers) or any group in groups { power_in(n, p).is_among(group) }
    }
  }
}

spec fn is_sound(group: [Candidate], function: Function, divisors: Divisors) -> Bool {
  every candidate in group {
    candidate.has_right_share(function, divisors) and candidate.power.base == group[0].power.base
  }
}

proof fn rest_is_made_from(n: Int, p: Int, groups: [[Candidate]], powers: [Candidate]) {
  require n > 0, theory.is_prime(p), is_made_from(n, groups, powers)
  require every candidate in powers { candidate.power.base.value() == p }
  claim is_made_from(theory.without_prime(p, n), groups, [])

  rest = theory.without_prime(p, n)
  theory.splits_at_prime(p, n)
  prove every q in 2..=rest {
    if theory.is_prime(q) and is_divisor(q, rest) {
      is_divisor(q, n) and power_in(rest, q) == power_in(n, q)
    }
  } by {
    theory.other_exponents_stay(q, rest, p, theory.exponent_of(p, n))
  }
}

proof fn number_is_made(
  n: Int,
  function: Function,
  divisors: Divisors,
  groups: [[Candidate]],
  powers: [Candidate],
) {
  require n > 0, is_made_from(n, groups, powers), is_sound(powers, function, divisors)
  require every group in groups { is_sound(group, function, divisors) }
  decreases (groups.size, powers.size)
  claim numbers_making(function.value_of(n), divisors, groups, powers).has(n)

  if powers.last() is some(candidate) {
    p = candidate.power.base.value()
    if theory.is_prime(p)
        and is_divisor(p, n)
        and theory.exponent_of(p, n) == candidate.power.exponent {
      rest_is_made_from(n, p, groups, powers)
      number_is_made(theory.without_prime(p, n), function, divisors, groups, [])
      functions.value_splits(function, p, n)
      theory.splits_at_prime(p, n)
    } else {
      number_is_made(n, function, divisors, groups, powers[..powers.size - 1])
    }

    return
  }

  if groups.last() is some(last) {
    number_is_made(n, function, divisors, groups[..groups.size - 1], last)
    return
  }

  if n > 1 { prove is_divisor(theory.least_prime(n), n) }
  theory.values_at_one()
}

proof fn solution_is_made(n: Int, function: Function, divisors: Divisors, found: [Candidate]) {
  require candidates.are_all_for(found, function, divisors),
    function.is_solution(n, divisors.product())

  spec groups = found.chunks_by(candidate => candidate.rank)
  claim numbers_making(divisors.product(), divisors, groups, []).has(n)

  prove every p in 2..=n {
    if theory.is_prime(p) and is_divisor(p, n) {
      any group in groups { power_in(n, p).is_among(group) }
    }
  } by {
    functions.value_splits(function, p, n)
    power_is_in_a_group(power_in(n, p), found)
  }

  prove every group in groups { is_sound(group, function, divisors) } by {
    groups_have_one_rank(found)
  }

  number_is_made(n, function, divisors, groups, [])
}

proof fn groups_have_one_rank(found: [Candidate]) {
  decreases found.size
  claim every group in found.chunks_by(candidate => candidate.rank) {
    every candidate in group { candidate.rank == group[0].rank and found.has(candidate) }
  }
}

proof fn power_is_in_a_group(power: PrimePower, found: [Candidate]) {
  require power.is_among(found)
  claim any group in found.chunks_by(candidate => candidate.rank) { power.is_among(group) }
}

proof fn solutions_are_made(
  function: Function,
  divisors: Divisors,
  found: [Candidate],
  total: Int,
) {
  require candidates.are_all_for(found, function, divisors)

  spec made =
    numbers_making(divisors.product(), divisors, found.chunks_by(candidate => candidate.rank), [])

  require made.size <= total

  claim function.has_at_most(total, divisors.product())

  prove every list: Wholes {
    if function.are_different_solutions(list.values, divisors.product()) {
      list.values.size <= total
    }
  } by {
    prove every n in list.values { made.has(n) } by {
      solution_is_made(n, function, divisors, found)
    }

    pigeonhole(list.values, n => n, made)
  }
}
