import ./model { parse }

const no_effort = Means { effort: 0 }

// Screening would stop most composites before the proofs saw them, so this goes around it.
test "each proof alone agrees with trial division" {
  side = each(Side.all)
  for odd in 1001..12_001 by 2 {
    factors = enough_factors(nat(odd), side, no_effort) else panic("the neighbor is small")
    expect (prove_from(nat(odd), side, factors) is :prime) == model.is_prime(odd)
  }
}

test "no proof accepts a Carmichael number or a Lucas-Carmichael number" {
  n = nat(each(1729, 29_341, 1_152_271, 9_624_742_921, 2015, 20_705, 588_455, 139_501_439))
  side = each(Side.all)
  factors = enough_factors(n, side, no_effort) else panic("the neighbor is small")
  expect prove_from(n, side, factors) is not :prime
}

test "a proof takes factors past the square root" {
  // 1,020 is 17 * 5 * 4 * 3, and 17 is too little.
  expect enough_factors(nat(1021), :below, no_effort).map(found => numbers.product_text(found))
    == "17 * 5"
}

test "factors that are only just past the square root aren't enough" {
  // Both primes of 899 = 29 * 31 are 1 or -1 modulo 30, though 30^2 is above it. So a proof for 271
  // can't stop at the 17 in 272, and nor can one for 273.
  (n, side) = each((271, Side.above), (273, Side.below))
  expect enough_factors(nat(n), side, no_effort).map(found => numbers.product_text(found))
    == "17 * 2^4"
}

test "the Mersenne primes are proved from above" {
  exponents = List
    .filled_by(200, i => i + 65)
    .filter(exponent => { decide(minus_one(one.shl(exponent)), no_effort) is :prime })

  expect exponents == [89, 107, 127]
}

test "the primes 3 * 2^k + 1 are proved from below" {
  exponents = List
    .filled_by(200, i => i + 65)
    .filter(exponent => { decide(plus_one(nat(3).shl(exponent)), no_effort) is :prime })

  expect exponents == [66, 189, 201, 209]
}

test "a composite that gets through screening is found out" {
  expect decide(parse("318665857834031151167461"), Means { effort: 1 }) == :not_prime
}

test "a prime with hard neighbors stays unproved until there's enough effort" {
  prime = parse("1000000000000000000000000000057")
  expect decide(prime, no_effort) == :unproved
  expect decide(prime, Means { effort: 1 }) == :prime
}

test "every number near 2^64 is decided rightly" {
  prime_offsets = [
    -363, -353, -323, -279, -257, -189, -179, -95, -83, -59, 13, 37, 51, 81, 93, 141, 307, 331, 393,
  ]
  var n = parse("18446744073709551216")
  for offset in -400..400 {
    expect decide(n, no_effort) == if prime_offsets.has(offset) { :prime } else { :not_prime }
    n = plus_one(n)
  }
}

test "a proof rests on different primes that divide the neighbor" (start: u32, side: Side) {
  n = Int(start) + 1000
  factors = enough_factors(nat(n), side, no_effort) else panic("the neighbor is small")
  bases = factors.map(factor => Int(factor.base.to_u64() else panic("it's small")))
  expect bases.all(base => model.is_prime(base)) and Set.of(bases).size == bases.size
  expect numbers.divides(numbers.product(factors), nat(if side is :below { n - 1 } else { n + 1 }))
}

test "a Lucas term agrees with repeated multiplication" (base: u8, d: u16, exponent: u8, m: u16) {
  n = Int(m) + 2
  var x = 1, y = 0
  for _ in 0..exponent { (x, y) = ((x * base + y * d) % n, (y * base + x) % n) }
  expect lucas_term(nat(base), nat(d), nat(exponent), nat(n)) == nat(y)
}

fn product_of_primes_below(limit: Size) -> Nat {
  numbers.product(primes.primes_below(limit).map(prime => Power { base: nat(prime), exponent: 1 }))
}

test "a prime is proved though every number up to 1,000 is a square modulo it" {
  expect decide(plus_one(product_of_primes_below(1000).shl(111)), no_effort) == :prime
}
