import ./model { parse }

test "the sieve lists exactly the primes" (limit: u8) {
  expect primes_below(limit) == List.filled_by(limit, n => n).filter(n => model.is_prime(n))
}

test "screening agrees with trial division" {
  // The second range holds the first composites that have no small factor.
  start = each(0, 1031 * 1031 - 1000, 1031 * 1033)
  for n in start..start + 3000 {
    expect screen(nat(n)) == if model.is_prime(n) { :prime } else { :not_prime }
  }
}

test "composites that fool many witnesses aren't called prime" {
  expect screen(parse(each("2152302898747", "341550071728321", "3825123056546413051")))
    == :not_prime
  expect screen(parse("318665857834031151167461")) == :unproved  // This one fools all twelve.
}

test "screening proves primes up to 2^64, and no further" {
  expect screen(parse("18446744073709551557")) == :prime
  expect screen(parse("18446744073709551629")) == :unproved
}

test "the witnesses are the first twelve primes, as the published result needs" {
  expect witnesses.map(base => base) == List.filled_by(41, n => n).filter(n => model.is_prime(n))
}

test "one witness passes just the primes and its strong pseudoprimes" {
  pseudoprimes = [2047, 3277, 4033, 4681, 8321, 15_841, 29_341, 42_799, 49_141]
  for odd in 3..50_000 by 2 {
    expect passes_miller_rabin(nat(odd), nat(2)) == (model.is_prime(odd) or pseudoprimes.has(odd))
  }
}

test "a sieve gives the next prime, as it grows and afterward" {
  var sieve = Sieve()
  for floor in [0, 2, 3, 4, 1021, 1022, 31_398, 24, 65_537] {
    var expected = floor
    while not model.is_prime(expected) { expected += 1 }
    expect sieve.first_from(floor) == expected
  }
}
