import ./factoring { Means }

type Small = Int where 1 <= it <= 1000

test "positions stand for divisors" (target: Small) {
  factors = factoring.proved(factoring.factor(nat(target), Means { effort: 0 }))
  divisors = Divisors(factors)
  expect nat(divisors.values.size) == count(factors)
  expect divisors.values[divisors.whole()] == nat(target)

  for n in 1..=target {
    position = divisors.find(nat(n)) else {
      expect target % n != 0
      continue
    }

    expect divisors.values[position] == nat(n)
    parts = divisors.dividing(position)
    expect parts.is_sorted() and Set.of(parts).size == parts.size
    expect parts.size == List.filled_by(n, i => i + 1).count(part => n % part == 0)
    for part in parts {
      expect divisors.values[part].mul(divisors.values[position - part]) == nat(n)
    }
  }
}

test "a part of an unsplit factor has no position" {
  divisors = Divisors([Power { base: nat(2), exponent: 1 }, Power { base: nat(15), exponent: 1 }])
  expect divisors.find(nat(30)) == 3
  expect divisors.find(nat(6)) is none
}
