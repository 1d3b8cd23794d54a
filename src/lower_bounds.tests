import ./model

// A bound that's too low loses no solution, but it would send the search down barren branches.
test "the lower bound is the least number itself" {
  floor = each(2, 3, 4, 7, 100)
  for target in 1..=600 {
    least = model.least_of_all_patterns(target, floor)
    var bounds = LowerBounds(least.shl(1)), sieve = Sieve()
    expect bounds.for_count(edit sieve, nat(target), floor) == least
  }
}
