import ./fixtures
import ./numbers { nat }
import ./ranges { Range }

test "the solutions nearest to each end of a range are those that a scan finds" {
  function = each(fixtures.finite_functions)
  end = each(End.all)
  scanned = fixtures.scan(function)
  for target in 1..=fixtures.max_scanned_target {
    divisors = fixtures.divisors_of(target)
    found = fixtures.candidates_of(function, divisors)
    var search = RangeSearch(function, divisors, found)
    all = scanned.get(target) else continue
    for skipped in 0..all.size {
      // The bounds fall on a solution, and just inside one.
      for (from, to) in [(all[skipped], all[all.size - 1] - 1), (all[0] + 1, all[skipped])] {
        var shortlist = Shortlist(Range { from: nat(from), to: nat(to) }, end, 3)
        search.gather(edit shortlist)
        fixtures.expect_nearest(shortlist, 3, all.filter(n => from <= n <= to))
      }
    }
  }
}

test "the nearest choices come first, whichever end was asked for before" {
  divisors = fixtures.divisors_of(1440)
  found = fixtures.candidates_of(:totient, divisors)
  var search = RangeSearch(:totient, divisors, found)
  for end in End.all {
    choices = search.choices_at(divisors.whole(), end)
    expect choices.size > 2
    for at in 1..choices.size {
      expect not end.is_nearer(choices[at].nearest(end), choices[at - 1].nearest(end))
    }
  }
}
