import ./fixtures
import ./model
import ./ranges { End }

fn gathered(target: Int, range: Range, end: End, room: shortlist.Room) -> Shortlist {
  var found = Shortlist(range, end, room)
  var assembler = Assembler(nat(target), range.to else panic("no top"))
  assembler.gather(edit found)
  found
}

test "the solutions nearest to each end of a range are those that a scan finds" {
  end = each(End.all)
  room = each(1, 5, 20_000)
  scanned = model.by_divisor_total(20_000, _ => 1)
  for (from, to) in [(0, 20_000), (0, 0), (1, 1), (2, 4096), (4096, 6561), (19_682, 19_684)] {
    for target in 1..=90 {
      solutions = scanned.get(target).map(all => all.filter(n => from <= n <= to)) else []
      found = gathered(target, Range { from: nat(from), to: nat(to) }, end, room)
      fixtures.expect_nearest(found, room, solutions)
    }
  }
}

type Sample = Int where 1 <= it <= 300_000_000

test "a number is alone in the range of just itself" (n: Sample, end: End) {
  target = fixtures.divisors_of(n).values.size
  found = gathered(target, Range { from: nat(n), to: nat(n) }, end, 1)
  fixtures.expect_nearest(found, 1, [n])
}

test "the primes on both sides of the sieve's limit are found" {
  (from, to) = (sieved_limit - 100, sieved_limit + 100)
  found = gathered(2, Range { from: nat(from), to: nat(to) }, each(End.all), 100)
  fixtures.expect_nearest(
    found,
    100,
    List.filled_by(201, i => from + i).filter(n => model.is_prime(n)),
  )
}

test "a prime that takes effort to prove is kept in doubt" {
  prime = model.parse("1000000000000000000000000000057")
  found = gathered(2, Range { from: prime, to: prime }, :smallest, 1)
  expect found.into_stack().map(find => find.doubt) == [prime]
}
