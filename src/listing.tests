import ./fixtures
import ./model
import ./numbers { nat }

fn drain(edit listing: Listing) -> List<Nat> {
  var numbers = List<Nat>()
  while listing.next() is some(find) { numbers.push(find.number) }
  numbers
}

fn in_order(solutions: [Int], end: End) -> List<Nat> {
  rising = solutions.map(n => nat(n))
  if end is :smallest { rising } else { rising.reversed() }
}

test "no solution is lost or repeated between batches" {
  end = each(End.all)
  wanted = each(0, 1, 2)
  function = each(fixtures.finite_functions)
  divisors = fixtures.divisors_of(1440)
  found = fixtures.candidates_of(function, divisors)
  var listing =
    Listing(:candidates(RangeSearch(function, divisors, found)), Range {}, end, 0, wanted)
  expect drain(edit listing) == in_order(fixtures.scan(function)[1440], end)

  range = Range { from: nat(61), to: nat(20_000) }
  listing = Listing(:any_primes(Assembler(nat(12), nat(20_000))), range, end, 0, wanted)
  expect drain(edit listing) == in_order(model.by_divisor_total(20_000, _ => 1)[12][1..], end)
}

// Returns the doubt of each prime that's given out for the range of just `n`.
fn doubts_at(n: Nat, effort: Effort) -> List<Nat?> {
  source: Source = :any_primes(Assembler(nat(2), n))
  var listing = Listing(source, Range { from: n, to: n }, :smallest, effort, none)
  var doubts = List<Nat?>()
  while listing.next() is some(find) { doubts.push(find.doubt) }
  expect listing.unproved == doubts.filter_map(doubt => doubt)
  doubts
}

test "a doubt is settled if the effort is enough" {
  prime = model.parse("1000000000000000000000000000057")
  expect doubts_at(prime, 0) == [prime]
  expect doubts_at(prime, 10) == [none]
}

test "a composite that passes the screening isn't given out" {
  // These are strong pseudoprimes to each of the first twelve primes.
  n = model.parse(each("318665857834031151167461", "3317044064679887385961981"))
  expect doubts_at(n, 10).is_empty()
}
