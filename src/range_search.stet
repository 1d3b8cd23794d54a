// Finds the solutions of a totient or a divisor sum that lie in a range.
//
// This is the search for --from, --to and --last. Unlike ordered_search.stet, it bounds each branch
// on both sides, and is proved to miss nothing. It offers its solutions to a shortlist in any
// order, and listing.stet puts them in order.
//
// A solution is built from its smallest prime up, since the small primes all but settle its size,
// so ranks rise along a branch. A first pass finds the least and the greatest number that make each
// divisor from the primes above each rank. So the search never enters a branch that's dead, or
// that's wholly outside the range.
part proofs/range_search

import big { Nat }
import ./candidates { Candidate, are_in_order, group_by_share }
import ./counting
import ./divisors { Divisors, Position }
import ./functions { Function }
import ./numbers { Power, one }
import ./ranges { End }
import ./shortlist { Find, Shortlist }
import ./theory { Whole, is_divisor }

// The least or the greatest number that makes some divisor, using no prime that ranks below `rank`.
data Record { rank: Int, number: Nat }

// One way to go on from a divisor that's left to make, and the bounds of what it leads to.
data Choice { candidate: Size, rank: Size, least: Nat, greatest: Nat }

pub type RangeSearch {
  pub readonly function: ProofOnly<Function>,
  pub readonly divisors: read Divisors,
  pub readonly candidates: [Candidate],
  by_share: List<List<Size>>,    // The candidates that have each divisor as a share.
  least: List<List<Record>>,     // For each divisor, by falling rank and number.
  greatest: List<List<Record>>,  // The same, but by rising number.

  // For each divisor that's been reached, in the order for the end that it was reached from.
  listed: Map<(Position, End), Frozen<List<Choice>>>,
}
  claim every index in 0..@candidates.size {
    @by_share.get(@candidates[index].share) is some(indexes) and indexes.has(index)
  }
  claim if setup_of(@function, @divisors, @candidates).is_ready() {
    setup_of(@function, @divisors, @candidates).has_all_records(@least, :smallest)
      and setup_of(@function, @divisors, @candidates).has_all_records(@greatest, :largest)
  }
  claim every key, choices in @listed {
    setup_of(@function, @divisors, @candidates).has_all_choices(choices, key.0)
  }

// Whether n is a solution, and the candidates are all there to find it.
pub spec fn RangeSearch.can_find(self, n: Int) -> Bool {
  candidates.are_all_for(@candidates, @function, @divisors)
    and are_in_order(@candidates)
    and @function.is_solution(n, @divisors.product())
}

pub spec fn RangeSearch.is_like(self, other: RangeSearch) -> Bool {
  @function == other.function
    and identical(@divisors, other.divisors)
    and @candidates == other.candidates
}

pub fn RangeSearch.new(
  function: Function,
  divisors: Divisors,
  candidates: [Candidate],
) -> RangeSearch {
  claim result.function == function and result.candidates == candidates
  claim identical(result.divisors, divisors)

  by_share = group_by_share(candidates, divisors)
  least = find_records(divisors, candidates, :smallest)
  greatest = find_records(divisors, candidates, :largest)
  RangeSearch {
    function: proof_only(function),
    divisors,
    candidates,
    by_share,
    least,
    greatest,
    listed: Map(),
  }
}

// Offers the shortlist every solution that's in its range.
pub fn RangeSearch.gather(edit self, edit shortlist: Shortlist) {
  claim @is_like(old self) and shortlist.follows(old shortlist)
  claim every n: Whole {
    if @can_find(n.value) { shortlist.settles(n.value) }
  }

  claim if (old shortlist).is_sound() and candidates.has_prime_bases(@candidates) {
    shortlist.is_sound()
  }

  claim if (old shortlist).has_no_doubt() { shortlist.has_no_doubt() }

  proof if @divisors.is_exact() { @divisors.ends() }
  var chosen = List<Power>()
  @explore(edit shortlist, edit chosen, one, @divisors.whole(), -1)
}

// Tries each way to make the divisor at `left` from primes above `rank`. `product` is `chosen`'s.
fn RangeSearch.explore(
  edit self,
  edit shortlist: Shortlist,
  edit chosen: List<Power>,
  product: Nat,
  left: Position,
  rank: Int,
) {
  spec setup = setup_of(old @function, old @divisors, old @candidates)
  spec is_sound = (old shortlist).is_sound()
    and candidates.has_prime_bases(old @candidates)
    and numbers.has_prime_bases(old chosen)
  claim @is_like(old self) and shortlist.follows(old shortlist) and chosen == old chosen
  claim every n: Whole {
    if setup.makes(n.value, left) and setup.rank_of(n.value) > rank {
      shortlist.settles(product.value() * n.value)
    }
  }

  claim if is_sound { shortlist.is_sound() }
  claim if (old shortlist).has_no_doubt() { shortlist.has_no_doubt() }

  proof setup.one_is_made(left)
  if left == 0 { shortlist.offer(Find { number: product, powers: chosen }) }

  choices = @choices_at(left, shortlist.end)
  var wanted = shortlist.range.divided_by(product)
  for at, choice in choices {
    invariant @is_like(old self) and shortlist.follows(old shortlist) and chosen == old chosen
    invariant if is_sound { shortlist.is_sound() }
    invariant if (old shortlist).has_no_doubt() { shortlist.has_no_doubt() }
    invariant if left == 0 { shortlist.settles(product.value()) }
    invariant every n: Whole {
      wanted.holds(n.value) == shortlist.range.holds(product.value() * n.value)
    }

    invariant every n: Whole {
      if n.value > 1
          and setup.makes(n.value, left)
          and setup.rank_of(n.value) > rank
          and setup.is_led_to(n.value, choices[..at]) {
        shortlist.settles(product.value() * n.value)
      }
    }

    if choice.rank <= rank { continue }
    if wanted.ends_below(choice.least) or wanted.starts_above(choice.greatest) { continue }

    candidate = @candidates[choice.candidate]
    chosen.push(candidate.power)
    @explore(
      edit shortlist,
      edit chosen,
      product.mul(candidate.number),
      left - candidate.share,
      candidate.rank,
    )
    chosen.pop()
    prove every n: Whole {
      if n.value > 1 and setup.makes(n.value, left) and setup.lead(n.value) == choice.candidate {
        shortlist.settles(product.value() * n.value)
      }
    } by {
      setup.splits(n.value, left)
      rest = Whole { value: theory.later_part(n.value) }
      prove shortlist.settles(product.value() * candidate.number.value() * rest.value)
    }

    wanted = shortlist.range.divided_by(product)
  }
}

// Returns the live choices for a divisor. The nearest to `end` come first, so that the shortlist
// narrows soon.
fn RangeSearch.choices_at(edit self, position: Position, end: End) -> Frozen<List<Choice>> {
  claim @is_like(old self)
  claim setup_of(@function, @divisors, @candidates).has_all_choices(result, position)

  if @listed.get((position, end)) is some(known) { return known }

  indexes = @divisors.dividing(position).flat_map(share => @by_share[share])
  var choices = indexes.filter_map(index => @choice_of(index, position))
  choices.sort_with((a, b) => end.is_nearer(a.nearest(end), b.nearest(end)))
  spec setup = setup_of(@function, @divisors, @candidates)
  prove every n: Whole {
    if n.value > 1 and setup.makes(n.value, position) { setup.is_led_to(n.value, choices) }
  } by {
    setup.splits(n.value, position)
    prove indexes.has(setup.lead(n.value))
  }

  listed = Frozen.of(choices)
  @listed[(position, end)] = listed
  listed
}

// Returns none if the candidate at `index` is a dead end.
fn RangeSearch.choice_of(self, index: Size, position: Position) -> Choice? {
  spec setup = setup_of(@function, @divisors, @candidates)
  claim every n: Whole {
    if n.value > 1 and setup.makes(n.value, position) and setup.lead(n.value) == index {
      result is some(choice) and setup.is_led_to(n.value, [choice])
    }
  } by {
    setup.record_is_beaten(n.value, position, @least, :smallest)
    setup.record_is_beaten(n.value, position, @greatest, :largest)
  }

  candidate = @candidates[index]
  least = try record_with(candidate, @least[position - candidate.share])
  greatest = try record_with(candidate, @greatest[position - candidate.share])
  Choice { candidate: index, rank: candidate.rank, least, greatest }
}

fn Choice.nearest(self, end: End) -> read Nat {
  if end is :smallest { @least } else { @greatest }
}

fn find_records(divisors: Divisors, candidates: [Candidate], end: End) -> List<List<Record>> {
  claim every function: Function {
    setup = setup_of(function, divisors, candidates)
    if setup.is_ready() { setup.has_all_records(result, end) }
  }

  spec is_sorted = are_in_order(candidates)
  var records = List.filled(divisors.values.size, List<Record>())
  records[0].push(Record { rank: Int.max_value(), number: one })  // No prime is needed to make 1.
  prove every function: Function {
    setup_of(function, divisors, candidates).has_records(records, end, candidates.size)
  } by {
    setup_of(function, divisors, candidates).records_start(records, end)
  }

  for index, candidate in reverse candidates {
    invariant records.size == divisors.values.size
    invariant if is_sorted {
      are_tidy(records, end, candidates.get(index)?.rank else Int.max_value())
    }

    invariant every function: Function {
      setup_of(function, divisors, candidates).has_records(records, end, index)
    }

    spec earlier = records
    rests = divisors.dividing(divisors.whole() - candidate.share)
    add_records(edit records, rests, candidate, end)
    prove every function: Function {
      setup_of(function, divisors, candidates).has_records(records, end, index)
    } by {
      setup_of(function, divisors, candidates).records_go_on(earlier, records, rests, end, index)
    }
  }

  records
}

// Tries the candidate with the divisor at each of `rests`.
fn add_records(edit records: [List<Record>], rests: [Position], candidate: Candidate, end: End) {
  spec was_tidy = are_tidy(old records, end, candidate.rank)
  claim if was_tidy { are_tidy(records, end, candidate.rank) }
  claim keeps_all(old records, records)
  claim if was_tidy { has_tried(old records, records, rests, candidate, end) }

  for at, rest in rests {
    invariant if was_tidy { are_tidy(records, end, candidate.rank) }
    invariant if was_tidy { has_tried(old records, records, rests[..at], candidate, end) }

    number = record_with(candidate, records[rest]) else continue
    edit history = records[rest + candidate.share]
    if history.last() is some(best) and end.is_nearer(best.number, number) { continue }
    history.push(Record { rank: candidate.rank, number })
  }
}

// Returns the record number whose smallest prime's power is `candidate`, and whose larger primes
// make the divisor that has these records. Returns none if they can't.
fn record_with(candidate: Candidate, records: [Record]) -> Nat? {
  claim every end: End {
    every record in records {
      if improves(records, end) and record.rank > candidate.rank {
        result is some(number)
          and not end.comes_before(candidate.number.value() * record.number.value(), number.value())
      }
    }
  }

  rest = try records.last_where(record => record.rank > candidate.rank)
  rest.number.mul(candidate.number)
}
