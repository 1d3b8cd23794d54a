// Combines candidates into the solutions that lie in a range.
//
// A solution is built from its smallest prime up, since the small primes all but settle its size. A
// first pass finds the least and the greatest number that make each divisor from the primes above
// each rank. So the search never enters a branch that's dead, or that's wholly outside the range.
import big { Nat }
import ./candidates { Candidate }
import ./divisors { Divisors, Position }
import ./numbers { Power, one }
import ./ranges { End }
import ./shortlist { Find, Shortlist }

// The least or the greatest number that makes some divisor, using no prime that ranks below `rank`.
data Record { rank: Int, number: Nat }

// One way to go on from a divisor that's left to make, and the bounds of what it leads to.
data Choice { candidate: Size, rank: Size, least: Nat, greatest: Nat }

pub type Choices {
  divisors: read Divisors,
  candidates: [Candidate],
  by_share: List<List<Size>>,                   // The candidates that have each divisor as a share.
  least: List<List<Record>>,                    // For each divisor, by falling rank and number.
  greatest: List<List<Record>>,                 // The same, but by rising number.
  listed: Map<Position, Frozen<List<Choice>>>,  // For each divisor that's been reached.
}

pub fn Choices.new(divisors: Divisors, candidates: [Candidate]) -> Choices {
  var by_share = List.filled(divisors.values.size, List<Size>())
  for index, candidate in candidates { by_share[candidate.share].push(index) }

  least = find_records(divisors, candidates, :smallest)
  greatest = find_records(divisors, candidates, :largest)
  Choices { divisors, candidates, by_share, least, greatest, listed: Map() }
}

// Offers the shortlist every solution that's in its range.
pub fn Choices.gather(edit self, edit shortlist: Shortlist) {
  var chosen = List<Power>()
  @explore(edit shortlist, edit chosen, one, @divisors.whole(), -1)
}

// Tries each way to make the divisor at `left` from primes above `rank`. `product` is `chosen`'s.
fn Choices.explore(
  edit self,
  edit shortlist: Shortlist,
  edit chosen: List<Power>,
  product: Nat,
  left: Position,
  rank: Int,
) {
  if left == 0 { shortlist.offer(Find { number: product, powers: chosen }) }

  choices = @choices_at(left, shortlist.end)
  var wanted = shortlist.range.divided_by(product)
  for choice in choices {
    if choice.rank <= rank { continue }
    if wanted.ends_below(choice.least) or wanted.starts_above(choice.greatest) { continue }

    candidate = @candidates[choice.candidate]
    chosen.push(candidate.power)
    @explore(
      edit shortlist,
      edit chosen,
      product.mul(candidate.number),
      left - candidate.share,
      candidate.rank,
    )
    chosen.pop()
    wanted = shortlist.range.divided_by(product)
  }
}

// Returns the live choices for a divisor. The nearest to `end` come first, so that the shortlist
// narrows soon.
fn Choices.choices_at(edit self, position: Position, end: End) -> Frozen<List<Choice>> {
  if @listed.get(position) is some(known) { return known }

  var choices = List<Choice>()
  for share in @divisors.dividing(position) {
    for index in @by_share[share] {
      candidate = @candidates[index]
      least = record_with(candidate, @least[position - share]) else continue
      greatest = record_with(candidate, @greatest[position - share]) else continue
      choices.push(Choice { candidate: index, rank: candidate.rank, least, greatest })
    }
  }

  choices.sort_with((a, b) => end.is_nearer(a.nearest(end), b.nearest(end)))
  listed = Frozen.of(choices)
  @listed[position] = listed
  listed
}

fn Choice.nearest(self, end: End) -> read Nat {
  if end is :smallest { @least } else { @greatest }
}

fn find_records(divisors: Divisors, candidates: [Candidate], end: End) -> List<List<Record>> {
  var records = List.filled(divisors.values.size, List<Record>())
  records[0].push(Record { rank: Int.max_value(), number: one })  // No prime is needed to make 1.

  for _, candidate in reverse candidates {
    for rest in divisors.dividing(divisors.whole() - candidate.share) {
      number = record_with(candidate, records[rest]) else continue
      edit history = records[rest + candidate.share]
      if history.last() is some(best) and end.is_nearer(best.number, number) { continue }
      history.push(Record { rank: candidate.rank, number })
    }
  }

  records
}

// Returns the record number whose smallest prime's power is `candidate`, and whose larger primes
// make the divisor that has these records. Returns none if they can't.
fn record_with(candidate: Candidate, records: [Record]) -> Nat? {
  rest = try records.last_where(record => record.rank > candidate.rank)
  rest.number.mul(candidate.number)
}
