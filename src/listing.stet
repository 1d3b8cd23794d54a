// Gives out the solutions in a range in order, from either end.
//
// They're gathered a batch at a time, and each batch starts where the one before was cut off.
import big { Nat }
import ./assembly { Assembler }
import ./choices { Choices }
import ./factoring { Effort, Means }
import ./proving
import ./ranges { End, Range }
import ./shortlist { Find, Room, Shortlist }

// Batches start small, so that the first answers come soon. They grow, since each is a new search.
const max_first_room = 1024
const max_room = 1 << 18

pub type Source = candidates(Choices) | any_primes(Assembler)

pub type Listing {
  source: Source,
  end: End,
  effort: Effort,
  room: Room,
  batch: List<Find> = [],                 // The next one is last.
  rest: Range?,                           // What comes after the batch.
  pub readonly unproved: List<Nat> = [],  // The doubts in what's been given out.
}

// `wanted` is how many will be used, if that's known. One more is gathered, to tell if there is
// one.
pub fn Listing.new(
  take source: Source,
  range: Range,
  end: End,
  effort: Effort,
  wanted: Int?,
) -> Listing {
  room = if wanted is some(count) and count < max_first_room { count + 1 } else { max_first_room }
  Listing { source, end, effort, room, rest: range }
}

// A find still has a doubt only if the effort wasn't enough to settle it.
pub fn Listing.next(edit self) -> Find? {
  loop {
    while @batch.is_empty() { @refill(copy try @rest) }

    find = @batch.pop() else panic("the batch isn't empty")
    base = find.doubt else return find
    match proving.decide(base, Means { effort: @effort }) {
      :prime => return Find { ..find, doubt: none }
      :not_prime => {}
      :unproved => {
        @unproved.push_unique(base)
        return find
      }
    }
  }
}

fn Listing.refill(edit self, range: Range) {
  var shortlist = Shortlist(range, @end, @room)
  match edit @source {
    :candidates(choices) => choices.gather(edit shortlist)
    :any_primes(assembler) => assembler.gather(edit shortlist)
  }

  @rest = if shortlist.edge is some(edge) { range.past(edge, @end) } else { none }
  @batch = shortlist.into_stack()
  @room = min(4 * @room, max_room)
}
