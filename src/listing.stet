// Gives out the solutions in a range in order, from either end.
//
// They're gathered a batch at a time, and each batch starts where the one before was cut off.
import big { Nat }
import ./assembly { Assembler }
import ./candidates
import ./range_search { RangeSearch }
import ./factoring { Effort, Means }
import ./numbers
import ./proving { decisions_were_right }
import ./ranges { End, Range }
import ./shortlist { Find, Room, Shortlist, is_stacked }
import ./theory { Whole }

// Batches start small, so that the first answers come soon. They grow, since each is a new search.
const max_first_room = 1024
const max_room = 1 << 18

pub type Source = candidates(RangeSearch) | any_primes(Assembler)

pub spec fn Source.can_find(self, n: Int) -> Bool {
  match self {
    :candidates(search) => search.can_find(n)
    :any_primes(assembler) => assembler.can_find(n)
  }
}

pub spec fn Source.is_sound(self) -> Bool {
  self is not :candidates(search) or candidates.has_prime_bases(search.candidates)
}

pub type Listing {
  source: Source,
  pub readonly end: End,
  effort: Effort,
  room: Room,
  batch: List<Find> = [],                 // The next one is last.
  rest: Range?,                           // What comes after the batch.
  pub readonly unproved: List<Nat> = [],  // The doubts in what's been given out.
}
  claim is_stacked(@batch, @end)
  claim every find in @batch {
    every n: Whole {
      if is_ahead(n.value, @rest) { @end.comes_before(find.number.value(), n.value) }
    }
  }

spec fn is_ahead(n: Int, rest: Range?) -> Bool { rest is some(range) and range.holds(n) }

// Whether n is a solution that's still to come.
pub spec fn Listing.owes(self, n: Int) -> Bool {
  opaque
  @source.can_find(n) and (is_ahead(n, @rest) or any find in @batch { find.stands_for(n) })
}

// Whether it will call nothing prime that isn't.
pub spec fn Listing.is_sound(self) -> Bool {
  opaque
  @source.is_sound() and every find in @batch { find.is_sound() }
}

// Whether it has no prime left to prove.
pub spec fn Listing.is_certain(self) -> Bool {
  opaque
  @source is :candidates(_) and every find in @batch { find.doubt is none }
}

// `wanted` is how many will be used, if that's known. One more is gathered, to tell if there is
// one.
pub fn Listing.new(
  take source: Source,
  range: Range,
  end: End,
  effort: Effort,
  wanted: Int?,
) -> Listing {
  claim every n: Whole {
    result.owes(n.value) == ((old source).can_find(n.value) and range.holds(n.value))
  }

  claim result.is_sound() == (old source).is_sound()
    and result.is_certain() == (old source is :candidates(_))
  claim result.end == end and result.unproved.is_empty()

  room = if wanted is some(count) and count < max_first_room { count + 1 } else { max_first_room }
  Listing { source, end, effort, room, rest: range }
}

// Whether the next find needs no search and no proof, either of which can take any time.
pub fn Listing.has_next_at_hand(self) -> Bool { @batch.last() is some(find) and find.doubt is none }

// A find still has a doubt only if the effort wasn't enough to settle it.
pub fn Listing.next(edit self) -> Find? {
  // A solution is owed until it's given, and nothing that's farther comes before it.
  claim every n: Whole {
    if decisions_were_right() and (old self).owes(n.value) {
      result is some(find)
        and (find.number.value() == n.value
          or (@owes(n.value) and @end.comes_before(find.number.value(), n.value)))
    }
  }

  claim if decisions_were_right() and (old self).is_sound() {
    @is_sound()
      and (result is not some(find)
        or find.doubt is not none
        or numbers.has_prime_bases(find.powers))
  }

  claim if (old self).is_certain() { @is_certain() and result?.doubt is none }
  claim @unproved.is_empty() == ((old @unproved).is_empty() and result?.doubt is none)
  claim @end == old @end
  claim if (old self).has_next_at_hand() {
    Listing.refill never called and proving.decide never called
  }

  loop {
    invariant every n: Whole {
      if decisions_were_right() and (old self).owes(n.value) { @owes(n.value) }
    }

    invariant if (old self).has_next_at_hand() { @has_next_at_hand() }

    if @batch.is_empty() {
      @refill(copy try @rest)
      continue
    }

    find = @batch.pop() else panic("the batch isn't empty")
    base = find.doubt else return find
    match proving.decide(base, Means { effort: @effort }) {
      :prime => return Find { ..find, doubt: none }
      :not_prime => {}
      :unproved => {
        @unproved.push_unique(base)
        return find
      }
    }
  }
}

fn Listing.refill(edit self, range: Range) {
  proved require @batch.is_empty() and @rest == range
  claim every n: Whole {
    if decisions_were_right() and (old self).owes(n.value) { @owes(n.value) }
  }

  claim if decisions_were_right() and (old self).is_sound() { @is_sound() }
  claim if (old self).is_certain() { @is_certain() }
  claim @unproved == old @unproved and @end == old @end

  var shortlist = Shortlist(range, @end, @room)
  match edit @source {
    :candidates(search) => search.gather(edit shortlist)
    :any_primes(assembler) => assembler.gather(edit shortlist)
  }

  @rest = if shortlist.edge is some(edge) { range.past(edge, @end) } else { none }
  @batch = shortlist.into_stack()
  @room = min(4 * @room, max_room)
}
