// Keeps the solutions that are nearest to one end of a range, as a search offers them in any order.
//
// Whenever it fills up, it drops the farther half and narrows the range to what's left. So the
// search has less and less to look at, and the list lacks nothing that's in the narrowed range.
import big { Nat }
import ./numbers { Power }
import ./ranges { End, Range }
import ./theory { Whole, is_prime }

// A number with its factors. `doubt` is a base that's probably prime, but hasn't been proved.
pub data Find { number: Nat, powers: List<Power>, doubt: Nat? = none }

// Whether the find is n, and no more effort could show that it's wrong.
pub spec fn Find.stands_for(self, n: Int) -> Bool {
  @number.value() == n and (@doubt is not some(base) or is_prime(base.value()))
}

// Whether each base is prime, unless it's the one in doubt.
pub spec fn Find.is_sound(self) -> Bool {
  every power in @powers { is_prime(power.base.value()) or @doubt == power.base }
}

pub type Room = Size where it > 0

pub type Shortlist {
  pub readonly whole: ProofOnly<Range>,  // The range before it was narrowed.
  pub readonly range: Range,
  pub readonly end: End,
  pub readonly edge: Nat? = none,  // Where the range was last cut off.
  room: Room,
  pub readonly finds: List<Find> = [],
}
  claim every find in @finds { @range.holds(find.number.value()) }
  claim match @edge {
    some(edge) => @whole.holds(edge.value()) and @range == @whole.as_far_as(edge, @end)
    none => @range == @whole
  }

// Whether a search has no more to do about n.
pub spec fn Shortlist.settles(self, n: Int) -> Bool {
  not @range.holds(n) or any find in @finds { find.stands_for(n) }
}

pub spec fn Shortlist.is_sound(self) -> Bool {
  every find in @finds { find.is_sound() }
}

pub spec fn Shortlist.has_no_doubt(self) -> Bool {
  every find in @finds { find.doubt is none }
}

// Whether it's the same list at a later time. What has been settled stays settled.
pub spec fn Shortlist.follows(self, earlier: Shortlist) -> Bool {
  @whole == earlier.whole and @end == earlier.end and every n: Whole {
    if earlier.settles(n.value) { @settles(n.value) }
  }
}

// It keeps at least `room` finds, if it's offered that many, and fewer than twice as many.
pub fn Shortlist.new(range: Range, end: End, room: Room) -> Shortlist {
  Shortlist { whole: proof_only(range), range, end, room }
}

pub fn Shortlist.offer(edit self, take find: Find) {
  claim @follows(old self)
  claim if (old find).stands_for((old find).number.value()) { @settles((old find).number.value()) }
  claim if (old self).is_sound() and (old find).is_sound() { @is_sound() }
  claim if (old self).has_no_doubt() and (old find).doubt is none { @has_no_doubt() }

  if not @range.has(find.number) { return }
  @finds.push(find)
  if @finds.size >= 2 * @room { @narrow() }
}

fn Shortlist.narrow(edit self) {
  claim @follows(old self)
  claim every find in @finds { (old @finds).has(find) }

  @finds.sort_with((a, b) => @end.is_nearer(a.number, b.number))
  edge = copy @finds[@room - 1].number
  @range = @range.as_far_as(edge, @end)
  @finds.retain(find => @range.has(find.number))
  @edge = edge
}

pub spec fn is_stacked(finds: [Find], end: End) -> Bool {
  every j in 0..finds.size {
    every i in 0..j {
      not end.comes_before(finds[i].number.value(), finds[j].number.value())
    }
  }
}

// Returns the finds with the nearest one last.
pub fn Shortlist.into_stack(take self) -> List<Find> {
  claim every find in result { (old @finds).has(find) }
  claim every find in old @finds { result.has(find) }
  claim is_stacked(result, old @end)

  var finds = take @finds
  finds.sort_with((a, b) => @end.is_nearer(b.number, a.number))
  finds
}
