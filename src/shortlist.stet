// Keeps the solutions that are nearest to one end of a range, as a search offers them in any order.
//
// Whenever it fills up, it drops the farther half and narrows the range to what's left. So the
// search has less and less to look at, and the list lacks nothing that's in the narrowed range.
import big { Nat }
import ./numbers { Power }
import ./ranges { End, Range }

// A number with its factors. `doubt` is a base that's probably prime, but hasn't been proved.
pub data Find { number: Nat, powers: List<Power>, doubt: Nat? = none }

pub type Room = Size where it > 0

pub type Shortlist {
  pub readonly range: Range,
  pub readonly end: End,
  pub readonly edge: Nat? = none,  // Where the range was last cut off.
  room: Room,
  finds: List<Find> = [],
}

// It keeps at least `room` finds, if it's offered that many, and fewer than twice as many.
pub fn Shortlist.new(range: Range, end: End, room: Room) -> Shortlist {
  Shortlist { range, end, room }
}

pub fn Shortlist.offer(edit self, take find: Find) {
  if not @range.has(find.number) { return }
  @finds.push(find)
  if @finds.size >= 2 * @room { @narrow() }
}

fn Shortlist.narrow(edit self) {
  @finds.sort_with((a, b) => @end.is_nearer(a.number, b.number))
  edge = copy @finds[@room - 1].number
  @range = @range.as_far_as(edge, @end)
  @finds.retain(find => @range.has(find.number))
  @edge = edge
}

// Returns the finds with the nearest one last.
pub fn Shortlist.into_stack(take self) -> List<Find> {
  var finds = take @finds
  finds.sort_with((a, b) => @end.is_nearer(b.number, a.number))
  finds
}
