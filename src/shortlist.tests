import ./numbers { nat }

type SmallRoom = Int where 1 <= it <= 8

test "it keeps the nearest offers, and all that are in its narrowed range" (
  offers: Set<u8>,
  from: u8?,
  to: u8?,
  end: End,
  room: SmallRoom,
) {
  range = Range { from: from.map(n => nat(n)), to: to.map(n => nat(n)) }
  var shortlist = Shortlist(range, end, room)
  for n in offers { shortlist.offer(Find { number: nat(n), powers: [] }) }

  var inside =
    offers.keys().filter(n => (from else 0) <= n <= (to else 255)).sorted().map(n => nat(n))
  if end is :largest { inside.reverse() }
  (narrowed, edge) = (copy shortlist.range, copy shortlist.edge)
  kept = shortlist.into_stack().reversed().map(find => find.number)
  expect min(room, inside.size) <= kept.size < 2 * room
  expect kept == inside[..kept.size] and kept == inside.filter(n => narrowed.has(n))
  if edge is some(last) {
    expect inside[kept.size..] == inside.filter(n => end.is_nearer(last, n))
  } else {
    expect kept == inside
  }
}
