type Few = Int where 1 <= it <= 5
type SquaredMetres = Int where 0 <= it <= 100

test "a shortlist has the likeliest pairs, though those that fail its sieve are never added" (
  room: Few,
  drawn: List<(SquaredMetres, Few)>,
) {
  var shortlist = Shortlist(room), pairs = List<Pair>()
  for b, (squared_metres, unheard) in drawn {
    pair = Pair { metres: squared_metres.isqrt(), unheard, a: 0, b }
    pairs.push(pair)
    if shortlist.sieve.passes(squared_metres) { shortlist.add(pair) }
  }

  expect shortlist.into_pairs() == pairs.sorted().first_items(room)
}
