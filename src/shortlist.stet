// Keeps the likeliest pairs of tracks, out of more than would fit in memory.

// The track at `b` began this far from where the one at `a` was expected, when that had gone
// unheard for this long. The lower of two pairs is the likelier to be one bird.
pub data Pair { metres: Int, unheard: Int, a: Size, b: Size }
pub Pair is Ordered

// A quick test of a pair by its squared distance alone, which saves working out the rest. Nearly
// every pair of a crowded night fails one.
pub data Sieve { below: Int }

pub const passes_all = Sieve { below: Int.max_value() }
pub const passes_none = Sieve { below: 0 }

// Passes every pair that could be likelier than this one. Distances are rounded down, so that
// includes any that may tie with it.
pub fn Sieve.for_beating(pair: Pair) -> Sieve {
  Sieve { below: (pair.metres + 1) * (pair.metres + 1) }
}

pub fn Sieve.passes(self, squared_metres: Int) -> Bool { squared_metres < @below }

pub type Room = Size where it >= 1

pub type Shortlist {
  room: Room,
  pairs: List<Pair> = [],
  pub readonly sieve: Sieve = passes_all,  // A pair that fails this needn't be added.
}

pub fn Shortlist.new(room: Room) -> Shortlist { Shortlist { room } }

// The list may grow to twice its room, so that it's seldom sorted.
pub fn Shortlist.add(edit self, pair: Pair) {
  @pairs.push(pair)
  if @pairs.size < 2 * @room { return }
  @trim()
  @sieve = Sieve.for_beating(@pairs[@room - 1])
}

fn Shortlist.trim(edit self) {
  @pairs.sort()
  @pairs.truncate(@room)
}

// As many as there's room for, likeliest first.
pub fn Shortlist.into_pairs(take self) -> List<Pair> {
  @trim()
  @pairs
}
