// Picks the likeliest pairs of tracks out of more than would fit in memory. They're offered for one
// group of earlier tracks at a time, and each comes with the leader of its later track's group.

// The track at `b` began this far from where the one at `a` was expected, when that had gone
// unheard for this long. The lower of two pairs is the likelier to be one bird.
pub data Pair { metres: Int, unheard: Int, a: Size, b: Size }
pub Pair is Ordered

pub type Room = Size where it >= 1

pub type Shortlist {
  room: Room,
  pairs: List<Pair> = [],
  cutoff: Int = Int.max_value(),  // The squared distance from which no pair can get on the list.

  // These are by leader, for the group in hand.
  likeliest: Map<Size, Pair?> = Map(),
  cutoffs: List<Int>,
}

pub fn Shortlist.new(room: Room, tracks: Size) -> Shortlist {
  Shortlist { room, cutoffs: List.filled(tracks, Int.max_value()) }
}

// Distances are rounded down, so any shorter one may tie with this pair's.
fn Pair.cutoff(self) -> Int { (@metres + 1) * (@metres + 1) }

// No pair with that leader is wanted for the group in hand.
pub fn Shortlist.rule_out(edit self, leader: Size) {
  @likeliest[leader] = none
  @cutoffs[leader] = 0
}

// A quick test, which nearly every pair of a crowded night fails.
pub fn Shortlist.may_want(self, leader: Size, squared_metres: Int) -> Bool {
  squared_metres < min(@cutoff, @cutoffs[leader])
}

pub fn Shortlist.offer(edit self, leader: Size, pair: Pair) {
  if @likeliest.get(leader) is some(some(rival)) and rival < pair { return }
  @likeliest[leader] = pair
  @cutoffs[leader] = pair.cutoff()
}

pub fn Shortlist.end_group(edit self) {
  for leader, likeliest in replace(edit @likeliest, Map()) {
    @cutoffs[leader] = Int.max_value()
    if likeliest is some(pair) { @pairs.push(pair) }
  }

  if @pairs.size >= 2 * @room {
    @trim()
    @cutoff = @pairs[@room - 1].cutoff()
  }
}

fn Shortlist.trim(edit self) {
  @pairs.sort()
  @pairs.truncate(@room)
}

// As many as there's room for, likeliest first.
pub fn Shortlist.into_pairs(take self) -> List<Pair> {
  @trim()
  @pairs
}
