// Groups the tracks that one bird could have made from end to end.
import ./flights { Flight, Flights, first_too_late }
import ./groups { Groups }
import ./search { Assumptions }
import ./shortlist { Pair, Room, Shortlist, Sieve, passes_all, passes_none }
import ./tracks { has_no_repeats }

const pairs_at_once = 500_000  // A shortlist of this many takes under 100 MB.

// Joins the likeliest pairs first: those where the later track began nearest to where the earlier
// was expected. Every two tracks in a group have to fit one bird, so a track that was lost accounts
// for one later flight, and not for them all.
//
// A night can have hundreds of millions of pairs, so they're tried `at_once` at a time. That number
// only changes the time and the memory that it takes.
pub fn group_duplicates(
  flights: Flights,
  assumptions: Assumptions,
  at_once: Room = pairs_at_once,
) -> Groups {
  proved require has_no_repeats(flights.map(flight => flight.id))
  claim result.tracks == flights.map(flight => flight.id)

  var groups = Groups(flights.map(flight => flight.id))
  var clashes = Clashes { by_leader: List.filled(flights.size, Set<Size>()) }
  loop {
    pairs = likeliest_pairs(flights, groups, clashes, assumptions, at_once)
    for Pair { a, b, .. } in pairs {
      (ours, theirs) = (groups.leaders[a], groups.leaders[b])
      if ours == theirs or clashes.by_leader[ours].has(theirs) { continue }
      all_fit = groups.members_with(a).all(one => {
        groups.members_with(b)
          .all(other => could_be_one_bird(flights[one], flights[other], assumptions))
      })

      if all_fit {
        groups.join(a, b)
        clashes.pass_on(theirs, groups.leaders[a])
      } else {
        clashes.add(ours, theirs)
      }
    }

    if pairs.size < at_once { return groups }
  }
}

// The next pairs to try, in order. Trying one settles whether its two groups join, so there's none
// for groups that are settled, and only the likeliest from one group to another.
fn likeliest_pairs(
  flights: Flights,
  groups: Groups,
  clashes: Clashes,
  assumptions: Assumptions,
  room: Room,
) -> List<Pair> {
  var shortlist = Shortlist(room), sieves = List.filled(flights.size, passes_all)
  for ours, leader in groups.leaders {
    if ours != leader { continue }
    settled = clashes.by_leader[ours]
    likeliest =
      likeliest_from(ours, settled, shortlist.sieve, edit sieves, flights, groups, assumptions)
    for _, pair in likeliest { shortlist.add(pair) }
  }

  shortlist.into_pairs()
}

// The likeliest pair from the group that `ours` leads to each other group, by that group's leader.
// It leaves out the `settled` groups, and the pairs that fail the `wanted` sieve.
//
// `sieves` is only working space, with one for each leader. It's too long to make anew for every
// group, so each is `passes_all` before the call, and again after it.
fn likeliest_from(
  ours: Size,
  settled: Set<Size>,
  wanted: Sieve,
  edit sieves: List<Sieve>,
  flights: Flights,
  groups: Groups,
  assumptions: Assumptions,
) -> Map<Size, Pair> {
  sieves[ours] = passes_none
  for theirs in settled { sieves[theirs] = passes_none }

  var likeliest = Map<Size, Pair>()
  for a in groups.members_with(ours) {
    flight = flights[a]
    for b in a + 1..first_too_late(flights, a, assumptions.same_bird_within) {
      (start, theirs) = (flights[b].first, groups.leaders[b])
      trail = flight.trail_at(start.time)
      expected = trail.predict(start.time)
      squared_metres = expected.squared_distance(start.position)
      if not wanted.passes(squared_metres) or not sieves[theirs].passes(squared_metres) { continue }
      if not could_be_one_bird(flight, flights[b], assumptions) { continue }

      unheard = start.time - trail.last().time
      pair = Pair { metres: expected.distance(start.position), unheard, a, b }
      if likeliest.get(theirs) is some(rival) and rival < pair { continue }
      likeliest[theirs] = pair
      sieves[theirs] = Sieve.for_beating(pair)
    }
  }

  sieves[ours] = passes_all
  for theirs in settled { sieves[theirs] = passes_all }
  for theirs, _ in likeliest { sieves[theirs] = passes_all }
  likeliest
}

// The groups that were found not to fit one bird. Groups only grow, so they never will, and no two
// of their tracks have to be compared again.
data Clashes { by_leader: List<Set<Size>> }

fn Clashes.add(edit self, one: Size, other: Size) {
  @by_leader[one].add(other)
  @by_leader[other].add(one)
}

fn Clashes.pass_on(edit self, former: Size, leader: Size) {
  for other in replace(edit @by_leader[former], Set()) { @add(leader, other) }
}

// Whether one bird could have made every reading of both tracks. Each keeps to the speed, so a
// reading only has to fit the other track's nearest in time.
fn could_be_one_bird(a: Flight, b: Flight, assumptions: Assumptions) -> Bool {
  if a.last.time < b.first.time { return could_go_on(a, b, assumptions) }
  if b.last.time < a.first.time { return could_go_on(b, a, assumptions) }
  b.trails.all(trail => {
    next = a.readings_before(trail.last().time)
    either_side = a.trails[max(next - 1, 0)..min(next + 1, a.trails.size)]
    either_side.all(other => assumptions.could_be_one_bird(other.last(), trail.last()))
  })
}

// A flight ends at the colony.
fn could_go_on(earlier: Flight, later: Flight, assumptions: Assumptions) -> Bool {
  not earlier.has_arrived and assumptions.could_be_one_bird(earlier.last, later.first)
}
