// Finds where two tracks may have swapped birds, and the possible duplicates that come of that.
import ./flights { Flight, Flights, first_too_late }
import ./geometry { Point }
import ./groups { Groups }
import ./readings { Reading, Time, TrackId }
import ./search { Assumptions }

// Between these times, two tracks may have swapped birds.
pub data Crossing { one: TrackId, other: TrackId, from: Time, to: Time, near: Point }

// Tracks that may be one bird's aren't a crossing, and a fragment joins the group of the first
// track that it's found to cross. So the two jobs share a loop, whose order decides the marks:
// pairs go by when the earlier track began, and then the later. Once a fragment has joined a group,
// it has no more crossings with that group's tracks, and joins no other group as a fragment.
pub fn find_crossings_and_join_fragments(
  edit groups: Groups,
  flights: Flights,
  assumptions: Assumptions,
) -> List<Crossing> {
  claim groups.tracks == old groups.tracks

  var crossings = List<Crossing>()
  for a in 0..flights.size {
    // A track's search ends within `give_up_after`, so no later one can cross it.
    for b in a + 1..first_too_late(flights, a, assumptions.give_up_after) {
      if groups.leaders[a] == groups.leaders[b] { continue }
      crossings.push(crossing(flights[a], flights[b], assumptions) else continue)
      if is_fragment(a, groups, flights) or is_fragment(b, groups, flights) { groups.join(a, b) }
    }
  }

  crossings
}

// A few readings that no group accounts for. Near another track, they're too little to be sure of.
fn is_fragment(at: Int, groups: Groups, flights: Flights) -> Bool {
  groups.members_with(at).size == 1 and not flights[at].trails.any(trail => trail.is_established())
}

// `one` is the track that began first.
fn crossing(one: Flight, other: Flight, assumptions: Assumptions) -> Crossing? {
  var readings = contested(one, other, assumptions) + contested(other, one, assumptions)
  if may_have_left(one, other.first, assumptions) { readings.push(other.first) }
  readings.sort_by(reading => reading.time)
  Crossing {
    one: one.id,
    other: other.id,
    from: (try readings.first()).time,
    to: (try readings.last()).time,
    near: readings[readings.size / 2].position,
  }
}

// The readings of `flight` that were also inside the search for `rival`.
fn contested(flight: Flight, rival: Flight, assumptions: Assumptions) -> List<Reading> {
  flight.trails.map(trail => trail.last()).filter(reading => {
    search = rival.trail_at(reading.time)
    is_over = if rival.has_arrived {
      reading.time > rival.last.time
    } else {
      search.is_lost(reading.time, assumptions)
    }

    reading.time >= rival.first.time and not is_over and search.covers(reading, assumptions)
  })
}

// Before a track has a heading, or at what it takes for a sharp turn, it can jump to a second bird
// and leave its first to a later track.
fn may_have_left(one: Flight, start: Reading, assumptions: Assumptions) -> Bool {
  for at, trail in one.trails {
    if trail.last().time > start.time { break }
    if trail.is_lost(start.time, assumptions) or not trail.covers(start, assumptions) { continue }
    if not trail.is_established() { return true }
    next = (one.trails.get(at + 1) else break).last()
    if next.time <= start.time and not trail.covers(next, assumptions) { return true }
  }

  false
}

// At a crossing, both tracks may go after the same bird, and the other bird gets a third track. No
// two of those fit one bird from end to end, so a track that begins at a crossing is marked as
// well.
pub fn join_strays(
  edit groups: Groups,
  flights: Flights,
  crossings: [Crossing],
  assumptions: Assumptions,
) {
  claim groups.tracks == old groups.tracks

  ends = Map.of(flights, flight => (flight.id, flight.last.time))
  var crossings_of = Map<TrackId, List<Crossing>>()
  for found in crossings {
    // If both tracks fly on long after they part, each has a bird of its own.
    if min(ends[found.one], ends[found.other]) > found.to + assumptions.give_up_after { continue }
    for track in [found.one, found.other] { crossings_of.get_or_insert(track, []).push(found) }
  }

  // A track can leave only one bird behind. Without that limit, a busy night would be one group.
  var marked = Set.of(groups.duplicates.map(duplicate => duplicate.track)), spent = Set<TrackId>()
  for a, earlier in flights {
    crossed = crossings_of.get(earlier.id) else continue
    for b in a + 1..first_too_late(flights, a, assumptions.give_up_after) {
      later = flights[b]
      if spent.has(earlier.id) or marked.has(later.id) { continue }

      start = later.first
      was_crossing = crossed.any(found => {
        found.one != later.id
          and found.other != later.id
          and found.from <= start.time <= found.to + assumptions.give_up_after
      })

      trail = earlier.trail_at(start.time)
      if was_crossing
          and not trail.is_lost(start.time, assumptions)
          and trail.could_lead_to(start, assumptions) {
        groups.join(a, b)
        marked.add(later.id)
        spent.extend([earlier.id, later.id])
      }
    }
  }
}
