// Counts the flights, and marks where the count is in doubt. It works from the final tracks and not
// from what the posts noticed, so a lost message can't hide a doubt.
part proofs/count

import json { Json }
import ./coast { Colony }
import ./doubts { doubtful_arrivals, doubts_among, is_doubtful }
import ./duplicates { group_duplicates }
import ./flights { Flight, Flights, first_too_late, flights_of }
import ./geometry { Point }
import ./groups { Duplicate, Groups, count_birds, marks_can_be_sorted, some_are_no_more_than_all }
import ./readings { Reading, Time, TrackId, is_in_order }
import ./residents { is_resident, possible_residents, residents_among }
import ./search { Assumptions, Trail }
import ./tracks { FinalTracks, Track, has_no_repeats }

// Between these times, two tracks may have swapped birds.
pub data Crossing { one: TrackId, other: TrackId, from: Time, to: Time, near: Point }

pub data Count {
  fewest: Int,               // If every possible duplicate and possible resident is one.
  most: Int,                 // If none is.
  reached_colony: Int,       // Of the fewest, and without the doubtful ones.
  reached_colony_most: Int,  // Of the most.
  doubtful_arrivals: List<TrackId>,
  possible_duplicates: List<Duplicate>,
  ambiguous_crossings: List<Crossing>,
  possible_residents: List<TrackId>,
}

pub Count is Json

// Tracks that are linked by possible duplicates count once in the low ends, and possible residents
// don't count there.
pub spec fn is_count_of(
  count: Count,
  final: FinalTracks,
  heard: [Reading],
  assumptions: Assumptions,
) -> Bool {
  incoming = incoming_among(final.tracks, count.possible_residents)
  sure = sure_among(final.tracks, final.colony, count.doubtful_arrivals, count.possible_residents)
  count.most == final.tracks.size
    and count.fewest == count_birds(incoming, count.possible_duplicates)
    and count.reached_colony == count_birds(sure, count.possible_duplicates)
    and count.reached_colony_most == final.tracks.count(track => track.has_reached(final.colony))
    and count.doubtful_arrivals == doubts_among(final.tracks, final.colony, heard, assumptions)
    and count.possible_residents == residents_among(final.tracks, final.colony, heard, assumptions)
}

spec fn incoming_among(tracks: [Track], residents: [TrackId]) -> [TrackId] {
  tracks.filter(track => not residents.has(track.id)).map(track => track.id)
}

spec fn sure_among(
  tracks: [Track],
  colony: Colony,
  doubtful: [TrackId],
  residents: [TrackId],
) -> [TrackId] {
  tracks
    .filter(
      track => track.has_reached(colony)
        and not doubtful.has(track.id)
        and not residents.has(track.id)
    )
    .map(track => track.id)
}

// `heard` has every reading of the night, whether or not it's on a track.
pub fn count(final: FinalTracks, heard: [Reading], assumptions: Assumptions) -> Count {
  proved require final.max_speed == assumptions.max_speed and is_in_order(heard)
  proved require every track in final.tracks { track.readings.size > 0 }
  proved require has_no_repeats(final.tracks.map(track => track.id))
  claim is_count_of(result, final, heard, assumptions)
  claim result.most == final.tracks.size

  // No possible resident is in a low end, and each mark takes off one at most.
  spec marks = result.possible_duplicates.size
  spec others = result.most - result.possible_residents.size
  claim max(others - marks, min(others, 1)) <= result.fewest <= min(others, result.most - marks)

  // No arrival is made up, and none is left out of the low end without a mark to say so.
  spec unmarked =
    sure_among(final.tracks, final.colony, result.doubtful_arrivals, result.possible_residents).size
  spec undoubted = result.reached_colony_most - result.doubtful_arrivals.size
  claim undoubted - result.possible_residents.size <= unmarked <= undoubted
  claim max(unmarked - marks, min(unmarked, 1))
    <= result.reached_colony
    <= min(unmarked, result.fewest)

  flights = flights_of(final, assumptions)
  spec ids = final.tracks.map(track => track.id)
  var groups = group_duplicates(flights, assumptions)

  // A track's search ends within `give_up_after`, so no later one can cross it.
  var crossings = List<Crossing>()
  for a in 0..flights.size {
    invariant groups.tracks == ids

    for b in a + 1..first_too_late(flights, a, assumptions.give_up_after) {
      invariant groups.tracks == ids

      if groups.leaders[a] == groups.leaders[b] { continue }
      crossings.push(crossing(flights[a], flights[b], assumptions) else continue)
      if is_fragment(a, groups, flights) or is_fragment(b, groups, flights) { groups.join(a, b) }
    }
  }

  join_strays(edit groups, flights, crossings, assumptions)
  duplicates = groups.duplicates.sorted_by(duplicate => Int(duplicate.track))
  doubtful = doubtful_arrivals(final, heard, assumptions)
  residents = possible_residents(final, heard, assumptions)
  incoming = incoming_tracks(final.tracks, residents)
  sure = sure_arrivals(final.tracks, final.colony, doubtful, residents)
  proof marks_can_be_sorted(incoming, groups.duplicates, duplicates)
  proof marks_can_be_sorted(sure, groups.duplicates, duplicates)
  proof marks_add_up(final.tracks, final.colony, heard, assumptions)
  proof low_ends_have_no_repeats(final.tracks, final.colony, doubtful, residents)
  proof some_are_no_more_than_all(sure, incoming, groups.duplicates)
  Count {
    fewest: groups.birds_among(incoming),
    most: flights.size,
    reached_colony: groups.birds_among(sure),
    reached_colony_most: final.tracks.count(track => track.has_reached(final.colony)),
    doubtful_arrivals: doubtful,
    possible_duplicates: duplicates,
    ambiguous_crossings: crossings,
    possible_residents: residents,
  }
}

fn incoming_tracks(tracks: [Track], residents: [TrackId]) -> List<TrackId> {
  claim result == incoming_among(tracks, residents)

  resident = Set.of(residents)
  var incoming = List<TrackId>()
  for track in tracks {
    if not resident.has(track.id) { incoming.push(track.id) }
  }

  incoming
}

fn sure_arrivals(
  tracks: [Track],
  colony: Colony,
  doubtful: [TrackId],
  residents: [TrackId],
) -> List<TrackId> {
  claim result == sure_among(tracks, colony, doubtful, residents)

  (doubted, resident) = (Set.of(doubtful), Set.of(residents))
  var sure = List<TrackId>()
  for track in tracks {
    if track.has_reached(colony) and not doubted.has(track.id) and not resident.has(track.id) {
      sure.push(track.id)
    }
  }

  sure
}

// A few readings that no group accounts for. Near another track, they're too little to be sure of.
fn is_fragment(at: Int, groups: Groups, flights: Flights) -> Bool {
  groups.members_with(at).size == 1 and not flights[at].trails.any(trail => trail.is_established())
}

// At a crossing, both tracks may go after the same bird, and the other bird gets a third track. No
// two of those fit one bird from end to end, so a track that begins at a crossing is marked as
// well.
fn join_strays(
  edit groups: Groups,
  flights: Flights,
  crossings: [Crossing],
  assumptions: Assumptions,
) {
  claim groups.tracks == old groups.tracks

  ends = Map.of(flights, flight => (flight.id, flight.last.time))
  var crossings_of = Map<TrackId, List<Crossing>>()
  for found in crossings {
    // If both tracks fly on long after they part, each has a bird of its own.
    if min(ends[found.one], ends[found.other]) > found.to + assumptions.give_up_after { continue }
    for track in [found.one, found.other] { crossings_of.get_or_insert(track, []).push(found) }
  }

  // A track can leave only one bird behind. Without that limit, a busy night would be one group.
  var marked = Set.of(groups.duplicates.map(duplicate => duplicate.track)), spent = Set<TrackId>()
  for a, earlier in flights {
    crossed = crossings_of.get(earlier.id) else continue
    for b in a + 1..first_too_late(flights, a, assumptions.give_up_after) {
      later = flights[b]
      if spent.has(earlier.id) or marked.has(later.id) { continue }

      start = later.first
      was_crossing = crossed.any(found => {
        found.one != later.id
          and found.other != later.id
          and found.from <= start.time <= found.to + assumptions.give_up_after
      })

      trail = earlier.trail_at(start.time)
      if was_crossing
          and not trail.is_lost(start.time, assumptions)
          and trail.could_lead_to(start, assumptions) {
        groups.join(a, b)
        marked.add(later.id)
        spent.extend([earlier.id, later.id])
      }
    }
  }
}

// The readings of `flight` that were also inside the search for `rival`.
fn contested(flight: Flight, rival: Flight, assumptions: Assumptions) -> List<Reading> {
  flight.trails.map(trail => trail.last()).filter(reading => {
    search = rival.trail_at(reading.time)
    is_over = if rival.has_arrived {
      reading.time > rival.last.time
    } else {
      search.is_lost(reading.time, assumptions)
    }

    reading.time >= rival.first.time and not is_over and search.covers(reading, assumptions)
  })
}

// Before a track has a heading, or at what it takes for a sharp turn, it can jump to a second bird
// and leave its first to a later track.
fn may_have_left(one: Flight, start: Reading, assumptions: Assumptions) -> Bool {
  for at, trail in one.trails {
    if trail.last().time > start.time { break }
    if trail.is_lost(start.time, assumptions) or not trail.covers(start, assumptions) { continue }
    if not trail.is_established() { return true }
    next = (one.trails.get(at + 1) else break).last()
    if next.time <= start.time and not trail.covers(next, assumptions) { return true }
  }

  false
}

// `one` is the track that began first.
fn crossing(one: Flight, other: Flight, assumptions: Assumptions) -> Crossing? {
  var readings = contested(one, other, assumptions) + contested(other, one, assumptions)
  if may_have_left(one, other.first, assumptions) { readings.push(other.first) }
  readings.sort_by(reading => reading.time)
  Crossing {
    one: one.id,
    other: other.id,
    from: (try readings.first()).time,
    to: (try readings.last()).time,
    near: readings[readings.size / 2].position,
  }
}
