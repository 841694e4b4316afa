// A night's figures, and the marks that say where they're in doubt. They're worked out from the
// final tracks and not from what the posts noticed, so a lost message can't hide a doubt.
part proofs/count

import json { Json }
import ./coast { Colony }
import ./crossings { Crossing, find_crossings_and_join_fragments, join_strays }
import ./doubts { doubtful_arrivals, doubts_among, is_doubtful }
import ./duplicates { group_duplicates }
import ./flights { flights_of }
import ./groups { Duplicate, count_birds, marks_can_be_sorted, some_are_no_more_than_all }
import ./readings { Reading, TrackId, is_in_order }
import ./residents { is_resident, possible_residents, residents_among }
import ./search { Assumptions }
import ./tracks { FinalTracks, Track, has_no_repeats }

// The ranges of flights and of arrivals, for a night or for several.
pub data Figures {
  fewest: Int,               // If every possible duplicate and possible resident is one.
  most: Int,                 // If none is.
  reached_colony: Int,       // Of the fewest, and without the doubtful ones.
  reached_colony_most: Int,  // Of the most.
}

// A night's figures and marks, side by side as its JSON has them. A `format.Flat<Figures>` would
// print the same, but main's claim that the JSON spells the report can't be made of a Flat. So the
// figures are listed here too, and the rest of the program gets them from `figures`.
pub data Count {
  fewest: Int,
  most: Int,
  reached_colony: Int,
  reached_colony_most: Int,
  doubtful_arrivals: List<TrackId>,
  possible_duplicates: List<Duplicate>,
  ambiguous_crossings: List<Crossing>,
  possible_residents: List<TrackId>,
}

pub Count is Json

pub fn Count.figures(self) -> Figures {
  claim (result.fewest, result.most) == (@fewest, @most)
  claim (result.reached_colony, result.reached_colony_most)
    == (@reached_colony, @reached_colony_most)

  Count { fewest, most, reached_colony, reached_colony_most, .. } = self
  Figures { fewest, most, reached_colony, reached_colony_most }
}

// Tracks that are linked by possible duplicates count once in the low ends, and possible residents
// don't count there.
pub spec fn is_count_of(
  count: Count,
  final: FinalTracks,
  heard: [Reading],
  assumptions: Assumptions,
) -> Bool {
  incoming = incoming_among(final.tracks, count.possible_residents)
  sure = sure_among(final.tracks, final.colony, count.doubtful_arrivals, count.possible_residents)
  count.most == final.tracks.size
    and count.fewest == count_birds(incoming, count.possible_duplicates)
    and count.reached_colony == count_birds(sure, count.possible_duplicates)
    and count.reached_colony_most == final.tracks.count(track => track.has_reached(final.colony))
    and count.doubtful_arrivals == doubts_among(final.tracks, final.colony, heard, assumptions)
    and count.possible_residents == residents_among(final.tracks, final.colony, heard, assumptions)
}

spec fn incoming_among(tracks: [Track], residents: [TrackId]) -> [TrackId] {
  tracks.filter(track => not residents.has(track.id)).map(track => track.id)
}

spec fn sure_among(
  tracks: [Track],
  colony: Colony,
  doubtful: [TrackId],
  residents: [TrackId],
) -> [TrackId] {
  tracks
    .filter(
      track => track.has_reached(colony)
        and not doubtful.has(track.id)
        and not residents.has(track.id)
    )
    .map(track => track.id)
}

// `heard` has every reading of the night, whether or not it's on a track.
pub fn count(final: FinalTracks, heard: [Reading], assumptions: Assumptions) -> Count {
  proved require final.max_speed == assumptions.max_speed and is_in_order(heard)
  proved require every track in final.tracks { track.readings.size > 0 }
  proved require has_no_repeats(final.tracks.map(track => track.id))
  claim is_count_of(result, final, heard, assumptions)

  // No possible resident is in a low end, and each mark takes off one at most.
  spec marks = result.possible_duplicates.size
  spec others = result.most - result.possible_residents.size
  claim max(others - marks, min(others, 1)) <= result.fewest <= min(others, result.most - marks)

  // No arrival is made up, and none is left out of the low end without a mark to say so.
  spec unmarked =
    sure_among(final.tracks, final.colony, result.doubtful_arrivals, result.possible_residents).size
  spec undoubted = result.reached_colony_most - result.doubtful_arrivals.size
  claim undoubted - result.possible_residents.size <= unmarked <= undoubted
  claim max(unmarked - marks, min(unmarked, 1))
    <= result.reached_colony
    <= min(unmarked, result.fewest)

  flights = flights_of(final, assumptions)

  // The order matters, as each of these goes by the groups that the one before has left.
  var groups = group_duplicates(flights, assumptions)
  crossings = find_crossings_and_join_fragments(edit groups, flights, assumptions)
  join_strays(edit groups, flights, crossings, assumptions)

  duplicates = groups.duplicates.sorted_by(duplicate => Int(duplicate.track))
  doubtful = doubtful_arrivals(final, heard, assumptions)
  residents = possible_residents(final, heard, assumptions)
  incoming = incoming_tracks(final.tracks, residents)
  sure = sure_arrivals(final.tracks, final.colony, doubtful, residents)
  proof marks_can_be_sorted(incoming, groups.duplicates, duplicates)
  proof marks_can_be_sorted(sure, groups.duplicates, duplicates)
  proof marks_add_up(final.tracks, final.colony, heard, assumptions)
  proof low_ends_have_no_repeats(final.tracks, final.colony, doubtful, residents)
  proof some_are_no_more_than_all(sure, incoming, groups.duplicates)
  Count {
    fewest: groups.birds_among(incoming),
    most: flights.size,
    reached_colony: groups.birds_among(sure),
    reached_colony_most: final.tracks.count(track => track.has_reached(final.colony)),
    doubtful_arrivals: doubtful,
    possible_duplicates: duplicates,
    ambiguous_crossings: crossings,
    possible_residents: residents,
  }
}

fn incoming_tracks(tracks: [Track], residents: [TrackId]) -> List<TrackId> {
  claim result == incoming_among(tracks, residents)

  resident = Set.of(residents)
  var incoming = List<TrackId>()
  for track in tracks {
    if not resident.has(track.id) { incoming.push(track.id) }
  }

  incoming
}

fn sure_arrivals(
  tracks: [Track],
  colony: Colony,
  doubtful: [TrackId],
  residents: [TrackId],
) -> List<TrackId> {
  claim result == sure_among(tracks, colony, doubtful, residents)

  (doubted, resident) = (Set.of(doubtful), Set.of(residents))
  var sure = List<TrackId>()
  for track in tracks {
    if track.has_reached(colony) and not doubted.has(track.id) and not resident.has(track.id) {
      sure.push(track.id)
    }
  }

  sure
}
