// The lemmas behind the claims in count.stet.
part of count

// The tracks that a low end leaves out are just those with a mark.
proof fn marks_add_up(tracks: [Track], colony: Colony, heard: [Reading], assumptions: Assumptions) {
  require has_no_repeats(tracks.map(track => track.id))

  spec doubtful = doubts_among(tracks, colony, heard, assumptions)
  spec residents = residents_among(tracks, colony, heard, assumptions)
  spec undoubted = tracks.count(track => track.has_reached(colony)) - doubtful.size
  claim undoubted - residents.size
    <= sure_among(tracks, colony, doubtful, residents).size
    <= undoubted
  claim incoming_among(tracks, residents).size == tracks.size - residents.size

  prove every track in tracks {
    doubtful.has(track.id)
      == (track.has_reached(colony) and is_doubtful(track.readings, heard, assumptions))
  }

  prove every track in tracks {
    residents.has(track.id) == is_resident(track, colony, heard, assumptions)
  }

  marks_add_up_in_part(tracks, colony, heard, assumptions, doubtful, residents)
}

// The same, for lists that may also name other tracks.
proof fn marks_add_up_in_part(
  tracks: [Track],
  colony: Colony,
  heard: [Reading],
  assumptions: Assumptions,
  doubtful: [TrackId],
  residents: [TrackId],
) {
  require every track in tracks {
    doubtful.has(track.id)
        == (track.has_reached(colony) and is_doubtful(track.readings, heard, assumptions))
      and residents.has(track.id) == is_resident(track, colony, heard, assumptions)
  }

  spec marked = residents_among(tracks, colony, heard, assumptions).size
  spec undoubted = tracks.count(track => track.has_reached(colony))
    - doubts_among(tracks, colony, heard, assumptions).size
  claim undoubted - marked <= sure_among(tracks, colony, doubtful, residents).size <= undoubted
  claim incoming_among(tracks, residents).size == tracks.size - marked

  if tracks.size == 0 { return }
  marks_add_up_in_part(tracks[..tracks.size - 1], colony, heard, assumptions, doubtful, residents)
}

proof fn low_ends_have_no_repeats(
  tracks: [Track],
  colony: Colony,
  doubtful: [TrackId],
  residents: [TrackId],
) {
  require has_no_repeats(tracks.map(track => track.id))
  claim has_no_repeats(incoming_among(tracks, residents))
  claim has_no_repeats(sure_among(tracks, colony, doubtful, residents))

  if tracks.size == 0 { return }
  low_ends_have_no_repeats(tracks[..tracks.size - 1], colony, doubtful, residents)
}
