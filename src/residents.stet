// Finds the tracks that may be of birds that live at the colony, and didn't fly in.
import ./coast { Colony }
import ./readings { Reading, TrackId, is_in_order }
import ./search { Assumptions }
import ./tracks { FinalTracks, Track }

const outskirts = 200  // In metres, beyond the colony's edge.

// This doesn't call the code's own distance, so that a slip there can't hide.
spec fn is_read_within(margin: Int, reading: Reading, colony: Colony) -> Bool {
  east = colony.position.x - reading.position.x
  north = colony.position.y - reading.position.y
  east * east + north * north <= (colony.radius + margin) * (colony.radius + margin)
}

// The track begins close in, not long after a call from the colony.
pub spec fn is_resident(
  track: Track,
  colony: Colony,
  heard: [Reading],
  assumptions: Assumptions,
) -> Bool {
  opaque
  first = track.readings.first() else return false
  is_read_within(200, first, colony) and any call in heard {
    1 <= first.time - call.time <= assumptions.same_bird_within
      and is_read_within(2 * assumptions.reading_error, call, colony)
  }
}

pub spec fn residents_among(
  tracks: [Track],
  colony: Colony,
  heard: [Reading],
  assumptions: Assumptions,
) -> [TrackId] {
  tracks.filter(track => is_resident(track, colony, heard, assumptions)).map(track => track.id)
}

// `heard` has every reading of the night, whether or not it's on a track.
pub fn possible_residents(
  final: FinalTracks,
  heard: [Reading],
  assumptions: Assumptions,
) -> List<TrackId> {
  proved require is_in_order(heard) and every track in final.tracks { track.readings.size > 0 }
  claim result == residents_among(final.tracks, final.colony, heard, assumptions)

  colony = final.colony
  calls = heard.filter(call => colony.may_hold(call.position, assumptions.reading_error))
  var residents = List<TrackId>()
  for track in final.tracks {
    first = track.readings[0]
    if colony.position.is_within(colony.radius + outskirts, first.position)
        and has_call_before(first.time, assumptions.same_bird_within, calls) {
      residents.push(track.id)
    }
  }

  residents
}

fn has_call_before(time: Int, look_back: Int, calls: [Reading]) -> Bool {
  proved require is_in_order(calls)
  claim result == any call in calls { 1 <= time - call.time <= look_back }

  earlier = calls.partition_point(call => call.time < time)
  earlier > 0 and time - calls[earlier - 1].time <= look_back
}
