// Finds the arrivals that are in doubt, because the track may have ended on a landed bird's call.
part proofs/doubts

import ./coast { Colony }
import ./readings { Reading, TrackId, is_in_order }
import ./search { Assumptions }
import ./tracks { FinalTracks, Track, keeps_to_speed }

// These are in seconds.
const look_back = 30
const calls_apart = 10

// This doesn't call the code's own distance, so that a slip there can't hide.
spec fn is_read_within(metres: Int, a: Reading, b: Reading) -> Bool {
  east = a.position.x - b.position.x
  north = a.position.y - b.position.y
  east * east + north * north <= metres * metres
}

spec fn is_in_reach(call: Reading, own: Reading, assumptions: Assumptions) -> Bool {
  flown = assumptions.max_speed * (own.time - call.time).abs()
  is_read_within(flown + 2 * assumptions.reading_error, own, call)
}

// The call was read where the track ends, and the track's own bird can't have made it.
spec fn is_rival_call(call: Reading, readings: [Reading], assumptions: Assumptions) -> Bool {
  opaque
  last = readings.last() else return false
  is_read_within(2 * assumptions.reading_error, call, last)
    and any own in readings { not is_in_reach(call, own, assumptions) }
}

// Two such calls came 1 to 30 seconds before the track's last reading, and 10 or more apart.
pub spec fn is_doubtful(readings: [Reading], heard: [Reading], assumptions: Assumptions) -> Bool {
  opaque
  last = readings.last() else return false
  any one in heard {
    any other in heard {
      last.time - 30 <= one.time
        and one.time + 10 <= other.time <= last.time - 1
        and is_rival_call(one, readings, assumptions)
        and is_rival_call(other, readings, assumptions)
    }
  }
}

pub spec fn doubts_among(
  tracks: [Track],
  colony: Colony,
  heard: [Reading],
  assumptions: Assumptions,
) -> [TrackId] {
  tracks
    .filter(track => track.has_reached(colony) and is_doubtful(track.readings, heard, assumptions))
    .map(track => track.id)
}

// `heard` has every reading of the night, whether or not it's on a track.
pub fn doubtful_arrivals(
  final: FinalTracks,
  heard: [Reading],
  assumptions: Assumptions,
) -> List<TrackId> {
  proved require final.max_speed == assumptions.max_speed and is_in_order(heard)
  claim result == doubts_among(final.tracks, final.colony, heard, assumptions)

  var doubtful = List<TrackId>()
  for track in final.tracks {
    if track.has_reached(final.colony)
        and ends_beside_a_caller(track.readings, heard, assumptions) {
      doubtful.push(track.id)
    }
  }

  doubtful
}

fn ends_beside_a_caller(readings: [Reading], heard: [Reading], assumptions: Assumptions) -> Bool {
  proved require readings.size > 0 and keeps_to_speed(readings, assumptions.max_speed)
  proved require is_in_order(heard)
  claim result == is_doubtful(readings, heard, assumptions)

  end = readings[readings.size - 1].time
  from = heard.partition_point(call => call.time < end - look_back)
  until = heard.partition_point(call => call.time < end)
  recent = heard[from..until]
  prove every call in heard { recent.has(call) == (1 <= end - call.time <= 30) }
  first =
    recent.find_where(call => is_from_another_bird(call, readings, assumptions)) else return false
  recent.any(call => {
    call.time - recent[first].time >= calls_apart
      and is_from_another_bird(call, readings, assumptions)
  })
}

fn is_from_another_bird(call: Reading, readings: [Reading], assumptions: Assumptions) -> Bool {
  proved require readings.size > 0 and keeps_to_speed(readings, assumptions.max_speed)
  claim result == is_rival_call(call, readings, assumptions)

  last = readings[readings.size - 1]
  if not call.position.is_within(2 * assumptions.reading_error, last.position) { return false }

  // A track can be a day long, but its readings before this one rule out no more than it does.
  latest = max(readings.partition_point(own => own.time <= call.time) - 1, 0)
  proof earlier_readings_agree(call, readings, latest, assumptions)
  not readings[latest..].all(own => assumptions.could_be_one_bird(own, call))
}
