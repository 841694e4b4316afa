// Which tracks are possible residents, worked out slowly from the rule's words. It calls none of
// the code.
import ./night { Night }
import ./readings { Reading, TrackId }
import ./report { TrackReport }

fn metres_out(reading: Reading, night: Night) -> F64 {
  east = reading.position.x - night.scenario.colony.position.x
  north = reading.position.y - night.scenario.colony.position.y
  F64(east * east + north * north).sqrt()
}

fn is_resident(track: TrackReport, night: Night) -> Bool {
  radius = night.scenario.colony.radius
  assumptions = night.scenario.assumptions
  first = track.readings[0]
  metres_out(first, night) <= F64(radius + 200) and night.calls.any(call => {
    1 <= first.time - call.reading.time <= assumptions.same_bird_within
      and metres_out(call.reading, night) <= F64(radius + 2 * assumptions.reading_error)
  })
}

pub fn plain_residents(tracks: [TrackReport], night: Night) -> List<TrackId> {
  tracks.filter(track => is_resident(track, night)).map(track => track.id)
}
