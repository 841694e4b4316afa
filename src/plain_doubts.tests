// Which arrivals are doubtful, worked out slowly from README.md's words. It calls none of the code.
import ./night { Night }
import ./readings { Reading, TrackId }
import ./report { TrackReport }

fn metres(a: Reading, b: Reading) -> F64 {
  east = a.position.x - b.position.x
  north = a.position.y - b.position.y
  F64(east * east + north * north).sqrt()
}

fn is_doubtful(track: TrackReport, night: Night) -> Bool {
  speed = night.scenario.assumptions.max_speed
  error = night.scenario.assumptions.reading_error
  last = track.readings[track.readings.size - 1]
  calls = night.calls.map(call => call.reading).filter(call => {
    1 <= last.time - call.time <= 30
      and metres(call, last) <= F64(2 * error)
      and track.readings.any(own => {
        metres(call, own) > F64(speed * (call.time - own.time).abs() + 2 * error)
      })
  })

  calls.any(one => calls.any(other => other.time - one.time >= 10))
}

pub fn plain_doubts(tracks: [TrackReport], night: Night) -> List<TrackId> {
  tracks.filter(track => track.reached_colony and is_doubtful(track, night)).map(track => track.id)
}
