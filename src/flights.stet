// The final tracks, in the form that the searches for duplicates and crossings compare them in.
import ./coast { Colony }
import ./readings { Reading, Time, TrackId }
import ./search { Assumptions, Trail }
import ./tracks { FinalTracks, Track, keeps_to_speed }

// A final track, with what its owner knew after each of its readings. Most comparisons need only
// its two ends, so those are kept to hand.
pub data Flight {
  id: TrackId,
  first: Reading,
  last: Reading,
  has_arrived: Bool,
  trails: List<Trail>,
} where trails.size > 0

fn Flight.new(track: Track, colony: Colony, assumptions: Assumptions) -> Flight {
  proved require track.readings.size > 0 and keeps_to_speed(track.readings, assumptions.max_speed)
  claim never panics
  claim result.id == track.id

  first = track.readings.first() else panic("a track has the reading that began it")
  var trail = Trail(first)
  var trails: List<Trail> = [trail]
  for reading in track.readings[1..] {
    if not trail.add(reading, assumptions.max_speed) { panic("a final track keeps to the speed") }
    trails.push(trail)
  }

  Flight { id: track.id, first, last: trail.last(), has_arrived: track.has_reached(colony), trails }
}

pub fn Flight.readings_before(self, time: Time) -> Int {
  if @last.time < time { return @trails.size }
  @trails.partition_point(trail => trail.last().time < time)
}

// The trail as it stood when that second began, or else as it began.
pub fn Flight.trail_at(self, time: Time) -> read Trail {
  @trails[max(@readings_before(time) - 1, 0)]
}

// They're in the order that they began, so those that could follow one are a run just after it.
pub type Flights = List<Flight>
  where every at in 1..it.size { it[at - 1].first.time <= it[at].first.time }

// Final tracks are in the order of their names, and each is named after its first reading.
pub fn flights_of(final: FinalTracks, assumptions: Assumptions) -> Flights {
  proved require final.max_speed == assumptions.max_speed
  proved require every track in final.tracks { track.readings.size > 0 }
  claim result.map(flight => flight.id) == final.tracks.map(track => track.id)

  final.tracks.map(track => Flight(track, final.colony, assumptions))
}

// The place of the first flight that begins more than `wait` seconds after the one at `a` ends. A
// flight that has arrived waits for none.
pub fn first_too_late(flights: Flights, a: Int, wait: Int) -> Int {
  until = flights[a].last.time + if flights[a].has_arrived { 0 } else { wait }
  flights.partition_point(flight => flight.first.time <= until)
}
