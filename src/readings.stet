// What a post hears. A reading says where a call came from, and never which bird made it.
import json { Json }
import ./geometry { Point }

// Seconds since dusk. A night lasts a day at most.
pub type Time = Int where 0 <= it <= 86_400

// Metres a second.
pub type Speed = Int where 1 <= it <= 1000

// A post's place in the scenario's list.
pub type PostId = Size

// The simulation numbers readings in order of time. Posts only compare these numbers, so real ones
// could use the time and their own id, and wouldn't need to share a counter.
pub type ReadingId = distinct Int

// A track is named after the reading that began it, and keeps that name from post to post.
pub type TrackId = distinct Int

pub data Reading { id: ReadingId, post: PostId, time: Time, position: Point }

pub ReadingId is Json
pub TrackId is Json
pub Reading is Json

// The name of the track that this reading would begin.
pub fn Reading.new_track(self) -> TrackId {
  claim result == track_named_after(@id)

  TrackId(Int(@id))
}

// Tracks' names are in the order of their first readings.
pub fn TrackId.is_older_than(self, other: TrackId) -> Bool { self < other }

// The rule for a track's name, each way round, as the claims use it.
pub spec fn track_named_after(first: ReadingId) -> TrackId { TrackId(Int(first)) }
pub spec fn first_reading_of(track: TrackId) -> ReadingId { ReadingId(Int(track)) }

// Whether a track may go straight from one reading on to the other.
pub fn can_fly(from: Reading, to: Reading, max_speed: Speed) -> Bool {
  from.time < to.time and from.position.is_within(max_speed * (to.time - from.time), to.position)
}

pub spec fn is_in_order(readings: [Reading]) -> Bool {
  every b in 0..readings.size {
    every a in 0..b { readings[a].time <= readings[b].time }
  }
}
