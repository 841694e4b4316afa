// The final tracks, which are put together at dawn from the posts' memory cards.
import ./coast { Colony }
import ./geometry { Point }
import ./readings { Reading, ReadingId, Speed, TrackId, can_fly }

pub data Filing { track: TrackId, reading: Reading }

// What a post writes down for the morning. It survives a crash and a flat battery.
pub data Card {
  begun: List<TrackId> = [],  // Only these add to the count.
  filed: List<Filing> = [],
}

pub data Track { id: TrackId, readings: List<Reading> }

pub fn Track.has_reached(self, colony: Colony) -> Bool {
  @readings.any(reading => colony.contains(reading.position))
}

// The speed limit, in the spec's terms: time goes forward, and distance <= speed * time.
pub spec fn is_flyable(from: Reading, to: Reading, max_speed: Int) -> Bool {
  east = to.position.x - from.position.x
  north = to.position.y - from.position.y
  reach = max_speed * (to.time - from.time)
  from.time < to.time and east * east + north * north <= reach * reach
}

pub spec fn keeps_to_speed(readings: [Reading], max_speed: Int) -> Bool {
  every i in 1..readings.size { is_flyable(readings[i - 1], readings[i], max_speed) }
}

// The colony's edge is inside it. This doesn't call the code's own test, so a slip there can't
// hide.
spec fn is_outside(colony: Colony, point: Point) -> Bool {
  east = point.x - colony.position.x
  north = point.y - colony.position.y
  east * east + north * north > colony.radius * colony.radius
}

pub spec fn stops_at_colony(readings: [Reading], colony: Colony) -> Bool {
  every i in 1..readings.size { is_outside(colony, readings[i - 1].position) }
}

spec fn ends_inside(readings: [Reading], colony: Colony) -> Bool {
  readings.last() is some(last) and not is_outside(colony, last.position)
}

// Whether one of these is a reading from inside the colony, filed under that track.
pub spec fn has_arrival(filings: [Filing], track: TrackId, colony: Colony) -> Bool {
  any filing in filings {
    filing.track == track and not is_outside(colony, filing.reading.position)
  }
}

pub spec fn has_no_repeats(tracks: [TrackId]) -> Bool {
  every a in 0..tracks.size {
    every b in 0..a { tracks[a] != tracks[b] }
  }
}

// A track is begun once, and a reading goes to one track, though it may be filed more than once.
pub spec fn is_consistent(begun: [TrackId], filings: [Filing]) -> Bool {
  has_no_repeats(begun) and every one in filings {
    every other in filings {
      if one.reading.id == other.reading.id { one == other }
    }
  }
}

pub proof fn none_is_begun_twice(cards: [Card]) {
  require every card in cards { has_no_repeats(card.begun) }
  require every a in 0..cards.size {
    every b in 0..a {
      every track in cards[a].begun { not cards[b].begun.has(track) }
    }
  }

  claim has_no_repeats(cards.flat_map(card => card.begun))

  if cards.size > 0 { none_is_begun_twice(cards[..cards.size - 1]) }
}

pub type FinalTracks {
  pub readonly max_speed: Speed,
  pub readonly colony: Colony,
  pub readonly tracks: List<Track> = [],
  holders: Map<ReadingId, Int> = Map(),  // Where in `tracks` each reading is.
}
  // No track exceeds the stated flight speed.
  claim every track in @tracks { keeps_to_speed(track.readings, @max_speed) }

  // A flight ends with its first reading inside the colony.
  claim every track in @tracks { stops_at_colony(track.readings, @colony) }

  claim every at, track in @tracks {
    every reading in track.readings { @holders.get(reading.id) == at }
  }

// Each reading belongs to at most one final track.
pub proof fn no_reading_is_shared(final: FinalTracks, a: Size, b: Size) {
  require a < b < final.tracks.size
  claim every one in final.tracks[a].readings {
    every other in final.tracks[b].readings { one.id != other.id }
  }
}

// Adds a reading to the end of a track, unless that would break a rule.
fn FinalTracks.extend(edit self, at: Size, reading: Reading) {
  require at < @tracks.size
  spec before = (old @tracks)[at].readings
  spec fits = not (old @holders).has(reading.id)
    and (before.size == 0 or is_flyable(before[before.size - 1], reading, old @max_speed))
    and (before.size == 0 or is_outside(old @colony, before[before.size - 1].position))
  claim @tracks.size == old @tracks.size and @max_speed == old @max_speed and @colony == old @colony
  claim @tracks[at].readings == if fits { before + [reading] } else { before }

  if @holders.has(reading.id) { return }
  if @tracks[at].readings.last() is some(last) {
    if @colony.contains(last.position) or not can_fly(last, reading, @max_speed) { return }
  }

  @holders[reading.id] = at
  @tracks[at].readings.push(reading)
}

// Takes readings off the end of a track until it can go on to one from inside the colony, so that
// they give way and the arrival doesn't. A track that has already arrived is left alone.
fn FinalTracks.make_way(edit self, at: Size, arrival: Reading) {
  require at < @tracks.size

  if @holders.has(arrival.id) { return }
  while @tracks[at].readings.last() is some(last) {
    if @colony.contains(last.position) or can_fly(last, arrival, @max_speed) { return }
    _ = @tracks[at].readings.pop()
  }
}

// Nothing on a track keeps its arrival off it, and nothing takes an arrival off again.
fn FinalTracks.add(edit self, at: Size, reading: Reading) {
  require at < @tracks.size
  claim @tracks.size == old @tracks.size and @max_speed == old @max_speed and @colony == old @colony
  claim every other, track in @tracks {
    track.id == (old @tracks)[other].id and (other == at or track == (old @tracks)[other])
  }

  claim every id, _ in @holders { id == reading.id or (old @holders).has(id) }
  claim ends_inside(@tracks[at].readings, @colony)
    == (ends_inside((old @tracks)[at].readings, @colony)
      or not (is_outside(@colony, reading.position) or (old @holders).has(reading.id)))

  if @colony.contains(reading.position) { @make_way(at, reading) }
  @extend(at, reading)
}

// Several posts file readings for one track as it's passed along. Two may do so in the same second,
// or one after another has seen it arrive, so the rules are applied here to the whole of it. The
// tracks are in the order they began.
pub fn gather(cards: [Card], max_speed: Speed, colony: Colony) -> FinalTracks {
  claim result.max_speed == max_speed and result.colony == colony

  // However many posts have filed readings for a track, it counts once, where it was begun.
  claim result.tracks.size == cards.sum(card => card.begun.size)

  // A track reaches the colony exactly when some post filed a reading there, whatever else was
  // filed.
  spec filed = cards.flat_map(card => card.filed)
  claim if is_consistent(cards.flat_map(card => card.begun), filed) {
    every track in result.tracks {
      track.has_reached(colony) == has_arrival(filed, track.id, colony)
    }
  }

  ids = cards.flat_map(card => card.begun).sorted_by(id => Int(id))
  var final = FinalTracks { max_speed, colony, tracks: ids.map(id => Track { id, readings: [] }) }
  var places = Map<TrackId, Size>()
  for at, id in ids {
    invariant every known, place in places { place < at and ids[place] == known }
    invariant every place in 0..at { places.has(ids[place]) }

    places[id] = at
  }

  filings = cards.flat_map(card => card.filed).sorted_by(filing => filing.reading.time)
  spec is_sound = is_consistent(ids, filings)
  prove if is_consistent(cards.flat_map(card => card.begun), filed) { is_sound }
  prove every id in ids {
    has_arrival(filings, id, colony) == has_arrival(filed, id, colony)
  }

  for done, filing in filings {
    invariant final.colony == colony
      and final.max_speed == max_speed
      and final.tracks.size == ids.size
    invariant every at, track in final.tracks { track.id == ids[at] }
    invariant every id, _ in final.holders {
      any earlier in filings[..done] { earlier.reading.id == id }
    }

    invariant if is_sound {
      every at, track in final.tracks {
        ends_inside(track.readings, colony) == has_arrival(filings[..done], ids[at], colony)
      }
    }

    // A track that was withdrawn has filings, but is no longer listed as begun.
    if places.get(filing.track) is some(at) { final.add(at, filing.reading) }
  }

  prove every track in final.tracks {
    track.has_reached(colony) == ends_inside(track.readings, colony)
  }

  final
}
