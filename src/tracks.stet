// The final tracks, which are put together at dawn from the posts' memory cards.
part proofs/tracks

import ./coast { Colony }
import ./geometry { Point }
import ./readings { Reading, ReadingId, Speed, TrackId, can_fly }

pub data Filing { track: TrackId, reading: Reading }

// What a post writes down for the morning. It survives a crash and a flat battery.
pub data Card {
  begun: List<TrackId> = [],  // Only these add to the count.
  filed: List<Filing> = [],
}

pub data Track { id: TrackId, readings: List<Reading> }

pub fn Track.has_reached(self, colony: Colony) -> Bool {
  @readings.any(reading => colony.contains(reading.position))
}

// The speed limit, in the spec's terms: time goes forward, and distance <= speed * time.
pub spec fn is_flyable(from: Reading, to: Reading, max_speed: Int) -> Bool {
  east = to.position.x - from.position.x
  north = to.position.y - from.position.y
  reach = max_speed * (to.time - from.time)
  from.time < to.time and east * east + north * north <= reach * reach
}

pub spec fn keeps_to_speed(readings: [Reading], max_speed: Int) -> Bool {
  every i in 1..readings.size { is_flyable(readings[i - 1], readings[i], max_speed) }
}

// The colony's edge is inside it. This doesn't call the code's own test, so a slip there can't
// hide.
spec fn is_outside(colony: Colony, point: Point) -> Bool {
  east = point.x - colony.position.x
  north = point.y - colony.position.y
  east * east + north * north > colony.radius * colony.radius
}

pub spec fn stops_at_colony(readings: [Reading], colony: Colony) -> Bool {
  every i in 1..readings.size { is_outside(colony, readings[i - 1].position) }
}

spec fn ends_inside(readings: [Reading], colony: Colony) -> Bool {
  readings.last() is some(last) and not is_outside(colony, last.position)
}

// Whether one of these is a reading from inside the colony, filed under that track.
pub spec fn has_arrival(filings: [Filing], track: TrackId, colony: Colony) -> Bool {
  any filing in filings {
    filing.track == track and not is_outside(colony, filing.reading.position)
  }
}

// Whether a reading is on the track, or else is too late or too far to go on to the track's
// arrival.
spec fn is_kept_or_cut_off(
  reading: Reading,
  kept: [Reading],
  max_speed: Int,
  colony: Colony,
) -> Bool {
  kept.has(reading)
    or ends_inside(kept, colony) and not is_flyable(reading, kept[kept.size - 1], max_speed)
}

// The only other reason to leave a reading off is that it can't follow one of those.
spec fn is_accounted_for(
  reading: Reading,
  track: Track,
  filed: [Filing],
  max_speed: Int,
  colony: Colony,
) -> Bool {
  is_kept_or_cut_off(reading, track.readings, max_speed, colony) or any rival in filed {
    rival.track == track.id
      and rival.reading.time <= reading.time
      and not is_flyable(rival.reading, reading, max_speed)
      and is_kept_or_cut_off(rival.reading, track.readings, max_speed, colony)
  }
}

spec fn has_arrived_by(readings: [Reading], time: Int, colony: Colony) -> Bool {
  ends_inside(readings, colony) and readings[readings.size - 1].time <= time
}

// The track has only what was filed under it, and all of that which the rules allow. It ends with
// the earliest reading that was filed from inside the colony.
pub spec fn is_gathered_from(
  track: Track,
  filed: [Filing],
  max_speed: Int,
  colony: Colony,
) -> Bool {
  (every reading in track.readings { filed.has(Filing { track: track.id, reading }) })
    and every filing in filed {
      if filing.track == track.id { is_settled(filing.reading, track, filed, max_speed, colony) }
    }
}

spec fn is_settled(
  reading: Reading,
  track: Track,
  filed: [Filing],
  max_speed: Int,
  colony: Colony,
) -> Bool {
  if is_outside(colony, reading.position) {
    is_accounted_for(reading, track, filed, max_speed, colony)
  } else {
    has_arrived_by(track.readings, reading.time, colony)
  }
}

pub spec fn has_no_repeats(tracks: [TrackId]) -> Bool {
  every a in 0..tracks.size {
    every b in 0..a { tracks[a] != tracks[b] }
  }
}

// A track is begun once, and a reading goes to one track, though it may be filed more than once.
pub spec fn is_consistent(begun: [TrackId], filings: [Filing]) -> Bool {
  has_no_repeats(begun) and every one in filings {
    every other in filings {
      if one.reading.id == other.reading.id { one == other }
    }
  }
}

pub type FinalTracks {
  pub readonly max_speed: Speed,
  pub readonly colony: Colony,
  pub readonly tracks: List<Track> = [],
  holders: Map<ReadingId, Int> = Map(),  // Where in `tracks` each reading is.
}
  // No track exceeds the stated flight speed.
  claim every track in @tracks { keeps_to_speed(track.readings, @max_speed) }

  // A flight ends with its first reading inside the colony.
  claim every track in @tracks { stops_at_colony(track.readings, @colony) }

  claim every at, track in @tracks {
    every reading in track.readings { @holders.get(reading.id) == at }
  }

// Each reading belongs to at most one final track.
pub proof fn no_reading_is_shared(final: FinalTracks, a: Size, b: Size) {
  require a < b < final.tracks.size
  claim every one in final.tracks[a].readings {
    every other in final.tracks[b].readings { one.id != other.id }
  }
}

pub spec fn is_left_out(track: Track, fewest_readings: Int, colony: Colony) -> Bool {
  track.readings.size < fewest_readings
    and every reading in track.readings { is_outside(colony, reading.position) }
}

// Leaves out the tracks that have too few readings to call a flight. One that reached the colony
// stays, since the arrivals have to be those in the log.
pub fn FinalTracks.without_short(take self, fewest_readings: Int) -> FinalTracks {
  claim result.max_speed == old @max_speed and result.colony == old @colony
  claim result.tracks
    == (old @tracks).filter(track => not is_left_out(track, fewest_readings, old @colony))
  claim result.tracks.size
      + (old @tracks).count(track => is_left_out(track, fewest_readings, old @colony))
    == old @tracks.size

  claim if has_no_repeats((old @tracks).map(track => track.id)) {
    has_no_repeats(result.tracks.map(track => track.id))
  }

  // No arrival is lost, and no track that's long enough.
  claim every track in old @tracks {
    if track.readings.size >= fewest_readings or track.has_reached(result.colony) {
      result.tracks.has(track)
    }
  }

  claim result.tracks.count(track => track.has_reached(result.colony))
    == (old @tracks).count(track => track.has_reached(result.colony))

  proof the_rest_have_no_repeats(@tracks, fewest_readings, @colony)
  proof filter_same(
    @tracks,
    track => track.readings.size >= fewest_readings or track.has_reached(@colony),
    track => not is_left_out(track, fewest_readings, @colony),
  )
  @tracks.retain(track => track.readings.size >= fewest_readings or track.has_reached(@colony))
  prove every b in 0..@tracks.size {
    every a in 0..b {
      every one in @tracks[a].readings {
        every other in @tracks[b].readings { one.id != other.id }
      }
    }
  }

  for at, track in @tracks {
    invariant every earlier in 0..at {
      every reading in @tracks[earlier].readings { @holders.get(reading.id) == earlier }
    }

    for reading in track.readings { @holders[reading.id] = at }
  }

  self
}

// Adds a reading to the end of a track, unless that would break a rule.
fn FinalTracks.extend(edit self, at: Size, reading: Reading) {
  require at < @tracks.size
  spec before = (old @tracks)[at].readings
  spec fits = not (old @holders).has(reading.id)
    and (before.size == 0 or is_flyable(before[before.size - 1], reading, old @max_speed))
    and (before.size == 0 or is_outside(old @colony, before[before.size - 1].position))
  claim @tracks.size == old @tracks.size and @max_speed == old @max_speed and @colony == old @colony
  claim @tracks[at].readings == if fits { before + [reading] } else { before }

  if @holders.has(reading.id) { return }
  if @tracks[at].readings.last() is some(last) {
    if @colony.contains(last.position) or not can_fly(last, reading, @max_speed) { return }
  }

  @holders[reading.id] = at
  @tracks[at].readings.push(reading)
}

// Takes readings off the end of a track until it can go on to one from inside the colony, so that
// they give way and the arrival doesn't. A track that has already arrived is left alone.
fn FinalTracks.make_way(edit self, at: Size, arrival: Reading) {
  require at < @tracks.size

  if @holders.has(arrival.id) { return }
  spec before = @tracks[at].readings
  while @tracks[at].readings.last() is some(last) {
    invariant @tracks.size == old @tracks.size
      and @max_speed == old @max_speed
      and @colony == old @colony
    invariant @tracks[at].readings.is_prefix_of(before)
    invariant every i in @tracks[at].readings.size..before.size {
      not is_flyable(before[i], arrival, @max_speed)
    }

    invariant if ends_inside(before, @colony) { @tracks[at].readings == before }

    if @colony.contains(last.position) or can_fly(last, arrival, @max_speed) { return }
    _ = @tracks[at].readings.pop()
  }
}

// Nothing on a track keeps its arrival off it, and nothing takes an arrival off again.
fn FinalTracks.add(edit self, at: Size, reading: Reading) {
  require at < @tracks.size
  claim @tracks.size == old @tracks.size and @max_speed == old @max_speed and @colony == old @colony
  claim every other, track in @tracks {
    track.id == (old @tracks)[other].id and (other == at or track == (old @tracks)[other])
  }

  claim every id, _ in @holders { id == reading.id or (old @holders).has(id) }
  claim ends_inside(@tracks[at].readings, @colony)
    == (ends_inside((old @tracks)[at].readings, @colony)
      or not (is_outside(@colony, reading.position) or (old @holders).has(reading.id)))

  claim if (old @holders).has(reading.id) {
    @tracks[at] == (old @tracks)[at]
  } else {
    is_added(reading, (old @tracks)[at].readings, @tracks[at].readings, @max_speed, @colony)
  }

  if @colony.contains(reading.position) { @make_way(at, reading) }
  @extend(at, reading)
}

// Several posts file readings for one track as it's passed along. Two may do so in the same second,
// or one after another has seen it arrive, so the rules are applied here to the whole of it. The
// tracks are in the order they began.
pub fn gather(cards: [Card], max_speed: Speed, colony: Colony) -> FinalTracks {
  claim result.max_speed == max_speed and result.colony == colony

  // However many posts have filed readings for a track, it counts once, where it was begun.
  claim result.tracks.size == cards.sum(card => card.begun.size)

  // A track reaches the colony exactly when some post filed a reading there, whatever else was
  // filed.
  spec filed = cards.flat_map(card => card.filed)
  claim if is_consistent(cards.flat_map(card => card.begun), filed) {
    every track in result.tracks {
      track.has_reached(colony) == has_arrival(filed, track.id, colony)
    }
  }

  // The tracks are those that were begun, and each has the readings that were filed under it.
  claim is_permutation(result.tracks.map(track => track.id), cards.flat_map(card => card.begun))
  claim if is_consistent(cards.flat_map(card => card.begun), filed) {
    every track in result.tracks { is_gathered_from(track, filed, max_speed, colony) }
  }

  ids = cards.flat_map(card => card.begun).sorted_by(id => Int(id))
  filings = cards.flat_map(card => card.filed).sorted_by(filing => filing.reading.time)
  spec is_sound = is_consistent(ids, filings)
  prove if is_consistent(cards.flat_map(card => card.begun), filed) { is_sound }
  proof begun_adds_up(cards)
  final = assemble(ids, filings, max_speed, colony)
  prove if is_sound {
    every track in final.tracks { is_gathered_from(track, filed, max_speed, colony) }
  } by {
    prove every track in final.tracks { is_gathered_from(track, filed, max_speed, colony) } by {
      order_is_ignored(track, filings, filed, max_speed, colony)
    }
  }

  prove if is_sound {
    every track in final.tracks {
      track.has_reached(colony) == has_arrival(filed, track.id, colony)
    }
  }

  final
}

// The filings are in order of time.
fn assemble(ids: [TrackId], filings: [Filing], max_speed: Speed, colony: Colony) -> FinalTracks {
  proved require every a in 0..filings.size {
    every b in 0..a { filings[b].reading.time <= filings[a].reading.time }
  }

  spec is_sound = is_consistent(ids, filings)
  claim result.max_speed == max_speed and result.colony == colony
  claim result.tracks.size == ids.size and result.tracks.map(track => track.id) == ids
  claim if is_sound {
    every track in result.tracks { is_gathered_from(track, filings, max_speed, colony) }
  }

  var final = FinalTracks { max_speed, colony, tracks: ids.map(id => Track { id, readings: [] }) }
  var places = Map<TrackId, Size>()
  for at, id in ids {
    invariant every known, place in places { place < at and ids[place] == known }
    invariant every place in 0..at { places.has(ids[place]) }

    places[id] = at
  }

  for done, filing in filings {
    invariant every id, _ in final.holders {
      any earlier in filings[..done] { earlier.reading.id == id }
    }

    invariant if is_sound {
      every track in final.tracks { is_gathered_up_to(done, track, filings, max_speed, colony) }
    }

    // A track that was withdrawn has filings, but is no longer listed as begun.
    spec before = final
    if places.get(filing.track) is some(at) { final.add(at, filing.reading) }
    prove if is_sound and before.holders.has(filing.reading.id) { filings[..done].has(filing) }
    prove every at, track in final.tracks {
      if is_sound {
        is_gathered_up_to(done + 1, track, filings, max_speed, colony)
      }
    } by {
      one_more_is_gathered(done, before.tracks[at], track, filings, max_speed, colony)
    }
  }

  final
}
