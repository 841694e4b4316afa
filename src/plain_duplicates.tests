// A slow, plain version of `group_duplicates`. It mustn't share any code with duplicates.stet,
// flights.stet or shortlist.stet.
import ./groups { Duplicate }
import ./scenario { Scenario }
import ./search { Trail }
import ./tracks { Track }

// Every reading of one is held against every reading of the other.
fn plainly_fit(one: Track, other: Track, scenario: Scenario) -> Bool {
  one.readings.all(ours => other.readings.all(theirs => {
    scenario.assumptions.could_be_one_bird(ours, theirs)
      and not (scenario.colony.contains(ours.position) and ours.time < other.readings[0].time)
      and not (scenario.colony.contains(theirs.position) and theirs.time < one.readings[0].time)
  }))
}

// Lists every pair, and tries them all in turn.
pub fn plain_duplicates(tracks: [Track], scenario: Scenario) -> List<Duplicate> {
  var pairs = List<(Int, Int, Int, Int)>()
  for a, earlier in tracks {
    for b in a + 1..tracks.size {
      start = tracks[b].readings[0]
      end = earlier.readings[earlier.readings.size - 1]
      if start.time - end.time > scenario.assumptions.same_bird_within { continue }
      var trail = Trail(earlier.readings[0])
      for next in earlier.readings[1..] {
        if next.time < start.time { expect trail.add(next, scenario.assumptions.max_speed) }
      }

      metres = trail.predict(start.time).distance(start.position)
      pairs.push((metres, start.time - trail.last().time, a, b))
    }
  }

  var birds = List.filled_by(tracks.size, at => at), marks = List<Duplicate>()
  for (_, _, a, b) in pairs.sorted() {
    if birds[a] == birds[b] { continue }
    places = List.filled_by(tracks.size, at => at)
    [ours, theirs] = [a, b].map(end => places.filter(at => birds[at] == birds[end]))
      else panic("a pair has two ends")
    if ours.all(one => theirs.all(other => plainly_fit(tracks[one], tracks[other], scenario))) {
      for at in theirs { birds[at] = birds[a] }
      marks.push(Duplicate { track: tracks[b].id, earlier: tracks[a].id })
    }
  }

  marks
}
