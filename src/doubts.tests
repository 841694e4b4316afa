import ./samples { point, reading }
import ./tracks { Card, Filing, gather }

// A track comes in along the x axis at 20 m/s, with a reading every 10 seconds. Its last is at
// (0, 0), at 100 seconds, and is in the colony. Posts also heard these (time, x, y).
fn is_doubted(calls: [(Int, Int, Int)], colony_x: Int = 100) -> Bool {
  own = List.filled_by(11, at => reading(at, 10 * at, 200 * at - 2000))
  others =
    List.filled_by(calls.size, at => reading(100 + at, calls[at].0, calls[at].1, calls[at].2))
  track = TrackId(0)
  card = Card { begun: [track], filed: own.map(reading => Filing { track, reading }) }
  final = gather([card], 25, Colony { position: point(colony_x, 0) })
  heard = (own + others).sorted_by(reading => reading.time)
  doubtful_arrivals(final, heard, Assumptions {}) == [track]
}

test "it takes two calls, at least 10 seconds apart, to put an arrival in doubt" {
  expect not is_doubted([]) and not is_doubted([(80, 0, 0)])
  expect not is_doubted([(80, 0, 0), (80, 5, 5), (89, 0, 0)])
  expect is_doubted([(80, 0, 0), (90, 0, 0)])
  expect is_doubted([(80, 0, 0), (85, 0, 0), (90, 0, 0)])
}

test "a call can raise a doubt from 30 seconds before the arrival, and no earlier" {
  expect is_doubted([(70, 0, 0), (80, 0, 0)])
  expect not is_doubted([(69, 0, 0), (80, 0, 0)])
  expect is_doubted([(69, 0, 0), (70, 0, 0), (80, 0, 0)])
}

test "a call only raises a doubt if it's read within twice the reading error of the arrival" {
  expect is_doubted([(80, 18, 24), (90, -30, 0)])
  expect not is_doubted([(80, 30, 1), (90, 0, 0)])
  expect not is_doubted([(80, 0, 0), (90, -30, 1)])
}

// In 7 seconds the bird could get 205 m from its reading at (-200, 0), errors allowed for.
test "a call at the very edge of the bird's reach may be its own" {
  expect not is_doubted([(80, 0, 0), (97, 5, 0)])
  expect is_doubted([(80, 0, 0), (97, 5, 1)])
}

test "a track that doesn't arrive isn't a doubtful arrival" {
  expect not is_doubted([(80, 0, 0), (90, 0, 0)], colony_x: 151)
}

// The track's last two readings are a second apart, and as far apart as the speed allows.
test "a call can raise a doubt until a second before the arrival, and no later" {
  own: List<Reading> = [reading(0, 80, -425), reading(1, 99, -25), reading(2, 100, 0)]
  time = each(99, 100, 101)
  heard = (own + [reading(3, 80, 30), reading(4, time, 30)]).sorted_by(reading => reading.time)
  expect ends_beside_a_caller(own, heard, Assumptions {}) == (time == 99)
}
