// Values that the tests of several modules share, and ways to draw them.
import random
import ./birds { Bird, Waypoint }
import ./coast { Coast, Colony, Site }
import ./geometry { Point }
import ./readings { Reading, ReadingId }
import ./scenario { Scenario }
import ./search { Trail }

pub fn point(x: Int, y: Int) -> Point { Point { x, y } }

pub fn reading(id: Int, time: Int, x: Int, y: Int = 0) -> Reading {
  Reading { id: ReadingId(id), post: 0, time, position: point(x, y) }
}

// A bird that sets off from (x, 0) at 15 m/s, and is heard four times in 15 seconds.
pub fn eastbound(start: Int, x: Int) -> Trail {
  var trail = Trail(reading(start, start, x))
  for seconds in [5, 10, 15] {
    expect trail.add(reading(start + seconds, start + seconds, x + 15 * seconds), 25)
  }

  trail
}

// Posts 400 m apart along the x axis, with a sentry at the first and the colony at the last.
pub fn straight_coast(posts: Int) -> Coast {
  Coast {
    sites: List.filled_by(posts, id => Site { position: point(400 * id, 0), sentry: id == 0 }),
    colony: Colony { position: point(400 * (posts - 1), 0) },
  }
}

// A bird that passes through these (time, x, y).
pub fn flight(route: [(Int, Int, Int)]) -> Bird {
  Bird { route: route.map(((time, x, y)) => Waypoint { time, position: point(x, y) }) }
}

// A bird that stays in one place between these times.
pub fn sitter(x: Int, y: Int, from: Int, to: Int) -> Bird { flight([(from, x, y), (to, x, y)]) }

// Ten minutes on a straight coast of ten posts, with the colony at (3600, 0), and no faults.
pub fn calm_night(birds: [Bird]) -> Scenario {
  coast = straight_coast(10)
  Scenario { duration: 600, colony: coast.colony, posts: coast.sites, birds: copy birds }
}

// Flies the length of that coast in four minutes.
pub fn commuter() -> Bird { flight([(0, 0, 0), (240, 3600, 0)]) }

// Eight posts on a straight coast, with the colony at the fifth.
pub fn colony_night(birds: [Bird]) -> Scenario {
  Scenario {
    duration: 400,
    colony: Colony { position: point(1600, 0) },
    posts: straight_coast(8).sites,
    birds: copy birds,
  }
}

// Flies along that coast, and stays 30 m outside the colony.
pub fn passer_by() -> Bird { flight([(1, 0, 180), (201, 2800, 180)]) }

// Both ends are included.
pub fn between(low: Int, high: Int, edit rng: random.Rng) -> Int { low + rng.below(high - low + 1) }

pub fn one_of(choices: [Int], edit rng: random.Rng) -> Int { choices[rng.below(choices.size)] }
