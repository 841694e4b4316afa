// The made-up birds. Only the simulation knows them: the posts get nothing but readings.
import json { Json }
import random
import ./geometry { Place, Point }
import ./readings { Time }
import ./search { ReadingError }

pub data Waypoint { time: Time, position: Place }

pub type Route = List<Waypoint>
  where is_route(it), "must have a waypoint or more, each later than the last"

fn is_route(waypoints: [Waypoint]) -> Bool {
  waypoints.size > 0 and every i in 1..waypoints.size { waypoints[i - 1].time < waypoints[i].time }
}

// From one second up to, but not including, another.
pub data Period { from: Time, until: Time } where from < until, "must end after it begins"

pub type Interval = Time where it >= 1

// A bird flies straight from each waypoint to the next, and calls first at the first.
pub data Bird { route: Route, calls_every: Interval = 5, silences: List<Period> = [] }

pub Waypoint is Json
pub Period is Json
pub Bird is Json

pub fn Period.contains(self, time: Time) -> Bool { @from <= time < @until }

// Where the bird is, if it calls in this second.
pub fn Bird.call_at(self, now: Time) -> Point? {
  start = @route[0].time
  if not start <= now <= @route[@route.size - 1].time { return none }
  if (now - start) % @calls_every != 0 or @silences.any(silence => silence.contains(now)) {
    return none
  }

  next = @route.partition_point(waypoint => waypoint.time < now)
  to = @route[next]
  if to.time == now { return to.position }
  from = @route[next - 1]
  from.position.toward(to.position, now - from.time, to.time - from.time)
}

// Where a microphone places a call: anywhere within `error` metres of it.
pub fn blur(position: Point, error: ReadingError, edit rng: random.Rng) -> Point {
  loop {
    east = rng.below(2 * error + 1) - error
    north = rng.below(2 * error + 1) - error
    blurred = Point { x: position.x + east, y: position.y + north }
    if blurred.is_within(error, position) { return blurred }
  }
}
