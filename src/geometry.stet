// Positions on a flat map, in whole metres, so that every comparison is exact.
import json { Json }

// This is as wide as it can be while a squared distance still fits in an Int.
pub type Coordinate = Int where -1_000_000_000 <= it <= 1_000_000_000

pub data Point { x: Coordinate, y: Coordinate }
pub Point is Json

// A point that a scenario may name. It leaves room to predict a day's flight past it at any speed.
pub type Place = Point
  where it.x.abs() <= 10_000_000 and it.y.abs() <= 10_000_000, "must be within 10,000 km of 0"

pub fn Point.squared_distance(self, other: Point) -> Int {
  claim result == (@x - other.x) * (@x - other.x) + (@y - other.y) * (@y - other.y)

  east = @x - other.x
  north = @y - other.y
  east * east + north * north
}

// Rounded down. Use `is_within` to test a limit.
pub fn Point.distance(self, other: Point) -> Int { @squared_distance(other).isqrt() }

pub fn Point.is_within(self, metres: Int, other: Point) -> Bool {
  @squared_distance(other) <= metres * metres
}

// Returns the point `part / whole` of the way to `other`. The line goes on past both ends.
pub fn Point.toward(self, other: Point, part: Int, whole: Int) -> Point {
  require whole > 0

  Point { x: @x + (other.x - @x) * part / whole, y: @y + (other.y - @y) * part / whole }
}

test "a limit is exact, though a distance is rounded down" {
  origin = Point { x: 0, y: 0 }
  expect origin.is_within(5, Point { x: -3, y: 4 })
  expect origin.distance(Point { x: 5, y: 1 }) == 5
  expect not origin.is_within(5, Point { x: 5, y: 1 })
}

test "a line can be followed between its ends and past them" {
  start = Point { x: 10, y: 0 }
  end = Point { x: 30, y: -10 }
  expect start.toward(end, 1, 2) == Point { x: 20, y: -5 }
  expect start.toward(end, 3, 2) == Point { x: 40, y: -15 }
  expect start.toward(end, -1, 2) == Point { x: 0, y: 5 }
}
