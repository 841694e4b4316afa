// Values that the tests of several modules share.
import ./geometry { Point }
import ./readings { Reading, ReadingId }

pub fn point(x: Int, y: Int) -> Point { Point { x, y } }

pub fn reading(id: Int, time: Int, x: Int, y: Int = 0) -> Reading {
  Reading { id: ReadingId(id), post: 0, time, position: point(x, y) }
}
