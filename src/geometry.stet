// Points on the cloth. The unit is the gap between two holes, and y grows downward.
import ./cloth { Hole }

pub data Point { x: F64, y: F64 }

// Where a hole is, seen from the front.
pub fn Point.of(hole: Hole) -> Point { Point { x: F64(hole.column), y: F64(hole.row) } }

pub fn Point.distance(self, other: Point) -> F64 {
  ((other.x - @x).powi(2) + (other.y - @y).powi(2)).sqrt()
}

// The point that's this share of the way to the other.
pub fn Point.toward(self, other: Point, share: F64) -> Point {
  Point { x: @x + (other.x - @x) * share, y: @y + (other.y - @y) * share }
}

pub fn Point.distance_to_segment(self, start: Point, end: Point) -> F64 {
  along = (@x - start.x) * (end.x - start.x) + (@y - start.y) * (end.y - start.y)
  @distance(start.toward(end, (along / start.distance(end).powi(2)).clamp(0.0, 1.0)))
}

// A thread that comes nearer than this to a hole could be thought to end there.
pub const hole_clearance = 0.3

test "the nearest part of a segment may be its middle or an end" {
  start = Point { x: 0.0, y: 0.0 }
  end = Point { x: 4.0, y: 0.0 }
  expect Point { x: 1.0, y: 2.0 }.distance_to_segment(start, end) == 2.0
  expect Point { x: 7.0, y: 4.0 }.distance_to_segment(start, end) == 5.0
}
