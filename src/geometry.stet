// Points on the cloth. The unit is the gap between two holes, and y grows downward.
import ./cloth { Hole }

pub data Point { x: F64, y: F64 }

// Where a hole is, seen from the front.
pub fn Point.of(hole: Hole) -> Point { Point { x: F64(hole.column), y: F64(hole.row) } }

pub fn Point.distance(self, other: Point) -> F64 {
  ((other.x - @x).powi(2) + (other.y - @y).powi(2)).sqrt()
}

// The point that's this share of the way to the other.
pub fn Point.toward(self, other: Point, share: F64) -> Point {
  Point { x: @x + (other.x - @x) * share, y: @y + (other.y - @y) * share }
}

pub fn Point.distance_to_segment(self, start: Point, end: Point) -> F64 {
  along = (@x - start.x) * (end.x - start.x) + (@y - start.y) * (end.y - start.y)
  @distance(start.toward(end, (along / start.distance(end).powi(2)).clamp(0.0, 1.0)))
}

// A thread that comes nearer than this to a hole could be thought to end there.
pub const hole_clearance = 0.3

test "the nearest part of a segment may be its middle or an end" {
  start = Point { x: 0.0, y: 0.0 }
  end = Point { x: 4.0, y: 0.0 }
  expect Point { x: 1.0, y: 2.0 }.distance_to_segment(start, end) == 2.0
  expect Point { x: 7.0, y: 4.0 }.distance_to_segment(start, end) == 5.0
}

// The line of a thread. `bow` is how far its middle lies to one side of straight.
pub data Curve { start: Point, end: Point, bow: F64 }

// The control point of the quadratic Bézier curve.
pub fn Curve.control(self) -> Point {
  middle = @start.toward(@end, 0.5)
  reach = 2.0 * @bow / @start.distance(@end)
  Point { x: middle.x + (@end.y - @start.y) * reach, y: middle.y - (@end.x - @start.x) * reach }
}

pub fn Curve.at(self, share: F64) -> Point {
  control = @control()
  @start.toward(control, share).toward(control.toward(@end, share), share)
}

// Which way the curve is going there, in degrees clockwise from the right.
pub fn Curve.heading(self, share: F64) -> F64 {
  control = @control()
  (from, to) = (@start.toward(control, share), control.toward(@end, share))
  (to.y - from.y).atan2(to.x - from.x).to_degrees()
}

// A bowed curve is measured as straight pieces, which stray from it by at most 1/400 of its bow.
pub fn Curve.distance(self, point: Point) -> F64 {
  pieces = if @bow == 0.0 { 1 } else { 20 }
  var nearest = F64.infinity()
  for piece in 0..pieces {
    (from, to) = (@at(F64(piece) / F64(pieces)), @at(F64(piece + 1) / F64(pieces)))
    nearest = min(nearest, point.distance_to_segment(from, to))
  }

  nearest
}

// How far apart its ends are.
pub fn Curve.span(self) -> F64 { @start.distance(@end) }

pub fn Curve.ends_at(self, point: Point) -> Bool { @start == point or @end == point }

pub fn Curve.shares_an_end(self, other: Curve) -> Bool {
  @ends_at(other.start) or @ends_at(other.end)
}

// The point's x is the share of the way from start to end, and its y is how far it is to one side
// of the curve there.
fn Curve.place_of(self, point: Point) -> Point {
  (across, down, span) = (@end.x - @start.x, @end.y - @start.y, @span())
  (x, y) = (point.x - @start.x, point.y - @start.y)
  share = (x * across + y * down) / span.powi(2)
  Point { x: share, y: (x * down - y * across) / span - 4.0 * @bow * share * (1.0 - share) }
}

const crossing_pieces = 200

// Whether the other curve passes from one side of this to the other, between this one's ends.
pub fn Curve.crosses(self, other: Curve) -> Bool {
  var from = @place_of(other.start)
  for piece in 1..=crossing_pieces {
    to = @place_of(other.at(F64(piece) / F64(crossing_pieces)))
    if (from.y < 0.0) != (to.y < 0.0) and 0.0 < from.toward(to, from.y / (from.y - to.y)).x < 1.0 {
      return true
    }

    from = to
  }

  false
}

// Whether the point is between the curve and the straight line that joins its ends.
pub fn Curve.swings_past(self, point: Point) -> Bool {
  (curved, straight) = (@place_of(point), Curve { ..self, bow: 0.0 }.place_of(point))
  0.0 < curved.x < 1.0 and curved.y * straight.y < 0.0
}

// The top left and bottom right corners of a box that holds the curve, with a margin.
fn Curve.bounds(self, margin: F64) -> (Point, Point) {
  room = margin + @bow.abs()
  (
    Point { x: min(@start.x, @end.x) - room, y: min(@start.y, @end.y) - room },
    Point { x: max(@start.x, @end.x) + room, y: max(@start.y, @end.y) + room },
  )
}

const points_per_gap = 24.0

// The share of this curve that's within reach of the other, going by points along it.
pub fn Curve.share_near(self, other: Curve, reach: F64) -> F64 {
  ((low, high), (other_low, other_high)) = (@bounds(reach), other.bounds(0.0))
  if high.x < other_low.x or other_high.x < low.x { return 0.0 }
  if high.y < other_low.y or other_high.y < low.y { return 0.0 }

  points = (points_per_gap * @span()).ceil().to_int() else panic("the cloth is small")
  var near = 0
  for point in 0..points {
    if other.distance(@at((F64(point) + 0.5) / F64(points))) < reach { near += 1 }
  }

  F64(near) / F64(points)
}

test "a short thread can lie wholly along a part of a long one" {
  start = Point { x: 0.0, y: 0.0 }
  short = Curve { start, end: Point { x: 1.0, y: 0.0 }, bow: 0.0 }
  long = Curve { start, end: Point { x: 4.0, y: 0.0 }, bow: 0.0 }
  expect short.share_near(long, 0.01) == 1.0 and long.share_near(short, 0.01) == 0.25
}

test "a bowed thread passes its middle at the distance of its bow" {
  curve = Curve { start: Point { x: 0.0, y: 0.0 }, end: Point { x: 2.0, y: 0.0 }, bow: 0.25 }
  expect curve.at(0.5) == Point { x: 1.0, y: -0.25 }
  expect (curve.distance(Point { x: 1.0, y: 0.0 }) - 0.25).abs() < 0.001
}

test "a bowed thread swings past a point that it encloses, and not one that's on its line" {
  curve = Curve { start: Point { x: 0.0, y: 0.0 }, end: Point { x: 2.0, y: 0.0 }, bow: 0.25 }
  expect curve.swings_past(Point { x: 1.0, y: -0.2 })
  expect not curve.swings_past(Point { x: each(1.0, 3.0), y: each(-0.3, 0.0, 0.2) })
}
