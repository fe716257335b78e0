import ./geometry { Curve, Point }
import ./samples

// Each hole is given as its row and column.
fn stitch_at(from: (Int, Int), to: (Int, Int)) -> Stitch {
  Stitch.between(:back, samples.hole(from.0, from.1), samples.hole(to.0, to.1))
}

// A thread that runs left to right bows upward.
fn thread_of(stitch: Stitch, bow: F64 = 0.0) -> Thread {
  Thread { stitch, curve: Curve { start: Point.of(stitch.first), end: Point.of(stitch.last), bow } }
}

test "stitches on cloth cross, touch or are apart" {
  (from, to, expected) = each(
    ((0, 2), (2, 3), Meeting.cross),
    ((1, 3), (2, 5), Meeting.touch),
    ((1, 2), (2, 2), Meeting.touch),
    ((0, 3), (2, 3), Meeting.touch),
    ((1, 2), (1, 5), Meeting.touch),
    ((1, 0), (1, 5), Meeting.touch),
    ((1, 4), (1, 5), Meeting.apart),
    ((1, 4), (2, 2), Meeting.apart),
    ((0, 3), (2, 4), Meeting.apart),
    ((0, 1), (0, 3), Meeting.apart),
  )
  (one, other) = (stitch_at((1, 1), (1, 3)), stitch_at(from, to))
  expect on_cloth(one, other) == expected and on_cloth(other, one) == expected
}

type Place = u8 where it < 5

test "straight threads are always true" (ends: [(Place, Place); 4]) {
  holes = ends.map(((row, column)) => Hole { row, column })
  if holes[0] == holes[1] or holes[2] == holes[3] { return }
  expect are_true([0, 2].map(at => thread_of(Stitch.between(:back, holes[at], holes[at + 1]))))
}

test "a bowed thread may not swing around one that it crosses" {
  (long, short) = (stitch_at((0, 0), (1, 6)), thread_of(stitch_at((0, 3), (1, 3))))
  expect are_true([thread_of(long, each(-0.45, 0.45)), short])
  expect not are_true([thread_of(long, each(-0.55, 0.55)), short])
}

test "a bowed thread may not cross one that it's apart from, even if it crosses back" {
  (upper, lower) = (stitch_at((0, 0), (0, 6)), stitch_at((1, 0), (1, 6)))
  expect are_true([thread_of(upper, -0.45), thread_of(lower, 0.45)])
  expect not are_true([thread_of(upper, -0.7), thread_of(lower, 0.32)])
}

test "threads that only touch may be drawn crossing or not" {
  (over, ending) = (stitch_at((1, 0), (1, 2)), stitch_at((0, 1), (1, 1)))
  expect are_true([thread_of(over, each(-0.32, 0.32)), thread_of(ending)])
}
