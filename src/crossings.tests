import ./samples { bowed, thread_at }

test "stitches on cloth cross, touch or are apart" {
  (from, to, expected) = each(
    ((0, 2), (2, 3), Meeting.cross),
    ((1, 3), (2, 5), Meeting.touch),
    ((1, 2), (2, 2), Meeting.touch),
    ((0, 3), (2, 3), Meeting.touch),
    ((1, 2), (1, 5), Meeting.touch),
    ((1, 0), (1, 5), Meeting.touch),
    ((1, 4), (1, 5), Meeting.apart),
    ((1, 4), (2, 2), Meeting.apart),
    ((0, 3), (2, 4), Meeting.apart),
    ((0, 1), (0, 3), Meeting.apart),
  )
  (one, other) = (thread_at((1, 1), (1, 3)).stitch, thread_at(from, to).stitch)
  expect on_cloth(one, other) == expected and on_cloth(other, one) == expected
}

type Place = u8 where it < 5

test "straight threads are always true" (ends: [(Place, Place); 4]) {
  holes = ends.map(((row, column)) => (Int(row), Int(column)))
  if holes[0] == holes[1] or holes[2] == holes[3] { return }
  expect are_true([0, 2].map(at => thread_at(holes[at], holes[at + 1])))
}

test "a bowed thread may not swing around one that it crosses" {
  (long, short) = (thread_at((0, 0), (1, 6)), thread_at((0, 3), (1, 3)))
  expect are_true([bowed(long, each(-0.45, 0.45)), short])
  expect not are_true([bowed(long, each(-0.55, 0.55)), short])
}

test "a bowed thread may not cross one that it's apart from, even if it crosses back" {
  (upper, lower) = (thread_at((0, 0), (0, 6)), thread_at((1, 0), (1, 6)))
  expect are_true([bowed(upper, -0.45), bowed(lower, 0.45)])
  expect not are_true([bowed(upper, -0.7), bowed(lower, 0.32)])
}

test "threads that only touch may be drawn crossing or not" {
  (over, ending) = (thread_at((1, 0), (1, 2)), thread_at((0, 1), (1, 1)))
  expect are_true([bowed(over, each(-0.32, 0.32)), ending])
}
