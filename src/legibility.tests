import ./samples { bowed, thread_at }

fn can_read(laid: [Thread]) -> Bool {
  is_legible(laid, laid.flat_map(thread => [thread.curve.start, thread.curve.end]), 0.1)
}

test "a thread may not run over another's hole, or brush past it" {
  expect can_read([thread_at((0, 0), (1, 4)), thread_at((1, 3), (2, 3))])
  expect not can_read([thread_at((0, 0), (1, 9)), thread_at((1, 8), (2, 8))])
  expect not can_read([thread_at((1, 0), (1, 4)), thread_at((1, 3), (2, 3))])
}

test "neither a number nor its arrow may cover a hole" {
  expect can_read([thread_at((0, 0), (0, 1), each(0.26, 0.74))])
  expect not can_read([thread_at((0, 0), (0, 1), each(0.15, 0.2, 0.24, 0.76, 0.8, 0.85))])
}

test "a number may not sit where two threads cross" {
  other = thread_at((0, 1), (2, 1), 0.2)
  expect can_read([other, thread_at((1, 0), (1, 2), 0.42)])
  expect not can_read([other, thread_at((1, 0), (1, 2), each(0.44, 0.5))])
}

test "two numbers or their arrows may not touch, even if each is clear of the other's thread" {
  expect can_read([thread_at((0, 1), (2, 1), 0.39), thread_at((1, 0), (1, 2), 0.39)])
  expect not can_read([thread_at((0, 1), (2, 1), 0.41), thread_at((1, 0), (1, 2), 0.41)])
  expect not can_read([thread_at((0, 1), (2, 1), 0.425), thread_at((1, 0), (1, 2), 0.425)])
}

test "two threads may not lie along each other, though their numbers and holes are clear" {
  straight = thread_at((0, 0), (1, 3), 0.8)
  flat = thread_at((0, 0), (0, 2), 0.85)
  expect can_read([straight, bowed(flat, 0.32)])
  expect not can_read([straight, bowed(flat, -0.32)])
}

test "a bowed thread may cross another, but not merge with it and part again" {
  (upper, lower) = (thread_at((0, 0), (0, 6), 0.15), thread_at((1, 0), (1, 6), 0.85))
  sagging = bowed(upper, -0.97)
  expect can_read([sagging, thread_at((0, 3), (2, 3), 0.2)])
  expect sagging.curve.share_near(lower.curve, 0.075) < max_share_touching
  expect not can_read([sagging, lower])
}
