import ./cloth { Coordinate }

fn along_top_row(columns: [Coordinate]) -> (List<Stitch>, List<Pass>) {
  sew(columns.map(column => Hole { row: 0, column }))
}

test "running stitch follows the rules, in either direction" {
  (stitches, route) = along_top_row([0, 1, 2, 3])
  backward = route.reversed().map(pass => Pass { ..pass, from: pass.to, to: pass.from })
  expect stitches.map(stitch => stitch.side) == [:front, :back, :front]
  expect follows_rules(stitches, route) and follows_rules(stitches, backward)
}

test "a route can't stop short, jump or leave its stitch" {
  (stitches, route) = along_top_row([0, 1, 2, 3])
  astray = Pass { ..route[2], to: Hole { row: 1, column: 1 } }
  expect not follows_rules(stitches, route[..2])
  expect not follows_rules(stitches, route.reversed())
  expect not follows_rules(stitches, [route[0], route[1], astray])
}

test "a route can't sew a stitch twice" {
  (stitches, route) = along_top_row([1, 0, 1, 2])
  expect follows_rules(stitches, route)
  expect not follows_rules(stitches, [route[0], route[1], route[0]])
}

test "a route can't stay on one side" {
  (stitches, route) = along_top_row([0, 1, 2, 0])
  expect follows_rules(stitches, route)
  expect not follows_rules(stitches, [route[2], route[0], route[1]])
}
