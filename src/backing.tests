import ./chart
import ./samples

fn expect_sews(design: Design, path: [Hole]) {
  var front = Set<Stitch>(), back = Set<Stitch>()
  for at in 1..path.size {
    expect path[at - 1] != path[at]
    if at % 2 == 1 {
      front.add(Stitch.between(:front, path[at - 1], path[at]))
    } else {
      back.add(Stitch.between(:back, path[at - 1], path[at]))
    }
  }

  expect path.size == 2 * design.stitches.size
  expect front == Set.of(design.stitches)
  expect back.size == front.size - 1
}

test "any design is sewn, in a square or all in one line" (
  pairs: List<(samples.Spot, samples.Spot)>,
  seed: Int,
) {
  design = samples.design_of(pairs, each(3, 9)) else return
  expect_sews(design, first_path(design))
  expect_sews(design, plan(design, seed))
}

test "the sample designs get backs that run over no hole that's in use" {
  for design in samples.all() {
    path = plan(design, 1)
    expect_sews(design, path)
    for at in 2..path.size by 2 {
      for hole in path.filter(hole => hole != path[at - 1] and hole != path[at]) {
        expect Point.of(hole).distance_to_segment(Point.of(path[at - 1]), Point.of(path[at])) >= 0.3
      }
    }
  }
}

test "a dashed line is sewn in running stitch" {
  path = plan(chart.parse("o-o o-o o-o"), 1)
  expect path.is_sorted() or path.reversed().is_sorted()
}
