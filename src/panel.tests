import random
import ./chart
import ./puzzle
import ./samples

fn panel_of(corner: Hole, stitches: [Stitch]) -> Panel {
  Panel(corner, stitches) else panic("too crowded")
}

test "not even the SVG's source gives the order away" {
  for design in samples.all() {
    stitches = puzzle.make(design, 1).stitches
    (forward, backward) =
      (panel_of(design.corner, stitches), panel_of(design.corner, stitches.reversed()))
    for side in Side.all {
      expect forward.draw(side, Map()) == backward.draw(side, Map())
    }
  }
}

test "threads are stacked by their numbers, and the unnumbered keep their reading order" {
  // Each thread's number, or 0, in reading order. Then which threads lie from the lowest to the
  // top.
  (side, numbers, expected) = each(
    (Side.front, [0, 0, 0, 0], [0, 1, 2, 3]),
    (Side.front, [7, 3, 1, 5], [2, 1, 3, 0]),
    (Side.front, [7, 0, 0, 1], [3, 1, 2, 0]),
    (Side.front, [0, 0, 3, 1], [3, 2, 0, 1]),
    (Side.front, [3, 0, 0, 0], [1, 2, 3, 0]),
    (Side.back, [0, 8, 2, 0], [2, 0, 3, 1]),
    (Side.back, [8, 0, 4, 2], [3, 2, 1, 0]),
  )
  design = chart.parse("o-o-o-o-o")
  stitches = design.stitches.map(stitch => Stitch.between(side, stitch.first, stitch.last))
  var labels = Map<Stitch, Label>()
  for at, number in numbers {
    if number > 0 { labels[stitches[at]] = Label { number } }
  }

  stack = panel_of(design.corner, stitches.reversed()).stack(side, labels)
  expect stack.map(thread => thread.stitch) == expected.map(at => stitches[at])
}

test "a crowded design is spread out until its numbers can be read" {
  design = chart.parse("o-o-o . . . .\n" + "|X|X|\no-o-o\n".repeat(2))
  panel = panel_of(design.corner, puzzle.make(design, 1).stitches)
  for side in Side.all {
    expect can_be_read(panel.threads(side), panel.stitches, side, panel.corner, panel.hole_gap)
  }

  expect Panel(panel.corner, panel.stitches, widest_gap: min_hole_gap) is none
}

// Long stitches between a few rows have to pass close to holes, and so are often bowed.
fn tangled_back(seed: Int) -> List<Stitch> {
  var rng = random.new(seed), stitches = List<Stitch>()
  rows = 2 + rng.below(2)
  while stitches.size < 5 {
    (one, other) =
      (samples.hole(rng.below(rows), rng.below(10)), samples.hole(rng.below(rows), rng.below(10)))
    if one != other { stitches.push_unique(Stitch.between(:back, one, other)) }
  }

  stitches
}

test "however a back is tangled, it's drawn with the cloth's crossings" (seed: Int) {
  set_time_limit(5m)
  panel = Panel(samples.hole(2, 9), tangled_back(seed)) else return
  expect crossings.are_true(panel.threads(:back))
}

test "a legible back is kept, and only moved if it's untrue, while a crowded one is dropped" {
  set_time_limit(120s)
  (corner, stitches) = (samples.hole(2, 9), tangled_back(each(0..100)))
  usual = layout.threads(stitches, :back, corner, in_gaps(label_radius, min_hole_gap))
  if not can_be_read(usual, stitches, :back, corner, min_hole_gap) {
    expect Panel(corner, stitches, widest_gap: min_hole_gap) is none
    return
  }

  expect (panel_of(corner, stitches).back == usual) == crossings.are_true(usual)
}

test "a thread swings around a hole only if there's no room for it between them" {
  set_time_limit(120s)
  (corner, stitches) = (samples.hole(2, 9), tangled_back(56))
  holes = layout.holes_in_use(stitches, :back, corner)
  widest_gap = each(min_hole_gap, max_hole_gap)
  panel = Panel(corner, stitches, widest_gap) else panic("too crowded")
  swings = panel.back.any(thread => holes.any(hole => thread.curve.swings_past(hole)))
  expect swings == (widest_gap == min_hole_gap)
}

test "a back that has no room to be true is too crowded" {
  set_time_limit(120s)
  (corner, stitches) = (samples.hole(2, 9), tangled_back(23))
  usual = layout.threads(stitches, :back, corner, in_gaps(label_radius, min_hole_gap))
  expect can_be_read(usual, stitches, :back, corner, min_hole_gap)
  expect Panel(corner, stitches, widest_gap: min_hole_gap) is none
}

test "the cloth has room for a bowed thread" {
  design = chart.parse("o-o-o")
  over = Stitch.between(:back, Hole { row: 0, column: 0 }, design.corner)
  panel = panel_of(design.corner, design.stitches + [over])
  expect panel.threads(:back)[0].curve.at(0.5).y.abs()
    < in_gaps(panel.hem - 2 * label_radius, panel.hole_gap)
}

test "an arrow in a boxed cross stops short of the holes, whichever way it points" {
  design = chart.parse("o-o . . . . .\n|X|\no-o")
  panel = panel_of(design.corner, design.stitches)
  (arrow_length, hole_radius) = (23.0, 6.5)
  for thread in panel.threads(:front) {
    for hole in [thread.curve.start, thread.curve.end] {
      expect thread.label().distance(hole) * F64(panel.hole_gap) > arrow_length + hole_radius
    }
  }
}

test "a number with three digits is set smaller, to stay inside its ring" {
  design = chart.parse("o-o-o")
  labels = Map.of_pairs([(design.stitches[0], Label { number: 101 })])
  svg = panel_of(design.corner, design.stitches).draw(:front, labels).text()
  expect svg.contains(`font-size="11" font-weight="bold">101<`)
}
