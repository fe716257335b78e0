import random
import ./chart
import ./puzzle
import ./samples

pub fn sides_of(corner: Hole, stitches: [Stitch]) -> Sides {
  Sides(corner, stitches) else panic("too crowded")
}

test "a crowded design is spread out until its numbers can be read" {
  design = chart.parse("o-o-o . . . .\n" + "|X|X|\no-o-o\n".repeat(2))
  sides = sides_of(design.corner, puzzle.make(design, 1).stitches)
  for side in Side.all { expect sides.grid.can_be_read(sides.threads(side), side) }

  expect Sides(design.corner, sides.grid.stitches, widest_gap: min_hole_gap) is none
}

// Long stitches between a few rows have to pass close to holes, and so are often bowed.
fn tangled_back(seed: Int) -> List<Stitch> {
  var rng = random.new(seed), stitches = List<Stitch>()
  rows = 2 + rng.below(2)
  while stitches.size < 5 {
    (one, other) =
      (samples.hole(rng.below(rows), rng.below(10)), samples.hole(rng.below(rows), rng.below(10)))
    if one != other { stitches.push_unique(Stitch.between(:back, one, other)) }
  }

  stitches
}

// At the narrowest gap, this seed's back is legible but untrue, and mending has to swing a thread
// around a hole. At a wider gap, there's room for it between the holes. Any seed like that would
// do.
const mended_around_a_hole = 56

// This seed's is legible but untrue too, and at the narrowest gap no mending puts it right.
const beyond_mending = 23

test "however a back is tangled, it's drawn with the cloth's crossings" (seed: Int) {
  set_time_limit(5m)
  sides = Sides(samples.hole(2, 9), tangled_back(seed)) else return
  expect crossings.are_true(sides.threads(:back))
}

test "a legible back is kept, and only moved if it's untrue, while a crowded one is dropped" {
  set_time_limit(120s)
  (corner, stitches) = (samples.hole(2, 9), tangled_back(each(0..100)))
  narrowest = Grid { corner, stitches, hole_gap: min_hole_gap }
  usual = layout.threads(stitches, :back, corner, narrowest.in_gaps(label_radius))
  if not narrowest.can_be_read(usual, :back) {
    expect Sides(corner, stitches, widest_gap: min_hole_gap) is none
    return
  }

  expect (sides_of(corner, stitches).back == usual) == crossings.are_true(usual)
}

test "a thread swings around a hole only if there's no room for it between them" {
  set_time_limit(120s)
  (corner, stitches) = (samples.hole(2, 9), tangled_back(mended_around_a_hole))
  holes = layout.holes_in_use(stitches, :back, corner)
  widest_gap = each(min_hole_gap, max_hole_gap)
  sides = Sides(corner, stitches, widest_gap) else panic("too crowded")
  swings = sides.back.any(thread => holes.any(hole => thread.curve.swings_past(hole)))
  expect swings == (widest_gap == min_hole_gap)
}

test "a back that has no room to be true is too crowded" {
  set_time_limit(120s)
  (corner, stitches) = (samples.hole(2, 9), tangled_back(beyond_mending))
  narrowest = Grid { corner, stitches, hole_gap: min_hole_gap }
  usual = layout.threads(stitches, :back, corner, narrowest.in_gaps(label_radius))
  expect narrowest.can_be_read(usual, :back)
  expect Sides(corner, stitches, widest_gap: min_hole_gap) is none
}

test "the cloth has room for a bowed thread" {
  design = chart.parse("o-o-o")
  over = Stitch.between(:back, Hole { row: 0, column: 0 }, design.corner)
  sides = sides_of(design.corner, design.stitches + [over])
  expect sides.threads(:back)[0].curve.at(0.5).y.abs()
    < sides.grid.in_gaps(sides.hem - 2 * label_radius)
}

test "an arrow in a boxed cross stops short of the holes, whichever way it points" {
  design = chart.parse("o-o . . . . .\n|X|\no-o")
  sides = sides_of(design.corner, design.stitches)
  (arrow_length, hole_radius) = (23.0, 6.5)
  for thread in sides.threads(:front) {
    for hole in [thread.curve.start, thread.curve.end] {
      expect thread.label().distance(hole) * F64(sides.grid.hole_gap) > arrow_length + hole_radius
    }
  }
}
