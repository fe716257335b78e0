import ./chart
import ./samples
import ./spreading { min_hole_gap }

// A program that found everything too crowded would keep its claims.
test "any chart gets its sheets" (chart_seed: Int, seed: Int) {
  drawn = samples.drawing(chart_seed, 10)
  sheets = make(chart.parse(drawn.chart), seed, "")
  expect sheets.puzzle_svg.count(`class="stitch"`) == 2 * drawn.stitches.size - 1
}

// No chart is known to be crowded at the real widest gap, so these two tests allow less.
test "a back that's too crowded is dropped for another" {
  design = chart.parse("o o o\n|X|X|\no o o")
  first = puzzle.make(design, 6).stitches
  expect make(design, 6, "").made.stitches == first
  expect Sides(design.corner, first, widest_gap: min_hole_gap) is none
  expect make(design, 6, "", widest_gap: min_hole_gap).made.stitches != first
  expect make(design, 6, "", widest_gap: min_hole_gap).seed == 6
}

test "a design that's too crowded with any back gets no sheets" {
  expect make(chart.parse("o-o\n|X|\no-o"), 1, "", widest_gap: min_hole_gap) fails TooCrowded {}
}

test "the samples all go on A4" {
  for design in samples.all() { expect make(design, 1, "").readable_on == :a4 }
}

test "a title that's set tiny doesn't call for larger paper" {
  expect make(chart.parse("o-o o-o . . ."), 1, "W".repeat(2000)).readable_on == :a4
}

test "a grid that fits A3 needs A2 once its key has numbers from 100 up" {
  expect make(chart.parse(samples.frame(15, 13, length: 2)), 1, "").readable_on == :a3
  expect make(chart.parse(samples.frame(15, 13, length: 1)), 1, "").readable_on == :a2
}
