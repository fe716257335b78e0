import ./chart
import ./puzzle
import ./samples

test "not even the SVG's source gives the order away" {
  for design in samples.all() {
    stitches = puzzle.make(design, 1).stitches
    (forward, backward) =
      (Panel(design.corner, stitches), Panel(design.corner, stitches.reversed()))
    for side in Side.all {
      expect forward.draw(side, Map()) == backward.draw(side, Map())
    }
  }
}

test "a crowded design is spread out until its numbers can be read" {
  design = chart.parse("o-o-o . . . .\n" + "|X|X|\no-o-o\n".repeat(2))
  panel = Panel(design.corner, puzzle.make(design, 1).stitches)
  expect panel.is_legible()
  expect not Panel { ..panel, hole_gap: min_hole_gap }.is_legible()
}

test "the cloth has room for a bowed thread" {
  design = chart.parse("o-o-o")
  over = Stitch.between(:back, Hole { row: 0, column: 0 }, design.corner)
  panel = Panel(design.corner, design.stitches + [over])
  expect panel.threads(:back)[0].curve.at(0.5).y.abs() < panel.gaps(panel.hem - 2 * label_radius)
}
