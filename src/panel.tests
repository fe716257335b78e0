import ./chart
import ./puzzle
import ./samples

fn panel_of(corner: Hole, stitches: [Stitch]) -> Panel {
  Panel(corner, stitches) else panic("too crowded")
}

test "not even the SVG's source gives the order away" {
  for design in samples.all() {
    stitches = puzzle.make(design, 1).stitches
    (forward, backward) =
      (panel_of(design.corner, stitches), panel_of(design.corner, stitches.reversed()))
    for side in Side.all {
      expect forward.draw(side, Map()) == backward.draw(side, Map())
    }
  }
}

test "a crowded design is spread out until its numbers can be read" {
  design = chart.parse("o-o-o . . . .\n" + "|X|X|\no-o-o\n".repeat(2))
  panel = panel_of(design.corner, puzzle.make(design, 1).stitches)
  for side in Side.all {
    expect can_be_read(panel.threads(side), panel.stitches, side, panel.corner, panel.hole_gap)
  }

  expect Panel(panel.corner, panel.stitches, widest_gap: min_hole_gap) is none
}

test "the cloth has room for a bowed thread" {
  design = chart.parse("o-o-o")
  over = Stitch.between(:back, Hole { row: 0, column: 0 }, design.corner)
  panel = panel_of(design.corner, design.stitches + [over])
  expect panel.threads(:back)[0].curve.at(0.5).y.abs()
    < in_gaps(panel.hem - 2 * label_radius, panel.hole_gap)
}
