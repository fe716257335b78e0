import ./puzzle
import ./samples

test "not even the SVG's source gives the order away" {
  for design in samples.all() {
    stitches = puzzle.make(design, 1).stitches
    for side in Side.all {
      expect draw(side, design.corner, stitches, Map())
        == draw(side, design.corner, stitches.reversed(), Map())
    }
  }
}
