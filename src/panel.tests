import ./chart
import ./puzzle
import ./samples
import ./spreading { sides_of }

test "not even the SVG's source gives the order away" {
  for design in samples.all() {
    stitches = puzzle.make(design, 1).stitches
    (forward, backward) =
      (sides_of(design.corner, stitches), sides_of(design.corner, stitches.reversed()))
    for side in Side.all {
      expect draw(forward, side, Map()) == draw(backward, side, Map())
    }
  }
}

test "threads are stacked by their numbers, and the unnumbered keep their reading order" {
  // Each thread's number, or 0, in reading order. Then which threads lie from the lowest to the
  // top.
  (side, numbers, expected) = each(
    (Side.front, [0, 0, 0, 0], [0, 1, 2, 3]),
    (Side.front, [7, 3, 1, 5], [2, 1, 3, 0]),
    (Side.front, [7, 0, 0, 1], [3, 1, 2, 0]),
    (Side.front, [0, 0, 3, 1], [3, 2, 0, 1]),
    (Side.front, [3, 0, 0, 0], [1, 2, 3, 0]),
    (Side.back, [0, 8, 2, 0], [2, 0, 3, 1]),
    (Side.back, [8, 0, 4, 2], [3, 2, 1, 0]),
  )
  design = chart.parse("o-o-o-o-o")
  stitches = design.stitches.map(stitch => Stitch.between(side, stitch.first, stitch.last))
  var labels = Map<Stitch, Label>()
  for at, number in numbers {
    if number > 0 { labels[stitches[at]] = Label { number } }
  }

  stacked = stack(sides_of(design.corner, stitches.reversed()), side, labels)
  expect stacked.map(thread => thread.stitch) == expected.map(at => stitches[at])
}

test "a number with three digits is set smaller, to stay inside its ring" {
  design = chart.parse("o-o-o")
  labels = Map.of_pairs([(design.stitches[0], Label { number: 101 })])
  svg = draw(sides_of(design.corner, design.stitches), :front, labels).text()
  expect svg.contains(`font-size="11" font-weight="bold">101<`)
}
