import random
import ./chart
import ./puzzle
import ./samples

const label_radius = 0.135

test "turning the cloth over swaps left and right, and not top and bottom" {
  (hole, corner) = (Hole { row: 1, column: 0 }, Hole { row: 5, column: 3 })
  expect seen_at(hole, :front, corner) == Point { x: 0.0, y: 1.0 }
  expect seen_at(hole, :back, corner) == Point { x: 3.0, y: 1.0 }
}

test "a back stitch bows around a hole that's in use" {
  design = chart.parse("o-o-o")
  over = Stitch.between(:back, Hole { row: 0, column: 0 }, design.corner)
  [thread] = threads(design.stitches + [over], :back, design.corner, label_radius)
    else panic("not one thread")
  expect thread.curve.distance(Point { x: 1.0, y: 0.0 }) >= 0.3
}

test "in the samples, threads are straight, and a label touches no thread or label but its own" {
  for design in samples.all() {
    stitches = puzzle.make(design, 1).stitches
    for side in Side.all {
      laid = threads(stitches, side, design.corner, label_radius)
      for thread in laid {
        expect thread.curve.bow == 0.0 and thread.curve.distance(thread.label()) < 0.001
        for other in laid.filter(other => other.stitch != thread.stitch) {
          expect other.curve.distance(thread.label()) > label_radius
          expect other.label().distance(thread.label()) > 2.0 * label_radius
        }
      }
    }
  }
}

test "the layout doesn't depend on the order of sewing" (
  pairs: List<(samples.Spot, samples.Spot)>,
  seed: Int,
) {
  design = samples.design_of(pairs, 3) else return
  var shuffled = copy design.stitches, rng = random.new(seed)
  rng.shuffle(edit shuffled)
  expect threads(shuffled, :front, design.corner, label_radius)
    == threads(design.stitches, :front, design.corner, label_radius)
}
