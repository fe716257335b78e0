import ./chart
import ./model
import ./samples

fn expect_fair(puzzle: Puzzle) {
  expect model.orders(puzzle.stitches, puzzle.hints) == [puzzle.key.map(pass => Int(pass.stitch))]
  for hint in puzzle.hints {
    expect model.orders(puzzle.stitches, puzzle.hints.filter(other => other != hint)).size > 1
  }
}

test "only the key fits, and every number is needed" (
  pairs: List<(samples.Spot, samples.Spot)>,
  seed: Int,
) {
  // The slow solver takes too long on more stitches in so few holes.
  design = samples.design_of(pairs.first_items(12), each(3, 9)) else return
  expect_fair(make(design, seed))
}

test "the sample designs make fair puzzles" {
  for design in samples.all() { expect_fair(make(design, 1)) }
}

test "running stitch needs just one number, to say which way it goes" {
  expect make(chart.parse("o-o o-o o-o"), 1).hints == [Hint { stitch: 0, step: 0 }]
}

test "the planner's check refuses a stitch that's missing, added or doubled" {
  design = chart.parse("o-o-o")
  expect completes(design, design.stitches)
  expect not completes(design, design.stitches[..1])
  expect not completes(design, chart.parse("o-o-o-o").stitches)
  expect not completes(design, design.stitches + design.stitches)
}

test "the heart needs only a few numbers" {
  heart = chart.parse(samples.heart)
  expect make(heart, each(1..=5)).hints.size <= 3
}

test "a back that's too hard is dropped for another" {
  heart = chart.parse(samples.heart)
  easier = make(heart, 1, allowance: 1)
  expect easier.stitches != make(heart, 1).stitches
  expect_fair(easier)
}
