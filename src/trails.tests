import ./chart
import ./samples

fn settled_within(made: Puzzle, limit: Size) -> Settled {
  var settled = nothing_settled(made)
  settle(made, edit settled, limit)
  settled
}

test "a list with just as many trails as the limit is kept" {
  made = puzzle.make(chart.parse("o-o o-o o-o"), 1)
  expect settled_within(made, 1).filter_map(pass => pass) == made.key
  expect settled_within(made, 0) == nothing_settled(made)
}

test "what settles is the key's, and a higher limit loses none of it" (
  pairs: List<(samples.Spot, samples.Spot)>,
  seed: Int,
) {
  design = samples.design_of(pairs.first_items(12), 3) else return
  made = puzzle.make(design, seed)
  var before = nothing_settled(made)
  for limit in [1, 2, 5, 20, 80] {
    settled = settled_within(made, limit)
    for step, pass in settled {
      expect pass == made.key[step] or (pass is none and before[step] is none)
    }

    before = settled
  }
}
