import ./backing
import ./model
import ./samples

test "a rival is found exactly when the slow solver finds a second route" (
  pairs: List<(samples.Spot, samples.Spot)>,
  numbered: List<u8>,
  seed: Int,
) {
  // The slow solver lists every route, and more than eight front stitches can have too many.
  design = samples.design_of(pairs.first_items(8), 3) else return
  (stitches, key) = route.sew(backing.plan(design, seed))
  steps = numbered.first_items(each(0..=4)).map(number => Int(number) % key.size)
  hints = steps.map(step => Hint { stitch: key[step].stitch, step })
  orders = model.orders(stitches, hints)
  var budget = Budget { guesses: 1_000_000 }
  match find_rival(stitches, hints, key, edit budget) {
    some(rival) => {
      expect orders.size > 1 and rival != key
      expect orders.has(rival.map(pass => Int(pass.stitch)))
    }
    none => expect orders == [key.map(pass => Int(pass.stitch))]
  }
}

test "a number on the middle stitch leaves the backward route, and one on an end doesn't" {
  (stitches, key) = route.sew(List.filled_by(4, at => cloth.Hole { row: 0, column: u8(at) }))
  var budget = Budget { guesses: 100 }
  rival =
    find_rival(stitches, [Hint { stitch: 1, step: 1 }], key, edit budget) else panic("no rival")
  expect rival.map(pass => pass.stitch) == [2, 1, 0]
  expect find_rival(stitches, [Hint { stitch: 2, step: 2 }], key, edit budget) is none
}

test "running out of guesses isn't mistaken for having no rival" {
  (stitches, key) = route.sew(List.filled_by(4, at => cloth.Hole { row: 0, column: u8(at) }))
  var budget = Budget { guesses: 1 }
  expect find_rival(stitches, [], key, edit budget) fails OutOfGuesses {}
}
