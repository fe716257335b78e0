import ./chart
import ./samples

test "the house has two nudges" {
  made = puzzle.make(chart.parse(samples.house), 1)
  expect text(made, steps_to_tell(made)) == "1 front C1 to A3\n6 back C4 to E3\n"
}

test "a number that settles by itself is skipped" {
  made = puzzle.make(chart.parse(samples.boat), 141)
  expect steps_to_tell(made).map(step => step + 1) == [1, 2, 4, 5]
}

test "an easy puzzle has no nudges" {
  expect steps_to_tell(puzzle.make(chart.parse(samples.house), 20)).is_empty()
}
