import ./chart
import ./spreading { min_hole_gap }

test last_to_try {
  40                    => 139
  -50                   => 49
  Int.max_value() - 100 => (Int.max_value() - 1)
  Int.max_value() - 98  => Int.max_value()
  Int.max_value()       => Int.max_value()
}

fn nearest_seed(wanted: Level, levels: [Level]) -> Int? {
  nearest_to(wanted, List.filled_by(levels.size, seed => Graded {
    seed,
    level: levels[seed],
  }))?.seed
}

test nearest_seed {
  :hard, [:easy, :fiendish, :fiendish] => 1
  :hard, [:fiendish, :medium, :medium] => 1
  :medium, [:fiendish, :hard, :easy]   => 2
  :easy, [:fiendish, :hard]            => 1
  :easy, []                            => none
}

// No chart is known to be crowded at the real widest gap, so this allows less.
test "a seed that's too crowded is passed over, but counts" {
  // Of the seeds from 0 to 24, only 5 can be drawn.
  design = chart.parse("o o o\n|X X|\no o o\n|X X|\no o o")
  expect first_with_level(design, :medium, 3, 5, "", min_hole_gap).seed == 5
  expect first_with_level(design, :medium, 3, 4, "", min_hole_gap) fails TooCrowded {}
  expect first_with_level(design, :easy, 4, 6, "", min_hole_gap) fails LevelNotFound {
    first: 4,
    last: 6,
    nearest: Graded { seed: 5, level: :medium },
    ..,
  }
}
