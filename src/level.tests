import ./chart
import ./samples

fn level_for(text: Str, seed: Int) -> Level { Level.of(puzzle.make(chart.parse(text), seed)) }

test level_for {
  samples.house, 20 => :easy
  samples.house, 1  => :medium
  samples.tulip, 20 => :hard
  samples.star, 1   => :fiendish
}
