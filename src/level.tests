import ./chart

const house: Str = embed "../designs/house.txt"
const tulip: Str = embed "../designs/tulip.txt"
const star: Str = embed "../designs/star.txt"

fn level_for(text: Str, seed: Int) -> Level { Level.of(puzzle.make(chart.parse(text), seed)) }

test level_for {
  house, 20 => :easy
  house, 1  => :medium
  tulip, 20 => :hard
  star, 1   => :fiendish
}
