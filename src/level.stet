// Grades a puzzle by how many trails it takes to solve.
import ./method { settles_all }
import ./puzzle { Puzzle }
import ./trails

// From the easiest up.
pub type Level = easy | medium | hard | fiendish

pub const easy_limit = 5
const medium_limit = 20
const hard_limit = 80

pub spec fn is_true_level(made: Puzzle, level: Level) -> Bool {
  level
    == if settles_all(made, [], 5) {
      Level.easy
    } else if settles_all(made, [], 20) {
      Level.medium
    } else if settles_all(made, [], 80) {
      Level.hard
    } else {
      Level.fiendish
    }
}

pub fn Level.of(made: Puzzle) -> Level {
  claim is_true_level(made, result)

  if is_solved_within(made, easy_limit) { return :easy }
  if is_solved_within(made, medium_limit) { return :medium }
  if is_solved_within(made, hard_limit) { return :hard }
  :fiendish
}

fn is_solved_within(made: Puzzle, limit: Size) -> Bool {
  claim result == settles_all(made, [], limit)

  var settled = trails.nothing_settled(made)
  trails.settle(made, edit settled, limit)
  settled.all(pass => pass is not none)
}
