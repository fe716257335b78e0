// Works out what to tell a member who's stuck, one stitch at a time.
import ./level { Level, easy_limit, is_true_level }
import ./method { settles, settles_all }
import ./puzzle { Puzzle }
import ./trails

// They're enough to finish with, and each is the lowest step that the earlier ones leave unsettled.
pub spec fn are_right(made: Puzzle, told: [Size]) -> Bool {
  settles_all(made, told, 5)
    and every at in 0..told.size { is_stuck_at(made, told[..at], told[at]) }
}

pub spec fn is_stuck_at(made: Puzzle, told: [Size], step: Int) -> Bool {
  step < made.key.size
    and not settles(made, told, 5, step)
    and every lower in 0..step { settles(made, told, 5, lower) }
}

pub proof fn only_easy_puzzles_have_none(made: Puzzle, level: Level, told: [Size]) {
  require is_true_level(made, level), are_right(made, told)
  claim told.is_empty() == (level is :easy)
}

pub fn steps_to_tell(made: Puzzle) -> List<Size> {
  claim are_right(made, result)

  var told = List<Size>(), settled = trails.nothing_settled(made)
  loop {
    invariant method.follows_from(made, told, settled, easy_limit)

    spec before = settled
    trails.settle(made, edit settled, easy_limit)
    proof method.ending_shows_what_settles(made, told, before, settled, easy_limit)
    step = settled.find_where(pass => pass is none) else return told
    settled[step] = made.key[step]
    told.push(step)
  }
}

// A line for each nudge, in the order that they're read out.
pub fn text(made: Puzzle, told: [Size]) -> Text { told.map(step => line(made, step)).join("") }

fn line(made: Puzzle, step: Size) -> Text {
  pass = made.key[step]
  "{step + 1} {made.stitches[pass.stitch].side.name} {pass.from.name()} to {pass.to.name()}\n"
}
