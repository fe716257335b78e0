// Works out what to tell a member who's stuck, one stitch at a time.
import ./level { easy_limit }
import ./puzzle { Puzzle }
import ./trails

fn steps_to_tell(made: Puzzle) -> List<Size> {
  var told = List<Size>(), settled = trails.nothing_settled(made)
  loop {
    trails.settle(made, edit settled, easy_limit)
    step = settled.find_where(pass => pass is none) else return told
    settled[step] = made.key[step]
    told.push(step)
  }
}

// A line for each nudge, in the order that they're read out.
pub fn lines(made: Puzzle) -> List<Text> { steps_to_tell(made).map(step => line(made, step)) }

fn line(made: Puzzle, step: Size) -> Text {
  pass = made.key[step]
  "{step + 1} {made.stitches[pass.stitch].side.name} {pass.from.name()} to {pass.to.name()}\n"
}
