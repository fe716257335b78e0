// Makes all that the guild gets for one seed. It finds a back that can be drawn, grades that
// puzzle, works out its nudges, and picks the paper for its two sheets.
import random
import ./cloth { Design }
import ./level { Level }
import ./nudges
import ./paper { Paper }
import ./puzzle { Puzzle }
import ./sheet
import ./spreading { Sides }

pub type Handout {
  pub readonly made: Puzzle,
  pub readonly seed: Int,  // The one that was asked for, even if its first back was too crowded.
  pub readonly level: Level,
  pub readonly puzzle_svg: Text,
  pub readonly key_svg: Text,
  pub readonly nudged_steps: List<Size>,
  pub readonly readable_on: Paper?,  // If they can't be read on any, they're on A0.
}
  claim level.is_true_level(@made, @level) and nudges.are_right(@made, @nudged_steps)

pub fn Handout.nudges_text(self) -> Text { nudges.text(@made, @nudged_steps) }

pub data TooCrowded {}

const max_backs = 8

pub TooCrowded is Shown {
  fn text(self) -> LogLine {
    "the stitches are too crowded to read, with each of {max_backs} backs: try another --seed or a simpler design"
  }
}

// Makes a puzzle that can be drawn clearly, and draws it. A crowded back is dropped for another.
// Only tests vary `widest_gap`, as `Sides.new` explains.
pub fn make(
  design: Design,
  seed: Int,
  title: Str,
  widest_gap: Int = spreading.max_hole_gap,
) -> Handout {
  claim if succeeds { puzzle.is_completion(result.made.stitches, design) }
  claim if succeeds { result.made.corner == design.corner }
  claim if succeeds {
    result.seed == seed and sheet.for_puzzle(level: result.level) returned _
  }

  claim if succeeds {
    any sheet.for_puzzle(made: asked) returned question {
      any sheet.for_key(made: answered) returned answer {
        asked == result.made
          and answered == result.made
          and paper.is_right_choice(result.readable_on, [question.measures, answer.measures])
          and sheet.page(question, result.readable_on else :a0) returned result.puzzle_svg
          and sheet.page(answer, result.readable_on else :a0) returned result.key_svg
      }
    }
  }

  var next_seed = seed, rng = random.new(seed)
  for _ in 0..max_backs {
    made = puzzle.make(design, next_seed)
    if Sides(made.corner, made.stitches, widest_gap) is some(sides) {
      level = Level.of(made)
      (question, answer) =
        (sheet.for_puzzle(made, level, sides, title), sheet.for_key(made, sides, title))
      readable_on = paper.smallest_for([question.measures, answer.measures])
      used = readable_on else :a0
      return Handout {
        made,
        seed,
        level,
        puzzle_svg: sheet.page(question, used),
        key_svg: sheet.page(answer, used),
        nudged_steps: nudges.steps_to_tell(made),
        readable_on,
      }
    }

    next_seed = rng.below(Int.max_value())
  }

  fail TooCrowded {}
}
