// Tries one seed after another, for a puzzle of the level that's wanted.
import ./cloth { Design }
import ./handout { Handout, TooCrowded }
import ./level { Level }

const max_seeds = 100

pub data Graded { seed: Int, level: Level }

pub data LevelNotFound { wanted: Level, first: Int, last: Int, nearest: Graded }

pub LevelNotFound is Shown {
  fn text(self) -> LogLine {
    "no {@wanted.name} puzzle with seeds {@first} to {@last}: the nearest is {@nearest.level.name}, with seed {@nearest.seed}"
  }
}

// The search stops early at the largest seed.
pub fn last_to_try(first: Int) -> Int { first.checked_add(max_seeds - 1) else Int.max_value() }

// Only tests vary `widest_gap`, as `Sides.new` explains.
pub fn first_with_level(
  design: Design,
  wanted: Level,
  first: Int,
  last: Int,
  title: Str,
  widest_gap: Int,
) -> Handout {
  claim if succeeds { result.level == wanted and first <= result.seed <= last }
  claim if succeeds {
    identical(result, handout.make(design, result.seed, title, widest_gap))
  }

  // No seed that has the level is missed.
  claim every seed in first..=last {
    if handout.make(design, seed, title, widest_gap) returns other and other.level == wanted {
      succeeds and result.seed <= seed
    }
  }

  var others = List<Graded>()
  for seed in first..=last {
    tried = handout.make(design, seed, title, widest_gap) catch TooCrowded {} { continue }
    if tried.level == wanted { return tried }
    others.push(Graded { seed, level: tried.level })
  }

  nearest = nearest_to(wanted, others) else fail TooCrowded {}
  fail LevelNotFound { wanted, first, last, nearest }
}

fn nearest_to(wanted: Level, others: [Graded]) -> Graded? {
  others.min_by(other => ((Int(other.level) - Int(wanted)).abs(), Int(other.level), other.seed))
}
