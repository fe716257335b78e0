// Makes a puzzle: sews a design, and numbers stitches until only that route is left.
import ./backing
import ./cloth { Design, Hole, Stitch, are_distinct, are_inside }
import ./route { Hint, Pass, fits, follows_rules, has_rival, is_route, is_route_from_either_side }
import ./search { Budget, OutOfGuesses, find_rival }

pub type Puzzle {
  pub readonly corner: Hole,  // The bottom right hole of the grid.
  pub readonly stitches: List<Stitch>,
  pub readonly hints: List<Hint>,
  pub readonly key: List<Pass>,
}
  claim are_distinct(@stitches) and are_inside(@stitches, @corner)
  claim is_route(@stitches, @key) and fits(@key, @hints)
  claim every step, pass in @key { pass.stitch == step }
  claim not has_rival(@stitches, @hints, @key)
  claim every hint in @hints { has_rival(@stitches, without(@hints, hint), @key) }

  // The key ends on the front, and so no route can start on the back, even with no numbers to fit.
  claim @key.size % 2 == 1
  claim every other: List<Pass> {
    is_route_from_either_side(@stitches, other) == is_route(@stitches, other)
  }

pub spec fn without(hints: [Hint], hint: Hint) -> [Hint] { hints.filter(other => other != hint) }

// The front of these stitches is the design, and none of them lies on top of another.
pub spec fn is_completion(stitches: [Stitch], design: Design) -> Bool {
  (every stitch in design.stitches { stitches.has(stitch) })
    and (every stitch in stitches { stitch.side is :back or design.stitches.has(stitch) })
    and are_distinct(stitches)
}

// A back that takes the search this many guesses would be too hard for a person, so it's dropped
// for another. The allowance doubles each time, so that some draft is always kept.
const first_allowance = 10_000

pub fn make(design: Design, seed: Int, allowance: Size = first_allowance) -> Puzzle {
  require allowance > 0
  claim is_completion(result.stitches, design) and result.corner == design.corner

  var draft: Size = 0
  loop {
    var budget = Budget { guesses: allowance << draft }
    path = backing.plan(design, seed, draft)
    return from_path(design, path, edit budget) catch OutOfGuesses {} {
      draft += 1
      continue
    }
  }
}

fn from_path(design: Design, path: [Hole], edit budget: Budget) -> Puzzle {
  proved require path.size % 2 == 0
  claim if succeeds {
    is_completion(result.stitches, design) and result.corner == design.corner
  }

  (stitches, key) = route.sew(path)
  if not (completes(design, stitches) and follows_rules(stitches, key)) {
    panic("the planned path doesn't sew the design")
  }

  proof route.back_stays_inside(stitches, key, design.corner)
  prove every other: List<Pass> {
    is_route_from_either_side(stitches, other) == is_route(stitches, other)
  } by {
    route.routes_start_on_front(stitches, key, other)
  }

  enough = enough_hints(stitches, key, edit budget)
  Puzzle {
    corner: design.corner,
    stitches,
    hints: without_spares(stitches, enough, key, edit budget),
    key,
  }
}

fn completes(design: Design, stitches: [Stitch]) -> Bool {
  claim result == is_completion(stitches, design)

  for at, stitch in stitches {
    if stitches[..at].has(stitch) { return false }
    if stitch.side is :front and not design.stitches.has(stitch) { return false }
  }

  design.stitches.all(stitch => stitches.has(stitch))
}

// Choosing the hints afresh after each new rival takes fewer than adding one for each. But in a
// dense design it could go on for thousands of rivals, so it stops after this many.
const max_fresh_choices = 80

fn enough_hints(stitches: [Stitch], key: [Pass], edit budget: Budget) -> List<Hint> {
  proved require key.size == stitches.size
  claim if succeeds { fits(key, result) and not has_rival(stitches, result, key) }

  var hints = List<Hint>(), rivals = List<List<Pass>>()
  while find_rival(stitches, hints, key, edit budget) is some(rival) {
    if rivals.size < max_fresh_choices {
      rivals.push(rival)
      hints = hints_against(rivals, key)
    } else {
      hints += hints_against([rival], key)
    }
  }

  hints
}

// While any of the rivals still fits, numbers the stitch that rules out the most.
fn hints_against(take rivals: List<List<Pass>>, key: [Pass]) -> List<Hint> {
  claim fits(key, result)

  possible = List.filled_by(key.size, step => Hint { stitch: key[step].stitch, step })
  var hints = List<Hint>()
  while not rivals.is_empty() {
    best = possible.min_by(hint => rivals.count(rival => rival[hint.step].stitch == hint.stitch))
      else panic("a key with a rival has stitches")
    rivals.retain(rival => rival[best.step].stitch == best.stitch)
    hints.push(best)
  }

  hints
}

// Drops each hint that the others have made needless.
fn without_spares(
  stitches: [Stitch],
  hints: [Hint],
  key: [Pass],
  edit budget: Budget,
) -> List<Hint> {
  proved require key.size == stitches.size, fits(key, hints), not has_rival(stitches, hints, key)
  claim if succeeds { fits(key, result) and not has_rival(stitches, result, key) }
  claim if succeeds {
    every hint in result { has_rival(stitches, without(result, hint), key) }
  }

  var kept = copy hints
  for tried, hint in hints {
    invariant every needed in kept {
      hints[tried..].has(needed) or has_rival(stitches, without(kept, needed), key)
    }

    others = kept.filter(other => other != hint)
    prove every needed in kept {
      if has_rival(stitches, without(kept, needed), key) {
        has_rival(stitches, without(others, needed), key)
      }
    } by {
      fewer_hints_keep_rivals(stitches, without(others, needed), without(kept, needed), key)
    }

    if find_rival(stitches, others, key, edit budget) is none { kept = others }
  }

  kept
}

proof fn fewer_hints_keep_rivals(stitches: [Stitch], fewer: [Hint], hints: [Hint], key: [Pass]) {
  require every hint in fewer { hints.has(hint) }
  claim if has_rival(stitches, hints, key) { has_rival(stitches, fewer, key) }
}
