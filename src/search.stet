// Looks for a rival: a second route that fits a puzzle's numbers.
//
// It works as a person does with pencil marks. It lists the passes that each step could be, crosses
// out those that the rules forbid, and guesses only when nothing more can be crossed out.
part proofs/search

import ./cloth { Stitch, max_holes_across }
import ./route {
  Hint, Pass, StitchId, fits, follows_rules, has_rival, is_rival, is_route, is_unbroken,
  sews_each_once, max_stitches, side_at,
}

// The passes that are still possible at each step.
type Choices = List<List<Pass>>

// How many more guesses may be made.
pub data Budget { guesses: Size }
pub type OutOfGuesses {}

// Returns none only if there's no rival. If the budget runs out before that's known, it fails.
pub fn find_rival(
  stitches: [Stitch],
  hints: [Hint],
  key: [Pass],
  edit budget: Budget,
) -> List<Pass>? {
  proved require fits(key, hints), key.size == stitches.size
  claim if succeeds { (result is not none) == has_rival(stitches, hints, key) }
  claim if succeeds and result is some(rival) { is_rival(rival, stitches, hints, key) }

  var choices = Choices()
  for step in 0..stitches.size { choices.push(passes_at(step, stitches, hints)) }
  explore(choices, stitches, key, edit budget)
}

fn passes_at(step: Size, stitches: [Stitch], hints: [Hint]) -> List<Pass> {
  claim every pass: Pass {
    result.has(pass)
      == (pass.stitch < stitches.size
        and pass.runs_along(stitches[pass.stitch])
        and stitches[pass.stitch].side == side_at(step)
        and every hint in hints { hint.step != step or hint.stitch == pass.stitch })
  }

  var passes = List<Pass>()
  for id, stitch in stitches {
    if stitch.side == side_at(step) and hints.all(hint => hint.step != step or hint.stitch == id) {
      passes.push(Pass { stitch: StitchId(id), from: stitch.first, to: stitch.last })
      passes.push(Pass { stitch: StitchId(id), from: stitch.last, to: stitch.first })
    }
  }

  passes
}

fn explore(
  take choices: Choices,
  stitches: [Stitch],
  key: [Pass],
  edit budget: Budget,
) -> List<Pass>? {
  claim if succeeds and result is some(rival) {
    is_route(stitches, rival) and allows(old choices, rival) and rival != key
  }

  claim if succeeds and result is none {
    every other: List<Pass> {
      if is_route(stitches, other) and allows(old choices, other) { other == key }
    }
  }

  if not narrow(edit choices) { return none }
  step = step_to_guess(choices) else {
    only = choices.map(passes => passes[0])
    return if only != key and follows_rules(stitches, only) { only } else { none }
  }

  // Most rivals differ from the key in just one stretch, so its pass is the best first guess.
  guesses = choices[step].sorted_by(pass => pass != key[step])
  for tried, guess in guesses {
    invariant every other: List<Pass> {
      if is_route(stitches, other)
          and allows(choices, other)
          and guesses[..tried].has(other[step]) {
        other == key
      }
    }

    if budget.guesses == 0 { fail OutOfGuesses {} }
    budget.guesses -= 1
    var guessed = choices
    guessed[step] = [guess]

    if explore(guessed, stitches, key, edit budget) is some(rival) { return rival }
  }

  none
}

// The undecided step that has the fewest choices.
fn step_to_guess(choices: Choices) -> Size? {
  claim if result is some(step) {
    step < choices.size
  } else {
    every passes in choices { passes.size < 2 }
  }

  var best: Size? = none
  for step, passes in choices {
    if passes.size < 2 { continue }
    if best is some(other) and choices[other].size <= passes.size { continue }
    best = step
  }

  best
}

// Crosses out all that it can. Returns false if it finds that no route is left.
fn narrow(edit choices: Choices) -> Bool {
  claim is_narrowing(choices, old choices)
  claim if result {
    every passes in choices { passes.size > 0 }
  }

  claim if not result { is_dead_end(old choices) }

  loop {
    before = choices.sum(passes => passes.size)
    join_up(edit choices)
    reserve_settled_stitches(edit choices)
    if not place_lone_stitches(edit choices) { return false }
    if choices.any(passes => passes.is_empty()) { return false }
    if choices.sum(passes => passes.size) == before { return true }
  }
}

fn join_up(edit choices: Choices) {
  claim is_narrowing(choices, old choices)

  for step in 1..choices.size { keep_continuing(edit choices[step], choices[step - 1]) }

  for step in reverse 1..choices.size { keep_leading_to(edit choices[step - 1], choices[step]) }
}

// A pass has to start where one of the step before can end.
fn keep_continuing(edit passes: List<Pass>, previous: [Pass]) {
  claim every pass in passes { (old passes).has(pass) }
  claim every pass in old passes {
    every earlier in previous {
      if earlier.to == pass.from { passes.has(pass) }
    }
  }

  var is_end = [[false; max_holes_across]; max_holes_across]
  for pass in previous { is_end[pass.to.row][pass.to.column] = true }
  passes.retain(pass => is_end[pass.from.row][pass.from.column])
}

// A pass has to end where one of the next step can start.
fn keep_leading_to(edit passes: List<Pass>, next: [Pass]) {
  claim every pass in passes { (old passes).has(pass) }
  claim every pass in old passes {
    every later in next {
      if pass.to == later.from { passes.has(pass) }
    }
  }

  var is_start = [[false; max_holes_across]; max_holes_across]
  for pass in next { is_start[pass.from.row][pass.from.column] = true }
  passes.retain(pass => is_start[pass.to.row][pass.to.column])
}

// If a step can only be one stitch, no other step can be that stitch.
fn reserve_settled_stitches(edit choices: Choices) {
  claim is_narrowing(choices, old choices)

  var settled_at: [Size?; max_stitches] = [none; max_stitches]
  for step, passes in choices {
    invariant every stitch in 0..max_stitches {
      if settled_at[stitch] is some(at) {
        at < step and every pass in choices[at] { pass.stitch == stitch }
      }
    }

    first = passes.first() else continue
    if passes.all(pass => pass.stitch == first.stitch) { settled_at[first.stitch] = step }
  }

  for step in 0..choices.size {
    invariant is_narrowing(choices, old choices)

    choices[step].retain(pass => settled_at[pass.stitch] is none or settled_at[pass.stitch] == step)
  }
}

// The steps at which a stitch could still be sewn.
type Steps = nowhere | only(Size) | several

fn steps_of_stitches(choices: Choices) -> [Steps; max_stitches] {
  claim every step, passes in choices {
    every pass in passes {
      result[pass.stitch] is :several or result[pass.stitch] == :only(step)
    }
  }

  var steps = [Steps.nowhere; max_stitches]
  for step, passes in choices {
    for pass in passes {
      steps[pass.stitch] = match steps[pass.stitch] {
        :nowhere => :only(step)
        :only(other) if other == step => :only(step)
        :only(_) | :several => :several
      }
    }
  }

  steps
}

// If a stitch can only be at one step, that step is that stitch. Returns false if a stitch can't be
// at any.
fn place_lone_stitches(edit choices: Choices) -> Bool {
  claim is_narrowing(choices, old choices)
  claim if not result { is_dead_end(old choices) }

  steps = steps_of_stitches(choices)
  for stitch in 0..choices.size {
    match steps[stitch] {
      :nowhere => {
        proof missing_stitch_is_dead_end(old choices, stitch)
        return false
      }
      :only(step) => place(edit choices, stitch, step)
      :several => {}
    }
  }

  true
}

fn place(edit choices: Choices, stitch: Size, step: Size) {
  proved require stitch < choices.size
  proved require every at, passes in choices {
    every pass in passes { pass.stitch != stitch or at == step }
  }

  claim is_narrowing(choices, old choices)

  prove every other: List<Pass> {
    if is_thread_in(choices, other) { step < other.size and other[step].stitch == stitch }
  } by {
    prove route.sews(other, stitch)
  }

  choices[step].retain(pass => pass.stitch == stitch)
}
