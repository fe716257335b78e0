// The terms for proving that the search misses no route.
part of search

spec fn allows(choices: Choices, passes: [Pass]) -> Bool {
  passes.size == choices.size and every step in 0..choices.size { choices[step].has(passes[step]) }
}

spec fn is_within(fewer: Choices, choices: Choices) -> Bool {
  fewer.size == choices.size and every step in 0..fewer.size {
    every pass in fewer[step] { choices[step].has(pass) }
  }
}

spec fn is_thread_in(choices: Choices, passes: [Pass]) -> Bool {
  is_unbroken(passes) and sews_each_once(passes) and allows(choices, passes)
}

// Nothing has been added, and nothing that a route needs has been crossed out.
spec fn is_narrowing(fewer: Choices, choices: Choices) -> Bool {
  is_within(fewer, choices) and every other: List<Pass> {
    if is_thread_in(choices, other) { allows(fewer, other) }
  }
}

spec fn is_dead_end(choices: Choices) -> Bool {
  every other: List<Pass> { not is_thread_in(choices, other) }
}

proof fn missing_stitch_is_dead_end(choices: Choices, stitch: Size) {
  require stitch < choices.size
  require every passes in choices {
    every pass in passes { pass.stitch != stitch }
  }

  claim is_dead_end(choices)

  prove every other: List<Pass> {
    if allows(choices, other) { not route.sews(other, stitch) }
  }
}
