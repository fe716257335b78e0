// Solves as much of a puzzle as a member can who keeps only so many trails in mind.
import ./cloth { Hole, Side, Stitch }
import ./method {
  Finding, Settled, Sweep, Trail, are_few, follows_key, includes, is_final, is_found, is_progress,
  is_start, lists_trails, records, step_at,
}
import ./puzzle { Puzzle }
import ./route { Pass, StitchId, side_at }

fn step_of(sweep: Sweep, at: Size) -> Int {
  if sweep.way is :upward { sweep.start + at } else { sweep.start - at }
}

// How long the trails are when the numbers run out.
fn longest(sweep: Sweep, steps: Size) -> Int {
  if sweep.way is :upward { steps - sweep.start } else { sweep.start + 1 }
}

pub fn nothing_settled(made: Puzzle) -> Settled { List.filled(made.stitches.size, none) }

// Goes on until nothing more settles. It never looks at the key.
pub fn settle(made: Puzzle, edit settled: Settled, limit: Size) {
  proved require follows_key(made, settled)
  claim is_progress(made, old settled, settled, limit) and is_final(made, settled, limit)

  loop {
    found = sweep_from_every_start(made, settled, limit)
    if found == settled { return }
    settled = found
  }
}

fn sweep_from_every_start(made: Puzzle, settled: Settled, limit: Size) -> Settled {
  proved require follows_key(made, settled)
  claim is_progress(made, settled, result, limit)
  claim every finding: Finding {
    if is_found(made, settled, limit, finding) { records(result, finding) }
  }

  var found = settled
  for start in 0..settled.size {
    invariant every finding: Finding {
      if finding.sweep.start < start and is_found(made, settled, limit, finding) {
        records(found, finding)
      }
    }

    if not can_start(made, settled, start) { continue }
    follow(made, settled, Sweep { start, way: :upward }, limit, edit found)
    follow(made, settled, Sweep { start, way: :downward }, limit, edit found)
  }

  found
}

fn can_start(made: Puzzle, settled: Settled, step: Size) -> Bool {
  step == 0
    or step == settled.size - 1
    or settled[step] is not none
    or made.hints.any(hint => hint.step == step)
}

// Adds what one sweep settles to `found`.
fn follow(made: Puzzle, settled: Settled, sweep: Sweep, limit: Size, edit found: Settled) {
  proved require follows_key(made, settled), is_start(made, settled, sweep.start)
  proved require is_progress(made, settled, found, limit)
  claim is_progress(made, settled, found, limit) and includes(found, old found)
  claim every finding: Finding {
    if finding.sweep == sweep and is_found(made, settled, limit, finding) {
      records(found, finding)
    }
  }

  var trails: List<Trail> = [[]]
  for length in 0..longest(sweep, settled.size) {
    invariant lists_trails(trails, made, settled, sweep, length)
    invariant every shorter in 1..=length { are_few(made, settled, sweep, shorter, limit) }

    // So far, all that it has settled follows by the method, and it has missed nothing.
    invariant is_progress(made, settled, found, limit) and includes(found, old found)
    invariant every finding: Finding {
      if finding.sweep == sweep
          and finding.length <= length
          and is_found(made, settled, limit, finding) {
        records(found, finding)
      }
    }

    trails = lengthened(made, settled, sweep, trails)
    proof method.list_counts_trails(trails, made, settled, sweep, length + 1, limit)
    if trails.size > limit { return }
    spec before = found
    settle_shared(trails, sweep, edit found)
    proof method.sharing_is_progress(made, settled, sweep, length + 1, limit, trails, before, found)
  }
}

// There's always a first trail, since the key's own stretch is never ruled out.
fn settle_shared(trails: [Trail], sweep: Sweep, edit found: Settled) {
  proved require every trail in trails { trail.size == trails[0].size }
  claim method.adds_shared(trails, sweep, trails[0].size, old found, found)

  for at, pass in trails[0] {
    if trails.all(trail => trail[at] == pass) { found[step_of(sweep, at)] = pass }
  }
}

fn lengthened(made: Puzzle, settled: Settled, sweep: Sweep, trails: [Trail]) -> List<Trail> {
  proved require follows_key(made, settled), trails.all_distinct(trail => trail)
  proved require every trail in trails { 0 <= step_at(sweep, trail.size) < settled.size }
  claim method.are_lengthened(result, trails, made, settled, sweep)

  var longer = List<Trail>()
  for done, trail in trails {
    passes = next_passes(made, settled, sweep, trail)
    added = passes.map(pass => trail + [pass])
    proof method.one_more_lengthened(longer, added, trails, done, passes, made, settled, sweep)
    longer += added
  }

  longer
}

fn next_passes(made: Puzzle, settled: Settled, sweep: Sweep, trail: [Pass]) -> List<Pass> {
  proved require follows_key(made, settled), 0 <= step_at(sweep, trail.size) < settled.size
  claim every pass: Pass {
    result.has(pass) == method.goes_on(made, settled, sweep, trail, pass)
  }

  claim result.all_distinct(pass => pass)

  var passes = List<Pass>()
  for id, stitch in made.stitches {
    invariant every pass: Pass {
      passes.has(pass) == (pass.stitch < id and method.goes_on(made, settled, sweep, trail, pass))
    }

    forward = Pass { stitch: StitchId(id), from: stitch.first, to: stitch.last }
    backward = Pass { stitch: StitchId(id), from: stitch.last, to: stitch.first }
    if can_add(made, settled, sweep, trail, forward) { passes.push(forward) }
    if can_add(made, settled, sweep, trail, backward) { passes.push(backward) }
  }

  passes
}

fn can_add(made: Puzzle, settled: Settled, sweep: Sweep, trail: [Pass], pass: Pass) -> Bool {
  proved require follows_key(made, settled), 0 <= step_at(sweep, trail.size) < settled.size
  proved require pass.stitch < made.stitches.size,
    route.has_same_ends(pass, made.stitches[pass.stitch])
  claim result == method.goes_on(made, settled, sweep, trail, pass)

  if trail.last() is some(tip) {
    joins = if sweep.way is :upward { tip.to == pass.from } else { pass.to == tip.from }
    if not joins { return false }
  }

  can_number(made, settled, step_of(sweep, trail.size), pass)
    and trail.all(earlier => earlier.stitch != pass.stitch)
}

fn can_number(made: Puzzle, settled: Settled, step: Int, pass: Pass) -> Bool {
  proved require follows_key(made, settled), 0 <= step < settled.size
  proved require pass.stitch < made.stitches.size,
    route.has_same_ends(pass, made.stitches[pass.stitch])
  claim result
    == (method.suits_sheet(made, step, pass) and method.suits_settled(settled, step, pass))

  if made.stitches[pass.stitch].side != side_at(step) { return false }
  if step == 0 and not can_end_at(made.stitches, pass.from) { return false }
  if step == settled.size - 1 and not can_end_at(made.stitches, pass.to) { return false }
  if settled[step] is some(known) { return pass == known }

  made.hints.all(hint => (hint.step == step) == (hint.stitch == pass.stitch))
    and not settled.any(other => other?.stitch == pass.stitch)
}

fn can_end_at(stitches: [Stitch], hole: Hole) -> Bool {
  count_at(stitches, hole, :front) > count_at(stitches, hole, :back)
}

fn count_at(stitches: [Stitch], hole: Hole, side: Side) -> Int {
  stitches.count(stitch => stitch.side == side and (stitch.first == hole or stitch.last == hole))
}
