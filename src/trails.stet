// Solves as much of a puzzle as a member can who keeps only so many trails in mind.
import ./cloth { Hole, Side, Stitch }
import ./method { Settled, Sweep, Trail }
import ./puzzle { Puzzle }
import ./route { Pass, StitchId, side_at }

fn step_of(sweep: Sweep, at: Size) -> Int {
  if sweep.way is :upward { sweep.start + at } else { sweep.start - at }
}

// How long the trails are when the numbers run out.
fn longest(sweep: Sweep, steps: Size) -> Int {
  if sweep.way is :upward { steps - sweep.start } else { sweep.start + 1 }
}

pub fn nothing_settled(made: Puzzle) -> Settled { List.filled(made.stitches.size, none) }

// Goes on until nothing more settles. It never looks at the key.
pub fn settle(made: Puzzle, edit settled: Settled, limit: Size) {
  loop {
    found = sweep_from_every_start(made, settled, limit)
    if found == settled { return }
    settled = found
  }
}

fn sweep_from_every_start(made: Puzzle, settled: Settled, limit: Size) -> Settled {
  var found = settled
  for start in 0..settled.size {
    if not can_start(made, settled, start) { continue }
    follow(made, settled, Sweep { start, way: :upward }, limit, edit found)
    follow(made, settled, Sweep { start, way: :downward }, limit, edit found)
  }

  found
}

fn can_start(made: Puzzle, settled: Settled, step: Size) -> Bool {
  step == 0
    or step == settled.size - 1
    or settled[step] is not none
    or made.hints.any(hint => hint.step == step)
}

// Adds what one sweep settles to `found`.
fn follow(made: Puzzle, settled: Settled, sweep: Sweep, limit: Size, edit found: Settled) {
  var trails: List<Trail> = [[]]
  for _ in 0..longest(sweep, settled.size) {
    trails = lengthened(made, settled, sweep, trails)
    if trails.size > limit { return }
    settle_shared(trails, sweep, edit found)
  }
}

// There's always a first trail, since the key's own stretch is never ruled out.
fn settle_shared(trails: [Trail], sweep: Sweep, edit found: Settled) {
  for at, pass in trails[0] {
    if trails.all(trail => trail[at] == pass) { found[step_of(sweep, at)] = pass }
  }
}

fn lengthened(made: Puzzle, settled: Settled, sweep: Sweep, trails: [Trail]) -> List<Trail> {
  var longer = List<Trail>()
  for trail in trails {
    for pass in next_passes(made, settled, sweep, trail) { longer.push(trail + [pass]) }
  }

  longer
}

fn next_passes(made: Puzzle, settled: Settled, sweep: Sweep, trail: [Pass]) -> List<Pass> {
  var passes = List<Pass>()
  for id, stitch in made.stitches {
    forward = Pass { stitch: StitchId(id), from: stitch.first, to: stitch.last }
    backward = Pass { stitch: StitchId(id), from: stitch.last, to: stitch.first }
    if can_add(made, settled, sweep, trail, forward) { passes.push(forward) }
    if can_add(made, settled, sweep, trail, backward) { passes.push(backward) }
  }

  passes
}

fn can_add(made: Puzzle, settled: Settled, sweep: Sweep, trail: [Pass], pass: Pass) -> Bool {
  if trail.last() is some(tip) {
    joins = if sweep.way is :upward { tip.to == pass.from } else { pass.to == tip.from }
    if not joins { return false }
  }

  can_number(made, settled, step_of(sweep, trail.size), pass)
    and trail.all(earlier => earlier.stitch != pass.stitch)
}

fn can_number(made: Puzzle, settled: Settled, step: Int, pass: Pass) -> Bool {
  if made.stitches[pass.stitch].side != side_at(step) { return false }
  if step == 0 and not can_end_at(made.stitches, pass.from) { return false }
  if step == settled.size - 1 and not can_end_at(made.stitches, pass.to) { return false }
  if settled[step] is some(known) { return pass == known }

  made.hints.all(hint => (hint.step == step) == (hint.stitch == pass.stitch))
    and not settled.any(other => other?.stitch == pass.stitch)
}

fn can_end_at(stitches: [Stitch], hole: Hole) -> Bool {
  count_at(stitches, hole, :front) > count_at(stitches, hole, :back)
}

fn count_at(stitches: [Stitch], hole: Hole, side: Side) -> Int {
  stitches.count(stitch => stitch.side == side and (stitch.first == hole or stitch.last == hole))
}
