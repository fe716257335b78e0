// The method that grades a puzzle, as README.md words it. src/trails.stet is proved to follow it.
part proofs/method

import ./cloth { Hole, Side, Stitch }
import ./puzzle { Puzzle }
import ./route { Pass, has_same_ends }

// The pass at each step, if it's settled.
pub type Settled = List<Pass?>

pub type Way = upward | downward

// Where a list of trails starts, and which way they're lengthened.
pub data Sweep { start: Size, way: Way }

// A trail's passes are in the order that they were added, so a downward one lists them backward.
pub type Trail = List<Pass>

pub spec fn step_at(sweep: Sweep, at: Int) -> Int {
  if sweep.way is :upward { sweep.start + at } else { sweep.start - at }
}

pub spec fn stitches_at(stitches: [Stitch], hole: Hole, side: Side) -> Int {
  stitches.count(stitch => stitch.side == side and (stitch.first == hole or stitch.last == hole))
}

pub spec fn has_more_on_front(stitches: [Stitch], hole: Hole) -> Bool {
  stitches_at(stitches, hole, :front) > stitches_at(stitches, hole, :back)
}

pub spec fn suits_sheet(made: Puzzle, step: Int, pass: Pass) -> Bool {
  0 <= step < made.stitches.size
    and pass.stitch < made.stitches.size
    and has_same_ends(pass, made.stitches[pass.stitch])
    and (made.stitches[pass.stitch].side is :front) == (step % 2 == 0)
    and (every hint in made.hints { (hint.step == step) == (hint.stitch == pass.stitch) })
    and (step != 0 or has_more_on_front(made.stitches, pass.from))
    and (step != made.stitches.size - 1 or has_more_on_front(made.stitches, pass.to))
}

pub spec fn suits_settled(settled: Settled, step: Int, pass: Pass) -> Bool {
  every at in 0..settled.size {
    if settled[at] is some(known) {
      if at == step { known == pass } else { known.stitch != pass.stitch }
    }
  }
}

pub spec fn joins(way: Way, tip: Pass, added: Pass) -> Bool {
  if way is :upward { tip.to == added.from } else { added.to == tip.from }
}

pub spec fn is_trail(made: Puzzle, settled: Settled, sweep: Sweep, trail: [Pass]) -> Bool {
  (every at in 0..trail.size { suits_sheet(made, step_at(sweep, at), trail[at]) })
    and (every at in 0..trail.size { suits_settled(settled, step_at(sweep, at), trail[at]) })
    and (every at in 1..trail.size { joins(sweep.way, trail[at - 1], trail[at]) })
    and every at in 0..trail.size {
      every earlier in 0..at { trail[earlier].stitch != trail[at].stitch }
    }
}

// No more than `limit` different trails have this length.
pub spec fn are_few(made: Puzzle, settled: Settled, sweep: Sweep, length: Int, limit: Int) -> Bool {
  any list: List<Trail> {
    list.size <= limit and misses_none(list, made, settled, sweep, length)
  }
}

pub spec fn misses_none(
  list: [Trail],
  made: Puzzle,
  settled: Settled,
  sweep: Sweep,
  length: Int,
) -> Bool {
  every trail: Trail {
    if trail.size == length and is_trail(made, settled, sweep, trail) { list.has(trail) }
  }
}

pub spec fn is_start(made: Puzzle, settled: Settled, step: Int) -> Bool {
  0 <= step < settled.size
    and (step == 0
      or step == made.stitches.size - 1
      or settled[step] is not none
      or any hint in made.hints { hint.step == step })
}

// Says that all of a sweep's trails of some length have the same pass in one place.
pub data Finding { sweep: Sweep, length: Size, at: Size, pass: Pass }

pub spec fn is_shared(made: Puzzle, settled: Settled, finding: Finding) -> Bool {
  finding.at < finding.length and every trail: Trail {
    if trail.size == finding.length and is_trail(made, settled, finding.sweep, trail) {
      trail[finding.at] == finding.pass
    }
  }
}

// The sweep gets that far without running out of numbers or being abandoned, and its trails agree.
pub spec fn is_found(made: Puzzle, settled: Settled, limit: Int, finding: Finding) -> Bool {
  is_start(made, settled, finding.sweep.start)
    and 0 <= step_at(finding.sweep, finding.length - 1) < made.stitches.size
    and (every length in 1..=finding.length {
      are_few(made, settled, finding.sweep, length, limit)
    })
    and is_shared(made, settled, finding)
}

pub spec fn records(settled: Settled, finding: Finding) -> Bool {
  step = step_at(finding.sweep, finding.at)
  0 <= step < settled.size and settled[step] == finding.pass
}

// Nothing more settles, from any start, either way.
pub spec fn is_final(made: Puzzle, settled: Settled, limit: Int) -> Bool {
  settled.size == made.stitches.size and every finding: Finding {
    if is_found(made, settled, limit, finding) { records(settled, finding) }
  }
}

pub spec fn has_key_at(made: Puzzle, settled: Settled, step: Int) -> Bool {
  0 <= step < settled.size and step < made.key.size and settled[step] == made.key[step]
}

// Once the `told` steps are settled from the key, the method can't come to an end without settling
// this one as the key has it, in whatever order it takes its starts.
pub spec fn settles(made: Puzzle, told: [Size], limit: Int, step: Int) -> Bool {
  every end: Settled {
    if is_final(made, end, limit) and (every given in told { has_key_at(made, end, given) }) {
      has_key_at(made, end, step)
    }
  }
}

pub spec fn settles_all(made: Puzzle, told: [Size], limit: Int) -> Bool {
  every step in 0..made.key.size { settles(made, told, limit, step) }
}
