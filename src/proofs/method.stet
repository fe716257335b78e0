// Why the method is never wrong, and ends in the same place whatever order it goes in.
part of method

pub spec fn follows_key(made: Puzzle, settled: Settled) -> Bool {
  settled.size == made.key.size
    and every step in 0..settled.size { settled[step] is none or settled[step] == made.key[step] }
}

pub spec fn includes(more: Settled, less: Settled) -> Bool {
  more.size == less.size
    and every step in 0..less.size { less[step] is none or more[step] == less[step] }
}

// The method can't end, from `before`, without all of `after`.
pub spec fn is_forced(made: Puzzle, before: Settled, after: Settled, limit: Int) -> Bool {
  every end: Settled {
    if is_final(made, end, limit) and includes(end, before) { includes(end, after) }
  }
}

pub spec fn is_progress(made: Puzzle, before: Settled, after: Settled, limit: Int) -> Bool {
  follows_key(made, after) and includes(after, before) and is_forced(made, before, after, limit)
}

// The `told` steps are settled, and so is nothing that the method could end without.
pub spec fn follows_from(made: Puzzle, told: [Size], settled: Settled, limit: Int) -> Bool {
  follows_key(made, settled)
    and (every given in told { has_key_at(made, settled, given) })
    and every step in 0..settled.size { settled[step] is none or settles(made, told, limit, step) }
}

pub proof fn ending_shows_what_settles(
  made: Puzzle,
  told: [Size],
  before: Settled,
  after: Settled,
  limit: Int,
) {
  require follows_from(made, told, before, limit)
  require is_progress(made, before, after, limit), is_final(made, after, limit)
  claim follows_from(made, told, after, limit)
  claim every step in 0..after.size {
    settles(made, told, limit, step) == (after[step] is not none)
  }

  prove every end: Settled {
    if is_final(made, end, limit) and (every given in told { has_key_at(made, end, given) }) {
      includes(end, after)
    }
  }
}

proof fn fewer_trails(made: Puzzle, less: Settled, more: Settled, sweep: Sweep, trail: Trail) {
  require includes(more, less)
  claim if is_trail(made, more, sweep, trail) { is_trail(made, less, sweep, trail) }
}

// Settling more only rules trails out, so what could be found before still can.
pub proof fn settling_loses_nothing(
  made: Puzzle,
  less: Settled,
  more: Settled,
  limit: Int,
  finding: Finding,
) {
  require includes(more, less), is_found(made, less, limit, finding)
  claim is_found(made, more, limit, finding)

  sweep = finding.sweep
  prove every trail: Trail {
    if is_trail(made, more, sweep, trail) { is_trail(made, less, sweep, trail) }
  } by {
    fewer_trails(made, less, more, sweep, trail)
  }
}

// Wherever the needle goes through, it adds a stitch to each side. Only the ends are left over.
proof fn only_ends_are_uneven(made: Puzzle, hole: Hole, sewn: Int) {
  require 1 <= sewn <= made.key.size
  decreases sewn
  claim stitches_at(made.stitches[..sewn], hole, :front)
      - stitches_at(made.stitches[..sewn], hole, :back)
    == Int(made.key[0].from == hole)
      + if made.key[sewn - 1].to != hole { 0 } else if sewn % 2 == 1 { 1 } else { -1 }

  if sewn > 1 { only_ends_are_uneven(made, hole, sewn - 1) }
}

proof fn key_suits(made: Puzzle, settled: Settled, step: Int) {
  require follows_key(made, settled), 0 <= step < made.key.size
  claim suits_sheet(made, step, made.key[step]) and suits_settled(settled, step, made.key[step])

  only_ends_are_uneven(made, made.key[step].from, made.key.size)
  only_ends_are_uneven(made, made.key[step].to, made.key.size)
}

pub spec fn key_trail(made: Puzzle, sweep: Sweep, length: Int) -> [Pass] {
  require sweep.start < made.key.size, length >= 1, 0 <= step_at(sweep, length - 1) < made.key.size
  claim result.size == length
  claim every at in 0..length { result[at] == made.key[step_at(sweep, at)] }

  range_list(0, length).map(at => made.key[step_at(sweep, at)])
}

pub proof fn key_is_never_ruled_out(made: Puzzle, settled: Settled, sweep: Sweep, length: Int) {
  require follows_key(made, settled)
  require sweep.start < made.key.size, length >= 1, 0 <= step_at(sweep, length - 1) < made.key.size
  claim is_trail(made, settled, sweep, key_trail(made, sweep, length))

  trail = key_trail(made, sweep, length)
  prove every at in 0..length {
    suits_sheet(made, step_at(sweep, at), trail[at])
      and suits_settled(settled, step_at(sweep, at), trail[at])
  } by {
    key_suits(made, settled, step_at(sweep, at))
  }
}

// The list has each trail of this length just once, and nothing else.
pub spec fn lists_trails(
  list: [Trail],
  made: Puzzle,
  settled: Settled,
  sweep: Sweep,
  length: Int,
) -> Bool {
  list.all_distinct(trail => trail)
    and misses_none(list, made, settled, sweep, length)
    and every trail in list {
      trail.size == length and is_trail(made, settled, sweep, trail)
    }
}

pub proof fn list_counts_trails(
  list: List<Trail>,
  made: Puzzle,
  settled: Settled,
  sweep: Sweep,
  length: Int,
  limit: Int,
) {
  require lists_trails(list, made, settled, sweep, length)
  claim are_few(made, settled, sweep, length, limit) == (list.size <= limit)

  prove every other: List<Trail> {
    if misses_none(other, made, settled, sweep, length) { list.size <= other.size }
  } by {
    pigeonhole(list, trail => trail, other)
  }
}

pub spec fn goes_on(
  made: Puzzle,
  settled: Settled,
  sweep: Sweep,
  trail: [Pass],
  pass: Pass,
) -> Bool {
  suits_sheet(made, step_at(sweep, trail.size), pass)
    and suits_settled(settled, step_at(sweep, trail.size), pass)
    and (trail.size == 0 or joins(sweep.way, trail[trail.size - 1], pass))
    and every earlier in trail { earlier.stitch != pass.stitch }
}

pub spec fn are_lengthened(
  longer: [Trail],
  trails: [Trail],
  made: Puzzle,
  settled: Settled,
  sweep: Sweep,
) -> Bool {
  longer.all_distinct(trail => trail) and every trail: Trail {
    longer.has(trail)
      == (trail.size > 0
        and trails.has(trail[..trail.size - 1])
        and goes_on(made, settled, sweep, trail[..trail.size - 1], trail[trail.size - 1]))
  }
}

pub proof fn one_more_lengthened(
  longer: [Trail],
  added: [Trail],
  trails: [Trail],
  done: Size,
  passes: [Pass],
  made: Puzzle,
  settled: Settled,
  sweep: Sweep,
) {
  require done < trails.size, trails.all_distinct(trail => trail), passes.all_distinct(pass => pass)
  require are_lengthened(longer, trails[..done], made, settled, sweep)
  require every pass: Pass {
    passes.has(pass) == goes_on(made, settled, sweep, trails[done], pass)
  }

  require added.size == passes.size,
    every at in 0..added.size { added[at] == trails[done] + [passes[at]] }
  claim are_lengthened(longer + added, trails[..done + 1], made, settled, sweep)

  size = trails[done].size
  prove every at in 0..added.size {
    added[at].size == size + 1
      and added[at][..size] == trails[done]
      and added[at][size] == passes[at]
  }

  prove not trails[..done].has(trails[done])
}

spec fn all_agree(trails: [Trail], at: Int) -> Bool {
  every trail in trails { trail.get(at) == trails[0].get(at) }
}

// What the trails share in their first `count` places is settled, and nothing else has changed.
pub spec fn adds_shared(
  trails: [Trail],
  sweep: Sweep,
  count: Int,
  before: Settled,
  after: Settled,
) -> Bool {
  trails.size > 0 and after.size == before.size and every step in 0..after.size {
    at = place_of(sweep, step)
    after[step]
      == if 0 <= at < count and all_agree(trails, at) { trails[0].get(at) } else { before[step] }
  }
}

spec fn place_of(sweep: Sweep, step: Int) -> Int {
  if sweep.way is :upward { step - sweep.start } else { sweep.start - step }
}

// Whatever is found is the key's, and the method can't end without it.
proof fn finding_is_true(made: Puzzle, settled: Settled, limit: Int, finding: Finding) {
  require follows_key(made, settled), is_found(made, settled, limit, finding)
  claim finding.pass == made.key[step_at(finding.sweep, finding.at)]
  claim every end: Settled {
    if is_final(made, end, limit) and includes(end, settled) { records(end, finding) }
  } by {
    settling_loses_nothing(made, settled, end, limit, finding)
  }

  key_is_never_ruled_out(made, settled, finding.sweep, finding.length)
}

pub proof fn sharing_is_progress(
  made: Puzzle,
  settled: Settled,
  sweep: Sweep,
  length: Size,
  limit: Int,
  trails: [Trail],
  before: Settled,
  after: Settled,
) {
  require follows_key(made, settled),
    is_start(made, settled, sweep.start),
    0 <= step_at(sweep, length - 1) < settled.size
  require every shorter in 1..=length { are_few(made, settled, sweep, shorter, limit) }
  require lists_trails(trails, made, settled, sweep, length),
    adds_shared(trails, sweep, length, before, after)
  require follows_key(made, before), is_forced(made, settled, before, limit)
  claim follows_key(made, after)
    and includes(after, before)
    and is_forced(made, settled, after, limit)

  prove every step in 0..after.size {
    if after[step] != before[step] {
      after[step] == made.key[step] and every end: Settled {
        if is_final(made, end, limit) and includes(end, settled) { end[step] == after[step] }
      }
    }
  } by {
    at = place_of(sweep, step)
    finding = Finding { sweep, length, at, pass: trails[0][at] }
    finding_is_true(made, settled, limit, finding)
  }
}
