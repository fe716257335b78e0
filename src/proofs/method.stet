// Why the method is never wrong, and ends in the same place whatever order it goes in.
part of method

pub spec fn follows_key(made: Puzzle, settled: Settled) -> Bool {
  settled.size == made.key.size
    and every step in 0..settled.size { settled[step] is none or settled[step] == made.key[step] }
}

pub spec fn includes(more: Settled, less: Settled) -> Bool {
  more.size == less.size
    and every step in 0..less.size { less[step] is none or more[step] == less[step] }
}

// The method can't end, from `before`, without all of `after`.
pub spec fn is_forced(made: Puzzle, before: Settled, after: Settled, limit: Int) -> Bool {
  every end: Settled {
    if is_final(made, end, limit) and includes(end, before) { includes(end, after) }
  }
}

proof fn fewer_trails(made: Puzzle, less: Settled, more: Settled, sweep: Sweep, trail: Trail) {
  require includes(more, less)
  claim if is_trail(made, more, sweep, trail) { is_trail(made, less, sweep, trail) }
}

// Settling more only rules trails out, so what could be found before still can.
pub proof fn settling_loses_nothing(
  made: Puzzle,
  less: Settled,
  more: Settled,
  limit: Int,
  finding: Finding,
) {
  require includes(more, less), is_found(made, less, limit, finding)
  claim is_found(made, more, limit, finding)

  sweep = finding.sweep
  prove every trail: Trail {
    if is_trail(made, more, sweep, trail) { is_trail(made, less, sweep, trail) }
  } by {
    fewer_trails(made, less, more, sweep, trail)
  }

  prove every length in 1..=finding.length { are_few(made, more, sweep, length, limit) } by {
    prove are_few(made, less, sweep, length, limit)
    prove every list: List<Trail> {
      if misses_none(list, made, less, sweep, length) {
        misses_none(list, made, more, sweep, length)
      }
    }
  }

  prove is_shared(made, more, finding)
}

// Wherever the needle goes through, it adds a stitch to each side. Only the ends are left over.
proof fn only_ends_are_uneven(made: Puzzle, hole: Hole, sewn: Int) {
  require 1 <= sewn <= made.key.size
  decreases sewn
  claim stitches_at(made.stitches[..sewn], hole, :front)
      - stitches_at(made.stitches[..sewn], hole, :back)
    == Int(made.key[0].from == hole)
      + if made.key[sewn - 1].to != hole { 0 } else if sewn % 2 == 1 { 1 } else { -1 }

  prove has_same_ends(made.key[sewn - 1], made.stitches[sewn - 1])
  prove (made.stitches[sewn - 1].side is :front) == (sewn % 2 == 1)

  if sewn > 1 {
    only_ends_are_uneven(made, hole, sewn - 1)
    prove made.key[sewn - 2].to == made.key[sewn - 1].from
  }
}

proof fn key_suits(made: Puzzle, settled: Settled, step: Int) {
  require follows_key(made, settled), 0 <= step < made.key.size
  claim suits_sheet(made, step, made.key[step]) and suits_settled(settled, step, made.key[step])

  prove made.stitches[..made.key.size] == made.stitches

  only_ends_are_uneven(made, made.key[step].from, made.key.size)
  only_ends_are_uneven(made, made.key[step].to, made.key.size)
}

pub spec fn key_trail(made: Puzzle, sweep: Sweep, length: Int) -> [Pass] {
  require sweep.start < made.key.size, length >= 1, 0 <= step_at(sweep, length - 1) < made.key.size
  claim result.size == length
  claim every at in 0..length { result[at] == made.key[step_at(sweep, at)] }

  range_list(0, length).map(at => made.key[step_at(sweep, at)])
}

pub proof fn key_is_never_ruled_out(made: Puzzle, settled: Settled, sweep: Sweep, length: Int) {
  require follows_key(made, settled)
  require sweep.start < made.key.size, length >= 1, 0 <= step_at(sweep, length - 1) < made.key.size
  claim is_trail(made, settled, sweep, key_trail(made, sweep, length))

  trail = key_trail(made, sweep, length)
  prove every at in 0..length {
    suits_sheet(made, step_at(sweep, at), trail[at])
      and suits_settled(settled, step_at(sweep, at), trail[at])
  } by {
    key_suits(made, settled, step_at(sweep, at))
  }
}
