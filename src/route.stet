// The rules of the puzzle: what counts as a route, and what it means to fit the numbers.
part proofs/route

import ./cloth { Hole, Side, Stitch, max_design_stitches }

pub const max_stitches = 2 * max_design_stitches - 1

// A position in a puzzle's list of stitches.
pub type StitchId = u8 where it < max_stitches

// One stitch, sewn in one direction. A route has a pass for each of its steps.
pub data Pass { stitch: StitchId, from: Hole, to: Hole }

// Says that a stitch is sewn at this step. Steps count from 0, and the printed numbers from 1.
pub data Hint { stitch: StitchId, step: Size }

pub fn side_at(step: Int) -> Side {
  if step % 2 == 0 { :front } else { :back }
}

pub fn Pass.runs_along(self, stitch: Stitch) -> Bool {
  (@from == stitch.first and @to == stitch.last) or (@from == stitch.last and @to == stitch.first)
}

pub spec fn has_same_ends(pass: Pass, stitch: Stitch) -> Bool {
  ends = (stitch.first, stitch.last)
  ends == (pass.from, pass.to) or ends == (pass.to, pass.from)
}

// Each pass follows a stitch, starting on the front and changing sides every time.
pub spec fn alternates(stitches: [Stitch], route: [Pass]) -> Bool {
  every step, pass in route {
    pass.stitch < stitches.size
      and has_same_ends(pass, stitches[pass.stitch])
      and (stitches[pass.stitch].side is :front) == (step % 2 == 0)
  }
}

pub spec fn is_unbroken(route: [Pass]) -> Bool {
  every step in 1..route.size { route[step - 1].to == route[step].from }
}

pub spec fn sews_each_once(route: [Pass]) -> Bool {
  (every step in 0..route.size {
    every earlier in 0..step { route[earlier].stitch != route[step].stitch }
  }) and (every stitch in 0..route.size { sews(route, stitch) })
}

pub spec fn sews(route: [Pass], stitch: Int) -> Bool {
  any pass in route { pass.stitch == stitch }
}

pub spec fn is_route(stitches: [Stitch], route: [Pass]) -> Bool {
  route.size == stitches.size
    and alternates(stitches, route)
    and is_unbroken(route)
    and sews_each_once(route)
}

// All that SPEC.md asks of a route. Unlike `is_route`, this lets it start on the back.
pub spec fn is_route_from_either_side(stitches: [Stitch], route: [Pass]) -> Bool {
  route.size == stitches.size
    and (every pass in route {
      pass.stitch < stitches.size and has_same_ends(pass, stitches[pass.stitch])
    })
    and (every step in 1..route.size {
      stitches[route[step - 1].stitch].side != stitches[route[step].stitch].side
    })
    and is_unbroken(route)
    and sews_each_once(route)
}

pub spec fn fits(route: [Pass], hints: [Hint]) -> Bool {
  every hint in hints {
    hint.step < route.size and route[hint.step].stitch == hint.stitch
  }
}

pub spec fn is_rival(other: [Pass], stitches: [Stitch], hints: [Hint], key: [Pass]) -> Bool {
  is_route(stitches, other) and fits(other, hints) and other != key
}

pub spec fn has_rival(stitches: [Stitch], hints: [Hint], key: [Pass]) -> Bool {
  any other: List<Pass> { is_rival(other, stitches, hints, key) }
}

pub fn follows_rules(stitches: [Stitch], route: [Pass]) -> Bool {
  claim result == is_route(stitches, route)

  if route.size != stitches.size { return false }
  for step, pass in route {
    stitch = stitches.get(pass.stitch) else return false
    if stitch.side != side_at(step) or not pass.runs_along(stitch) { return false }
    if step > 0 and route[step - 1].to != pass.from { return false }
    if route[..step].any(earlier => earlier.stitch == pass.stitch) { return false }
  }

  for stitch in 0..stitches.size {
    if not route.any(pass => pass.stitch == stitch) { return false }
  }

  true
}

// Returns the stitches that a needle leaves by going through these holes, and its route over them.
pub fn sew(path: [Hole]) -> (List<Stitch>, List<Pass>) {
  claim result.0.size == max(path.size - 1, 0)
  claim every step, pass in result.1 { pass.stitch == step }

  var stitches = List<Stitch>(), route = List<Pass>()
  for step in 0..path.size - 1 {
    (from, to) = (path[step], path[step + 1])
    stitches.push(Stitch.between(side_at(step), from, to))
    route.push(Pass { stitch: StitchId(step), from, to })
  }

  (stitches, route)
}
