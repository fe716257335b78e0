// Works out where each thread and number goes, on one side of the cloth as a stitcher sees it.
import ./cloth { Hole, Side, Stitch }
import ./geometry { Curve, Point, hole_clearance }

// A hole is as far from the top on both sides. It's as far from the back's right edge as it is from
// the front's left edge.
pub spec fn is_view_of(point: Point, hole: Hole, side: Side, corner: Hole) -> Bool {
  from_left = if side is :front { Int(hole.column) } else { Int(corner.column) - Int(hole.column) }
  point.x == F64(from_left) and point.y == F64(hole.row)
}

// The cloth is turned over from left to right, so the back's columns run the other way.
pub fn seen_at(hole: Hole, side: Side, corner: Hole) -> Point {
  claim is_view_of(result, hole, side, corner)

  front = Point.of(hole)
  match side {
    :front => front
    :back => Point { x: F64(corner.column) - front.x, y: front.y }
  }
}

// The back is never a plain copy of the front, nor upside down, nor off the cloth.
pub proof fn turning_swaps_left_and_right(one: Hole, other: Hole, corner: Hole) {
  require one.column <= corner.column, other.column <= corner.column
  claim (seen_at(one, :front, corner).x < seen_at(other, :front, corner).x)
    == (seen_at(one, :back, corner).x > seen_at(other, :back, corner).x)
  claim seen_at(one, :front, corner).y == seen_at(one, :back, corner).y
  claim 0.0 <= seen_at(one, :back, corner).x <= F64(corner.column)
}

pub data Thread {
  stitch: Stitch,
  curve: Curve,
  label_share: F64 = 0.5,  // How far along the curve its number goes.
}

pub fn Thread.label(self) -> Point { @curve.at(@label_share) }

// There's one thread for each stitch of this side, and it joins that stitch's holes as they're seen
// from there.
pub spec fn shows_side(laid: [Thread], stitches: [Stitch], side: Side, corner: Hole) -> Bool {
  is_permutation(laid.map(thread => thread.stitch), stitches.filter(stitch => stitch.side == side))
    and every thread in laid { joins_its_holes(thread, side, corner) }
}

pub spec fn joins_its_holes(thread: Thread, side: Side, corner: Hole) -> Bool {
  is_view_of(thread.curve.start, thread.stitch.first, side, corner)
    and is_view_of(thread.curve.end, thread.stitch.last, side, corner)
}

spec fn is_in_use(hole: Hole, stitches: [Stitch]) -> Bool {
  any stitch in stitches { hole == stitch.first or hole == stitch.last }
}

// Every hole that the needle goes through shows on both sides, and no other does.
pub fn holes_in_use(stitches: [Stitch], side: Side, corner: Hole) -> List<Point> {
  claim every stitch in stitches {
    (any point in result { is_view_of(point, stitch.first, side, corner) })
      and (any point in result { is_view_of(point, stitch.last, side, corner) })
  }

  claim every point in result {
    any stitch in stitches {
      is_view_of(point, stitch.first, side, corner) or is_view_of(point, stitch.last, side, corner)
    }
  }

  var holes = List<Hole>()
  for stitch in stitches {
    holes.push_unique(stitch.first)
    holes.push_unique(stitch.last)
  }

  holes.sort()
  prove every stitch in stitches { holes.has(stitch.first) and holes.has(stitch.last) }
  prove every hole in holes { is_in_use(hole, stitches) }
  holes.map(hole => seen_at(hole, side, corner))
}

// Lays out one side's stitches. They're sorted first, so that nothing in the result depends on the
// order in which they're sewn.
pub fn threads(stitches: [Stitch], side: Side, corner: Hole, label_radius: F64) -> List<Thread> {
  claim shows_side(result, stitches, side, corner)

  holes = holes_in_use(stitches, side, corner)
  shown = stitches.filter(stitch => stitch.side == side)
  sorted = shown.sorted_by(stitch => (stitch.first, stitch.last))
  var laid = List<Thread>()
  for at, stitch in sorted {
    invariant laid.map(thread => thread.stitch) == sorted[..at]
    invariant every thread in laid { joins_its_holes(thread, side, corner) }

    (start, end) = (seen_at(stitch.first, side, corner), seen_at(stitch.last, side, corner))
    curve = clear_curve(start, end, holes, [])
    laid.push(Thread { stitch, curve })
  }

  // Now that they're all there, each bowed thread can move out of the others' way.
  for at in 0..laid.size {
    Curve { start, end, bow } = laid[at].curve
    if bow == 0.0 { continue }
    others = laid.filter(other => other.stitch != laid[at].stitch).map(other => other.curve)
    laid[at].curve = clear_curve(start, end, holes, others)
  }

  // Later rounds let a label use the room that another has left.
  for _ in 0..3 {
    for at in 0..laid.size {
      laid[at].label_share = clear_share(laid[at], laid, holes, label_radius)
    }
  }

  laid
}

const bows = [0.0, 0.15, -0.15, 0.32, -0.32, 0.45, -0.45, 0.7, -0.7, 1.0, -1.0]

// A bowed thread tries to come this near to another for no more than this share of either. Unless
// they share a hole, it also tries to get past within this length.
const thread_clearance = 0.1
const fair_share_near = 0.25
const fair_crossing = 0.6

// How many times as much of the curve is near the other as would be fair.
fn crowding(curve: Curve, other: Curve) -> F64 {
  near = curve.share_near(other, thread_clearance)
  crossing = if curve.shares_an_end(other) { 0.0 } else { near * curve.span() }
  max(near / fair_share_near, crossing / fair_crossing)
}

// The straightest curve that keeps clear of the holes and the other threads, or else the clearest.
// One that ran over a hole would seem to end there.
fn clear_curve(start: Point, end: Point, holes: [Point], others: [Curve]) -> Curve {
  claim identical(result.start, start) and identical(result.end, end)

  passed = holes.filter(hole => hole != start and hole != end)
  curves = bows.map(bow => Curve { start, end, bow })
  curves.max_by(curve => {
    var clearness = 1.0
    for hole in passed {
      clearness = min(clearness, curve.distance(hole) / hole_clearance)
    }

    for other in others {
      clearness = min(clearness, 1.0 / max(crowding(curve, other), crowding(other, curve)))
    }

    clearness
  }) else panic("there are bows to choose from")
}

// Shares of the way along a thread, from its middle outward.
const label_shares = List
  .filled_by(41, at => at - 20)
  .sorted_by(offset => offset.abs())
  .map(offset => 0.5 + 0.02 * F64(offset))

// A spot's room is its distance from the nearest other thread, in radii of a label.
// src/legibility.stet asks for 1.35 of those from a thread, but 2.5 from a hole and 3.05 from
// another label, because of the arrows. So the distances to those are first cut by the difference,
// or by a little more.
const extra_for_hole = 1.15
const extra_for_label = 1.8

// This leaves about a radius to spare. More counts for nothing, so that a label stays near the
// middle.
const ample_room = 2.4

// The spot nearest the thread's middle that's well clear of holes, other threads and their labels,
// or else the clearest that there is.
pub fn clear_share(thread: Thread, all: [Thread], holes: [Point], label_radius: F64) -> F64 {
  others = all.filter(other => other.stitch != thread.stitch)
  label_shares.max_by(share => {
    spot = thread.curve.at(share)
    var room = ample_room * label_radius
    for hole in holes {
      room = min(room, spot.distance(hole) - extra_for_hole * label_radius)
    }

    for other in others {
      room = min(room, other.curve.distance(spot))
      room = min(room, spot.distance(other.label()) - extra_for_label * label_radius)
    }

    room
  }) else panic("there are spots to choose from")
}
