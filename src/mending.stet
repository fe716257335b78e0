// Moves threads until one side of the cloth is both true and legible, if it can.
import random
import ./cloth { Hole, Side, Stitch }
import ./crossings
import ./geometry { Curve, Point }
import ./layout { Thread }
import ./legibility

// A thread that stays between the same holes as on cloth looks most like its stitch, but there may
// be no room for it there.
pub type Freedom = between_holes | around_holes

// What limits a thread, apart from the other threads.
data Ground { holes: List<Point>, label_radius: F64, freedom: Freedom }

const max_rounds = 30

// Like `layout.threads`, but those that are at fault then take turns to move. The result may still
// have faults.
pub fn threads(
  stitches: [Stitch],
  side: Side,
  corner: Hole,
  label_radius: F64,
  freedom: Freedom,
) -> List<Thread> {
  claim layout.shows_side(result, stitches, side, corner)

  ground = Ground { holes: layout.holes_in_use(stitches, side, corner), label_radius, freedom }
  var laid = layout.threads(stitches, side, corner, label_radius), moved = List<Int>()

  // A clash counts for more each time that it's left, until a thread would sooner have another.
  var weights = List.filled(laid.size, List.filled(laid.size, 1)), rng = random.new(0)
  for _ in 0..max_rounds {
    for at in 0..laid.size {
      if ground.is_clear(laid[at], laid) { continue }
      place = ground.least_clashing(laid[at], laid, weights[at], edit rng) else return laid
      (laid[at].curve.bow, laid[at].label_share) = (place.curve.bow, place.label_share)
      moved.push_unique(at)
      for other in ground.clashes(place, laid) {
        weights[at][other] += 1
        weights[other][at] += 1
      }
    }
  }

  // Each then straightens as far as the others let it, since a wide bow may call for larger paper.
  for _ in 0..3 {
    for at in moved {
      place = ground.places(laid[at], laid).first_where(place => ground.is_clear(place, laid))
        else continue
      (laid[at].curve.bow, laid[at].label_share) = (place.curve.bow, place.label_share)
    }
  }

  laid
}

// The straightest place that's clear. If there's none, it's one of the best at random, in the hope
// that the others can get clear of it.
fn Ground.least_clashing(
  self,
  thread: Thread,
  laid: [Thread],
  weights: [Int],
  edit rng: random.Rng,
) -> Thread? {
  costed = @places(thread, laid).map(place => (@clashes(place, laid).sum(at => weights[at]), place))
  least = try costed.map(((cost, _)) => cost).min()
  best = costed.filter(((cost, _)) => cost == least).map(((_, place)) => place)
  if least == 0 { best[0] } else { rng.choice(best) }
}

// From the straightest outward. A true curve may have to slip between two holes, so these are far
// closer together than the usual bows.
const bows = List.filled_by(151, at => 0.02 * F64(at - 75)).sorted_by(bow => bow.abs())

// The places where the thread and its number keep off the holes, from the straightest outward.
fn Ground.places(self, thread: Thread, laid: [Thread]) -> List<Thread> {
  bows.filter_map(bow => {
    curve = Curve { ..thread.curve, bow }
    if not @allows(curve) { return none }
    var place = Thread { ..thread, curve }
    place.label_share = layout.clear_share(place, laid, @holes, @label_radius)
    if @keeps_off_holes(place) { place } else { none }
  })
}

fn Ground.is_clear(self, thread: Thread, laid: [Thread]) -> Bool {
  @allows(thread.curve) and @keeps_off_holes(thread) and @clashes(thread, laid).is_empty()
}

fn Ground.allows(self, curve: Curve) -> Bool {
  @freedom is :around_holes or not @holes.any(hole => curve.swings_past(hole))
}

fn Ground.keeps_off_holes(self, thread: Thread) -> Bool {
  @holes.all(hole => legibility.keeps_off_hole(thread, hole, @label_radius))
}

// The positions of the threads that this one meets falsely, or is too close to.
fn Ground.clashes(self, thread: Thread, laid: [Thread]) -> List<Int> {
  var found = List<Int>()
  for at, other in laid {
    if other.stitch == thread.stitch { continue }
    if not (@suits(thread, other) and @suits(other, thread)) { found.push(at) }
  }

  found
}

fn Ground.suits(self, thread: Thread, other: Thread) -> Bool {
  crossings.meet_truly(thread, other) and legibility.keeps_off_thread(thread, other, @label_radius)
}
