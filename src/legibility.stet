// Judges whether a stitcher could read one side of the cloth, however it was laid out.
import ./geometry { Curve, Point }
import ./layout { Thread }

// How far apart the centers of things have to be, in radii of a label. Each leaves a little cloth
// showing between them, at the sizes that panel.stet draws. On the key, a label has an arrow that
// reaches almost two radii along its thread, and it has to have room to point either way.
const thread_to_hole = 1.35
const label_to_hole = 2.5
const label_to_thread = 1.35
const label_to_label = 3.05

// Threads touch where they cross or meet, but one that touches another for more of its length than
// this is hard to follow.
const max_share_touching = 1.0 / 3.0
const thread_width = 0.75  // With its pale edges.

// If a bowed thread runs with another for longer than this and then leaves it, there's no telling
// whether they crossed. That doesn't matter if they come from the same hole.
const max_crossing = 6.0

pub fn is_legible(laid: [Thread], holes: [Point], label_radius: F64) -> Bool {
  laid.all(thread => {
    holes.all(hole => keeps_off_hole(thread, hole, label_radius))
      and laid.all(
        other => other.stitch == thread.stitch or keeps_off_thread(thread, other, label_radius)
      )
  })
}

pub fn keeps_off_hole(thread: Thread, hole: Point, label_radius: F64) -> Bool {
  (thread.curve.ends_at(hole) or thread.curve.distance(hole) >= thread_to_hole * label_radius)
    and thread.label().distance(hole) >= label_to_hole * label_radius
}

pub fn keeps_off_thread(thread: Thread, other: Thread, label_radius: F64) -> Bool {
  other.curve.distance(thread.label()) >= label_to_thread * label_radius
    and other.label().distance(thread.label()) >= label_to_label * label_radius
    and is_easy_to_follow(thread.curve, other.curve, label_radius)
}

fn is_easy_to_follow(curve: Curve, other: Curve, label_radius: F64) -> Bool {
  touching = curve.share_near(other, thread_width * label_radius)
  is_plain = curve.shares_an_end(other) or (curve.bow == 0.0 and other.bow == 0.0)
  touching <= max_share_touching
    and (is_plain or touching * curve.span() <= max_crossing * label_radius)
}
