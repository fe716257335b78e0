// Judges whether the same threads cross in a drawing as on the cloth, where each runs straight.
import ./cloth { Hole, Stitch }
import ./layout { Thread }

// Two stitches only touch if they share a hole, lie along each other, or one runs over the other's
// hole.
type Meeting = cross | touch | apart

fn on_cloth(one: Stitch, other: Stitch) -> Meeting {
  if runs_over_an_end(one, other) or runs_over_an_end(other, one) { return :touch }
  if parts_the_ends(one, other) and parts_the_ends(other, one) { :cross } else { :apart }
}

// This is 0 for a hole that's in line with the stitch, and has one sign for each side of that line.
fn offset(stitch: Stitch, hole: Hole) -> Int {
  (row, column) = (Int(stitch.first.row), Int(stitch.first.column))
  (Int(stitch.last.column) - column) * (Int(hole.row) - row)
    - (Int(stitch.last.row) - row) * (Int(hole.column) - column)
}

// The holes along a line are in reading order.
fn runs_over_an_end(stitch: Stitch, other: Stitch) -> Bool {
  [other.first, other.last].any(
    hole => offset(stitch, hole) == 0 and stitch.first <= hole <= stitch.last
  )
}

fn parts_the_ends(stitch: Stitch, other: Stitch) -> Bool {
  offset(stitch, other.first) * offset(stitch, other.last) < 0
}

pub fn meet_truly(one: Thread, other: Thread) -> Bool {
  match on_cloth(one.stitch, other.stitch) {
    :cross => one.curve.crosses(other.curve)
    :touch => true
    :apart => not one.curve.crosses(other.curve)
  }
}

pub fn are_true(laid: [Thread]) -> Bool {
  claim result == every one in laid {
    every other in laid { meet_truly(one, other) }
  }

  laid.all(one => laid.all(other => meet_truly(one, other)))
}
