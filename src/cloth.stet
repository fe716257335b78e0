// The cloth, its holes, and the stitches that lie between them.

// There's a column for each letter from A to Z, and as many rows.
pub const max_holes_across = 26

pub type Coordinate = u8 where it < max_holes_across

// A hole has the same coordinates on both sides. They count from the top left of the front.
pub data Hole { row: Coordinate, column: Coordinate }

pub Hole is Ordered

// Such as "C2", for the third hole of the second row.
pub fn Hole.name(self) -> Text { "{column_letter(@column)}{@row + 1}" }

pub fn column_letter(column: Coordinate) -> Text { "{Char(column + 'A')}" }

pub type Side = front | back

// A stitch has no direction. Its ends are kept in reading order, so equal stitches compare equal.
pub data Stitch { side: Side, first: Hole, last: Hole } where first < last

pub fn Stitch.between(side: Side, one: Hole, other: Hole) -> Stitch {
  require one != other

  if one < other {
    Stitch { side, first: one, last: other }
  } else {
    Stitch { side, first: other, last: one }
  }
}

pub const max_design_stitches = 60

// Both ends are in the grid that has this bottom right hole.
pub spec fn Stitch.is_inside(self, corner: Hole) -> Bool {
  max(@first.row, @last.row) <= corner.row and max(@first.column, @last.column) <= corner.column
}

pub spec fn are_inside(stitches: [Stitch], corner: Hole) -> Bool {
  every stitch in stitches { stitch.is_inside(corner) }
}

pub spec fn are_distinct(stitches: [Stitch]) -> Bool {
  every at in 0..stitches.size {
    every earlier in 0..at { stitches[earlier] != stitches[at] }
  }
}

// No number could say which way a lone stitch is sewn, so a design has at least two.
pub type Design {
  pub readonly corner: Hole,  // The bottom right hole of the grid.
  pub readonly stitches: List<Stitch>,
} where 2 <= stitches.size <= max_design_stitches
  claim every stitch in @stitches { stitch.side is :front }
  claim are_distinct(@stitches) and are_inside(@stitches, @corner)

pub fn Design.new(corner: Hole, take stitches: List<Stitch>) -> Design {
  proved require every stitch in stitches { stitch.side is :front }
  proved require are_distinct(stitches), are_inside(stitches, corner)

  Design { corner, stitches }
}
