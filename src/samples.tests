// Designs that the tests of several modules share.
import ./chart
import ./cloth { Design, Hole, Stitch }

const charts = embed "../designs/"

pub fn all() -> List<Design> {
  charts.map(((_, contents)) => chart.parse(contents.utf8_lossy()))
}

// A hole in a grid of nine, where stitches often meet.
pub type Spot = u8 where it < 9

// Lays the nine holes out in rows of `width`. Returns none if there are too few distinct stitches.
pub fn design_of(pairs: [(Spot, Spot)], width: u8) -> Design? {
  var stitches = List<Stitch>()
  for (one, other) in pairs {
    if one != other {
      stitches.push_unique(Stitch.between(:front, hole_at(one, width), hole_at(other, width)))
    }
  }

  if stitches.size < 2 { return none }
  Design(hole_at(8, width), stitches)
}

fn hole_at(spot: Spot, width: u8) -> Hole { Hole { row: spot / width, column: spot % width } }
