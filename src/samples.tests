// Designs and threads that the tests of several modules share.
import random
import ./chart
import ./cloth { Design, Hole, Stitch }
import ./geometry { Curve, Point }
import ./layout { Thread }

const charts = embed "../designs/"

pub const boat: Str = embed "../designs/boat.txt"
pub const crosses: Str = embed "../designs/crosses.txt"
pub const heart: Str = embed "../designs/heart.txt"
pub const house: Str = embed "../designs/house.txt"
pub const star: Str = embed "../designs/star.txt"
pub const tulip: Str = embed "../designs/tulip.txt"

pub fn all() -> List<Design> {
  charts.map(((_, contents)) => chart.parse(contents.utf8_lossy()))
}

// A hole in a grid of nine, where stitches often meet.
pub type Spot = u8 where it < 9

// Lays the nine holes out in rows of `width`. Returns none if there are too few distinct stitches.
pub fn design_of(pairs: [(Spot, Spot)], width: u8) -> Design? {
  var stitches = List<Stitch>()
  for (one, other) in pairs {
    if one != other {
      stitches.push_unique(Stitch.between(:front, hole_at(one, width), hole_at(other, width)))
    }
  }

  if stitches.size < 2 { return none }
  Design(hole_at(8, width), stitches)
}

fn hole_at(spot: Spot, width: u8) -> Hole { Hole { row: spot / width, column: spot % width } }

// A chart, with the design that was meant by it. It's made with none of the reader's code.
pub data Drawing { chart: Text, corner: Hole, stitches: List<Stitch> }

// Rows and columns. The narrow grids force long back stitches to pass over holes.
const grid_sizes = [(1, 26), (26, 1), (2, 26), (2, 6), (3, 3), (5, 5), (26, 26)]

table Way | mark: Char | down: Int | right: Int {
  across  | '-'        | 0         | 1
  upright | '|'        | 1         | 0
  rising  | '/'        | -1        | 1
  falling | '\\'       | 1         | 1
}

// Draws from 2 to `most` stitches at random, of any length and direction that a chart can show.
pub fn drawing(seed: Int, most: Int) -> Drawing {
  var rng = random.new(seed)
  loop {
    (rows, columns) = grid_sizes[rng.below(grid_sizes.size)]
    (wanted, longest) = (2 + rng.below(most - 1), [1, 3, 25][rng.below(3)])
    var canvas = List.filled(2 * rows - 1, List.filled(2 * columns - 1, Char(' ')))
    var stitches = List<Stitch>()
    for _ in 0..1000 {
      (way, length) = (Way.all[rng.below(4)], 1 + rng.below(longest))
      (row, column) = (rng.below(rows), rng.below(columns))
      (end_row, end_column) = (row + length * way.down, column + length * way.right)
      if not (0 <= end_row < rows and end_column < columns) { continue }
      canvas = with_stitch(canvas, 2 * row, 2 * column, way, 2 * length) else continue
      stitches.push(Stitch.between(:front, hole(row, column), hole(end_row, end_column)))
      if stitches.size == wanted { break }
    }

    if stitches.size >= 2 {
      return Drawing {
        chart: typed(canvas, edit rng),
        corner: hole(rows - 1, columns - 1),
        stitches,
      }
    }
  }
}

pub fn hole(row: Int, column: Int) -> Hole { Hole { row: u8(row), column: u8(column) } }

// A straight thread between two holes, each given as its row and column.
pub fn thread_at(from: (Int, Int), to: (Int, Int), label_share: F64 = 0.5) -> Thread {
  stitch = Stitch.between(:back, hole(from.0, from.1), hole(to.0, to.1))
  curve = Curve { start: Point.of(stitch.first), end: Point.of(stitch.last), bow: 0.0 }
  Thread { stitch, curve, label_share }
}

// A thread that runs left to right bows upward.
pub fn bowed(thread: Thread, bow: F64) -> Thread {
  Thread { ..thread, curve: Curve { ..thread.curve, bow } }
}

type Canvas = List<List<Char>>

// Returns none if another stitch is in the way.
fn with_stitch(take canvas: Canvas, line: Int, offset: Int, way: Way, steps: Int) -> Canvas? {
  for step in 0..=steps {
    mark: Char = if step == 0 or step == steps { 'o' } else { way.mark }
    edit cell = canvas[line + step * way.down][offset + step * way.right]
    cell = match (cell, mark) {
      (' ', _) | ('o', 'o') => mark
      ('/', '\\') | ('\\', '/') => 'X'
      else => return none
    }
  }

  canvas
}

// Marks the free holes, and mixes the ways that there are to write a hole, a cross and a line's
// end.
fn typed(canvas: Canvas, edit rng: random.Rng) -> Text {
  var text = ""
  for line, cells in canvas {
    var marks = ""
    for offset, cell in cells {
      is_hole = cell == 'o' or (cell == ' ' and line % 2 == 0 and offset % 2 == 0)
      spellings: [Char; 2] = if is_hole { ['o', '.'] } else { [cell, cell.lower_ascii()] }
      marks.push_char(spellings[rng.below(2)])
    }

    text += marks.trim_end() + ["\n", "\r\n", "  \n"][rng.below(3)]
  }

  text
}

// The chart of a frame around a grid of holes, in stitches that are at most `length` holes long.
pub fn frame(rows: Int, columns: Int, length: Int) -> Text {
  across = min(length, columns - 1)
  edge = "o" + ("-".repeat(2 * across - 1) + "o").repeat((columns - 1) / across) + "\n"
  var sides = ""
  for line in 1..2 * (rows - 1) {
    mark = if line % (2 * length) == 0 { "o" } else { "|" }
    inside = if line % 2 == 0 { " ." } else { "  " }
    sides += "{mark}{inside.repeat(columns - 2)} {mark}\n"
  }

  edge + sides + edge
}
