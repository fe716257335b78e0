// What a chart means, as README.md tells it. It's for claims, and shares no code with the reader.
import ./cloth { Hole, Stitch }

// The character at a line and an offset, counted from 0. All around the chart there's space.
pub spec fn mark_at(lines: [Str], line: Int, offset: Int) -> u8 {
  if 0 <= line < lines.size and 0 <= offset < lines[line].size { lines[line][offset] } else { ' ' }
}

pub spec fn shows_hole(lines: [Str], hole: Hole) -> Bool {
  mark_at(lines, 2 * Int(hole.row), 2 * Int(hole.column)) is 'o' | '.'
}

// Whether a mark is part of a line that goes this way, in reading order.
pub spec fn is_stroke(mark: u8, down: Int, right: Int) -> Bool {
  (down == 0 and right == 1 and mark == '-')
    or (down == 1 and right == 0 and mark == '|')
    or (down == 1 and right == -1 and mark is '/' | 'X' | 'x')
    or (down == 1 and right == 1 and mark is '\\' | 'X' | 'x')
}

// A stitch is a straight run of strokes from one hole to another.
pub spec fn shows_stitch(lines: [Str], stitch: Stitch) -> Bool {
  (row, column) = (Int(stitch.first.row), Int(stitch.first.column))
  (rows, columns) = (Int(stitch.last.row) - row, Int(stitch.last.column) - column)
  (down, right) = (rows.sign(), columns.sign())
  stitch.side is :front
    and shows_hole(lines, stitch.first)
    and shows_hole(lines, stitch.last)
    and (rows == 0 or columns == 0 or rows == columns.abs())
    and every step in 1..2 * max(rows, columns.abs()) {
      is_stroke(mark_at(lines, 2 * row + step * down, 2 * column + step * right), down, right)
    }
}

// The chart shows each of these stitches, and no other.
pub spec fn shows_just(lines: [Str], stitches: [Stitch]) -> Bool {
  every stitch: Stitch { stitches.has(stitch) == shows_stitch(lines, stitch) }
}

// The stitch goes this way, over the character at this line and offset.
pub spec fn covers(stitch: Stitch, line: Int, offset: Int, down: Int, right: Int) -> Bool {
  (row, column) = (Int(stitch.first.row), Int(stitch.first.column))
  (rows, columns) = (Int(stitch.last.row) - row, Int(stitch.last.column) - column)
  step = if down == 0 { offset - 2 * column } else { line - 2 * row }
  down == rows.sign()
    and right == columns.sign()
    and 0 < step < 2 * max(rows, columns.abs())
    and line == 2 * row + step * down
    and offset == 2 * column + step * right
}

// No stroke of the chart is left over, not even half of an X.
pub spec fn uses_every_stroke(lines: [Str], stitches: [Stitch]) -> Bool {
  every line in 0..lines.size {
    every offset in 0..lines[line].size {
      every down in 0..=1 {
        every right in -1..=1 {
          if is_stroke(mark_at(lines, line, offset), down, right) {
            any stitch in stitches { covers(stitch, line, offset, down, right) }
          }
        }
      }
    }
  }
}
