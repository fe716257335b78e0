// The terms for proving that a chart is read as it's drawn.
part of chart

// These are the chart's holes and strokes, before that line and offset.
spec fn are_read_up_to(
  holes: Map<Place, Hole>,
  strokes: Strokes,
  lines: [Str],
  line: Int,
  offset: Int,
) -> Bool {
  (every place, hole in holes { place == Place.of(hole) })
    and (every place: Place {
      holes.has(place) == (place.is_before(line, offset) and place.mark(lines) is 'o' | '.')
    })
    and (every place: Place {
      every stroke: Stroke {
        is_drawn = is_stroke(place.mark(lines), stroke.down, stroke.right)
        strokes.has((place, stroke)) == (place.is_before(line, offset) and is_drawn)
      }
    })
}

spec fn Place.mark(self, lines: [Str]) -> u8 { mark_at(lines, @line, @offset) }

spec fn Place.is_before(self, line: Int, offset: Int) -> Bool {
  @line < line or (@line == line and @offset < offset)
}

spec fn leaves_by(stitch: Stitch, first: Hole, stroke: Stroke) -> Bool {
  stitch.first == first
    and (Int(stitch.last.row) - Int(first.row)).sign() == stroke.down
    and (Int(stitch.last.column) - Int(first.column)).sign() == stroke.right
}

// At least this many strokes lead straight away from the hole.
spec fn shows_run(lines: [Str], first: Hole, stroke: Stroke, length: Int) -> Bool {
  (line, offset) = (2 * Int(first.row), 2 * Int(first.column))
  length >= 0 and every step in 1..=length {
    mark = mark_at(lines, line + step * stroke.down, offset + step * stroke.right)
    is_stroke(mark, stroke.down, stroke.right)
  }
}

// A hole isn't a stroke, so a stitch can end neither inside its run of strokes nor beyond it.
proof fn stitch_ends_with_run(lines: [Str], stitch: Stitch, stroke: Stroke, length: Int) {
  require shows_stitch(lines, stitch), leaves_by(stitch, stitch.first, stroke)
  require shows_run(lines, stitch.first, stroke, length)
  require not shows_run(lines, stitch.first, stroke, length + 1)
  claim 2 * (Int(stitch.last.row) - Int(stitch.first.row)) == (length + 1) * stroke.down
  claim 2 * (Int(stitch.last.column) - Int(stitch.first.column)) == (length + 1) * stroke.right

  rows = Int(stitch.last.row) - Int(stitch.first.row)
  columns = Int(stitch.last.column) - Int(stitch.first.column)
  reach = 2 * max(rows, columns.abs())
  prove not shows_run(lines, stitch.first, stroke, reach)
}

spec fn is_in_run(mark: (Place, Stroke), start: Place, stroke: Stroke, length: Int) -> Bool {
  (place, way) = mark
  step = if stroke.down == 0 { place.offset - start.offset } else { place.line - start.line }
  way == stroke
    and 1 <= step <= length
    and place.line == start.line + step * stroke.down
    and place.offset == start.offset + step * stroke.right
}

spec fn is_part_of(mark: (Place, Stroke), stitch: Stitch) -> Bool {
  (place, stroke) = mark
  covers(stitch, place.line, place.offset, stroke.down, stroke.right)
}

spec fn are_parts_of(strokes: Strokes, stitches: [Stitch]) -> Bool {
  every mark in strokes {
    any stitch in stitches { is_part_of(mark, stitch) }
  }
}

proof fn no_stroke_is_left(marks: Marks, stitches: [Stitch]) {
  require are_parts_of(marks.strokes, stitches)
  claim uses_every_stroke(marks.lines, stitches)
}
