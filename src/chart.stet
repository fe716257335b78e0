// Reads a design from a chart, which is a drawing in plain text:
//
//     . o .
//      / \
//     o---o
//
// Holes are at every other character of every other line, and strokes join them into stitches.
part proofs/chart

import ./cloth {
  Coordinate, Design, Hole, Stitch, are_distinct, max_design_stitches, max_holes_across,
}
import ./notation {
  covers, is_stroke, mark_at, shows_hole, shows_just, shows_stitch, uses_every_stroke,
}

// A character's place in the chart, counted from 0.
pub data Place { line: Int, offset: Int }

pub table Mistake | message: LogLine {
  unknown_mark    | "expected a hole (o or .), a stroke (- | / \\ X) or a space"
  off_grid        | "a hole belongs at an odd character of an odd line"
  loose_stroke    | "this stroke doesn't run straight from one hole to another"
  too_far         | "the grid can be at most {max_holes_across} holes each way"
}

pub type ChartError = at(Place, Mistake) | stitch_count(Int)

pub ChartError is Shown {
  fn text(self) -> LogLine {
    match self {
      :at(place, mistake) =>
        "line {place.line + 1}, character {place.offset + 1}: {mistake.message}"
      :stitch_count(count) =>
        "a design needs 2 to {max_design_stitches} stitches, and this has {count}"
    }
  }
}

// The directions in which a stitch can leave its first hole.
table Stroke | marks: Str | down: Int | right: Int {
  across     | "-"        | 0         | 1
  down_left  | "/Xx"      | 1         | -1
  upright    | "|"        | 1         | 0
  down_right | "\\Xx"     | 1         | 1
}

fn Place.after(self, stroke: Stroke) -> Place {
  Place { line: @line + stroke.down, offset: @offset + stroke.right }
}

fn Place.hole(self) -> Hole {
  if @line % 2 != 0 or @offset % 2 != 0 { fail ChartError.at(self, :off_grid) }
  row = Coordinate.of(@line / 2) else fail ChartError.at(self, :too_far)
  column = Coordinate.of(@offset / 2) else fail ChartError.at(self, :too_far)
  Hole { row, column }
}

fn Place.of(hole: Hole) -> Place {
  Place { line: 2 * Int(hole.row), offset: 2 * Int(hole.column) }
}

// An X is two strokes in one place.
type Strokes = Set<(Place, Stroke)>

// A chart's lines, and all the holes and strokes in them.
type Marks { lines: [Str], holes: Map<Place, Hole>, strokes: Strokes }
  claim are_read_up_to(@holes, @strokes, @lines, @lines.size, 0)

fn strokes_of(mark: u8) -> List<Stroke> {
  claim every stroke: Stroke {
    result.has(stroke) == is_stroke(mark, stroke.down, stroke.right)
  }

  Stroke.all.filter(stroke => stroke.marks.has(mark))
}

fn read_marks(lines: [Str]) -> Marks {
  claim if succeeds { result.lines == lines }

  var holes = Map<Place, Hole>(), strokes = Strokes()
  for line, text in lines {
    invariant are_read_up_to(holes, strokes, lines, line, 0)

    for offset, mark in text.bytes {
      invariant are_read_up_to(holes, strokes, lines, line, offset)

      place = Place { line, offset }
      if mark is 'o' | '.' {
        holes[place] = place.hole()
      } else if mark != ' ' {
        drawn = strokes_of(mark)
        if drawn.is_empty() { fail ChartError.at(place, :unknown_mark) }
        strokes.extend(drawn.map(stroke => (place, stroke)))
      }
    }
  }

  Marks { lines, holes, strokes }
}

// Returns the stitch that leaves a hole in this direction, and notes the strokes that it's made of.
fn Marks.follow(self, first: Hole, stroke: Stroke, edit followed: Strokes) -> Stitch? {
  proved require shows_hole(@lines, first)
  claim if succeeds {
    every stitch: Stitch {
      (result == stitch) == (shows_stitch(@lines, stitch) and leaves_by(stitch, first, stroke))
    }
  }

  claim if succeeds {
    every mark in followed {
      (old followed).has(mark) or (result is some(stitch) and is_part_of(mark, stitch))
    }
  }

  start = Place.of(first)
  var end = start
  spec var length = 0
  while @strokes.has((end.after(stroke), stroke)) {
    invariant end.line == start.line + length * stroke.down
    invariant end.offset == start.offset + length * stroke.right
    invariant shows_run(@lines, first, stroke, length)
    invariant every mark in followed {
      (old followed).has(mark) or is_in_run(mark, start, stroke, length)
    }

    end = end.after(stroke)
    spec length += 1
    followed.add((end, stroke))
  }

  prove every stitch: Stitch {
    if shows_stitch(@lines, stitch) and leaves_by(stitch, first, stroke) {
      Place.of(stitch.last) == end.after(stroke)
    }
  } by {
    stitch_ends_with_run(@lines, stitch, stroke, length)
  }

  if end == start { return none }
  last = @holes.get(end.after(stroke)) else fail ChartError.at(end, :loose_stroke)
  Stitch.between(:front, first, last)
}

fn Marks.stitches(self) -> List<Stitch> {
  claim if succeeds { are_distinct(result) and shows_just(@lines, result) }
  claim if succeeds { uses_every_stroke(@lines, result) }

  var stitches = List<Stitch>(), followed = Strokes()
  for _, first in @holes {
    invariant are_parts_of(followed, stitches)
    invariant every stitch: Stitch {
      stitches.has(stitch)
        == (shows_stitch(@lines, stitch) and not _rest.has(Place.of(stitch.first)))
    }

    spec earlier = stitches
    for tried, stroke in Stroke.all {
      invariant every stitch: Stitch {
        is_tried = any way in Stroke.all[..tried] { leaves_by(stitch, first, way) }
        stitches.has(stitch) == (earlier.has(stitch) or (shows_stitch(@lines, stitch) and is_tried))
      }

      if @follow(first, stroke, edit followed) is some(stitch) { stitches.push(stitch) }
    }
  }

  for (place, stroke) in @strokes {
    if not followed.has((place, stroke)) { fail ChartError.at(place, :loose_stroke) }
  }

  proof no_stroke_is_left(self, stitches)
  stitches
}

fn Marks.corner(self) -> Hole {
  claim every _, hole in @holes { hole.row <= result.row and hole.column <= result.column }

  var corner = Hole { row: 0, column: 0 }
  for _, hole in @holes {
    corner = Hole { row: max(corner.row, hole.row), column: max(corner.column, hole.column) }
  }

  corner
}

pub fn parse(chart: Str) -> Design {
  claim if succeeds { shows_just(chart.lines(), result.stitches) }
  claim if succeeds { uses_every_stroke(chart.lines(), result.stitches) }

  lines = chart.lines()
  marks = read_marks(lines)
  stitches = marks.stitches()
  if not (2 <= stitches.size <= max_design_stitches) { fail ChartError.stitch_count(stitches.size) }

  Design(marks.corner(), stitches)
}
