// Reads a design from a chart, which is a drawing in plain text:
//
//     . o .
//      / \
//     o---o
//
// Holes are at every other character of every other line, and strokes join them into stitches.
import ./cloth {
  Coordinate, Design, Hole, Stitch, are_distinct, max_design_stitches, max_holes_across,
}

// A character's place in the chart, counted from 0.
pub data Place { line: Int, offset: Int }

pub table Mistake | message: LogLine {
  unknown_mark    | "expected a hole (o or .), a stroke (- | / \\ X) or a space"
  off_grid        | "a hole belongs at an odd character of an odd line"
  loose_stroke    | "this stroke doesn't run straight from one hole to another"
  too_far         | "the grid can be at most {max_holes_across} holes each way"
}

pub type ChartError = at(Place, Mistake) | stitch_count(Int)

pub ChartError is Shown {
  fn text(self) -> LogLine {
    match self {
      :at(place, mistake) =>
        "line {place.line + 1}, character {place.offset + 1}: {mistake.message}"
      :stitch_count(count) =>
        "a design needs 2 to {max_design_stitches} stitches, and this has {count}"
    }
  }
}

// The directions in which a stitch can leave its first hole.
table Stroke | marks: Str | down: Int | right: Int {
  across     | "-"        | 0         | 1
  down_left  | "/Xx"      | 1         | -1
  upright    | "|"        | 1         | 0
  down_right | "\\Xx"     | 1         | 1
}

fn Place.after(self, stroke: Stroke) -> Place {
  Place { line: @line + stroke.down, offset: @offset + stroke.right }
}

fn Place.hole(self) -> Hole {
  if @line % 2 != 0 or @offset % 2 != 0 { fail ChartError.at(self, :off_grid) }
  row = Coordinate.of(@line / 2) else fail ChartError.at(self, :too_far)
  column = Coordinate.of(@offset / 2) else fail ChartError.at(self, :too_far)
  Hole { row, column }
}

fn Place.of(hole: Hole) -> Place {
  Place { line: 2 * Int(hole.row), offset: 2 * Int(hole.column) }
}

// A chart's holes and strokes. An X is two strokes in one place.
data Marks { holes: Map<Place, Hole>, strokes: Set<(Place, Stroke)> }

spec fn Marks.are_in_place(self) -> Bool {
  every place, hole in @holes { place == Place.of(hole) }
}

fn read_marks(chart: Str) -> Marks {
  claim if succeeds { result.are_in_place() }

  var holes = Map<Place, Hole>(), strokes = Set<(Place, Stroke)>()
  for line, text in chart.trim_prefix("\u{feff}").lines() {
    for offset, mark in text.bytes {
      place = Place { line, offset }
      if mark is 'o' | '.' {
        holes[place] = place.hole()
      } else if mark != ' ' {
        drawn = Stroke.all.filter(stroke => stroke.marks.has(mark))
        if drawn.is_empty() { fail ChartError.at(place, :unknown_mark) }
        for stroke in drawn { strokes.add((place, stroke)) }
      }
    }
  }

  Marks { holes, strokes }
}

spec fn leaves_by(stitch: Stitch, stroke: Stroke) -> Bool {
  (Int(stitch.last.row) - Int(stitch.first.row)).sign() == stroke.down
    and (Int(stitch.last.column) - Int(stitch.first.column)).sign() == stroke.right
}

// Returns the stitch that leaves a hole in this direction, and notes the strokes that it's made of.
fn Marks.follow(self, first: Hole, stroke: Stroke, edit followed: Set<(Place, Stroke)>) -> Stitch? {
  proved require @are_in_place()
  claim if succeeds and result is some(stitch) {
    stitch.side is :front
      and stitch.first == first
      and leaves_by(stitch, stroke)
      and @holes.has(Place.of(stitch.last))
  }

  start = Place.of(first)
  var end = start
  spec var length = 0
  while @strokes.has((end.after(stroke), stroke)) {
    invariant length >= 0
    invariant end.line == start.line + length * stroke.down
    invariant end.offset == start.offset + length * stroke.right

    end = end.after(stroke)
    spec length += 1
    followed.add((end, stroke))
  }

  if end == start { return none }
  last = @holes.get(end.after(stroke)) else fail ChartError.at(end, :loose_stroke)
  Stitch.between(:front, first, last)
}

fn Marks.corner(self) -> Hole {
  claim every _, hole in @holes { hole.row <= result.row and hole.column <= result.column }

  var corner = Hole { row: 0, column: 0 }
  for _, hole in @holes {
    corner = Hole { row: max(corner.row, hole.row), column: max(corner.column, hole.column) }
  }

  corner
}

fn Marks.stitches(self) -> List<Stitch> {
  proved require @are_in_place()
  claim if succeeds { are_distinct(result) }
  claim if succeeds {
    every stitch in result {
      stitch.side is :front
        and @holes.has(Place.of(stitch.first))
        and @holes.has(Place.of(stitch.last))
    }
  }

  var stitches = List<Stitch>(), followed = Set<(Place, Stroke)>()
  for _, first in @holes {
    invariant every stitch in stitches { not _rest.has(Place.of(stitch.first)) }

    for tried, stroke in Stroke.all {
      invariant every stitch in stitches {
        stitch.first != first or every later in Stroke.all[tried..] { not leaves_by(stitch, later) }
      }

      if @follow(first, stroke, edit followed) is some(stitch) { stitches.push(stitch) }
    }
  }

  for (place, stroke) in @strokes {
    if not followed.has((place, stroke)) { fail ChartError.at(place, :loose_stroke) }
  }

  stitches
}

pub fn parse(chart: Str) -> Design {
  marks = read_marks(chart)
  stitches = marks.stitches()
  if not (2 <= stitches.size <= max_design_stitches) { fail ChartError.stitch_count(stitches.size) }
  Design(marks.corner(), stitches)
}
