// Reads a design from a chart, which is a drawing in plain text:
//
//     . o .
//      / \
//     o---o
//
// Holes are at every other character of every other line, and strokes join them into stitches.
import ./cloth { Coordinate, Design, Hole, Stitch, max_design_stitches, max_holes_across }

// A character's place in the chart, counted from 0.
pub data Place { line: Int, offset: Int }

pub table Mistake | message: LogLine {
  unknown_mark    | "expected a hole (o or .), a stroke (- | / \\ X) or a space"
  off_grid        | "a hole belongs at an odd character of an odd line"
  loose_stroke    | "this stroke doesn't run straight from one hole to another"
  too_far         | "the grid can be at most {max_holes_across} holes each way"
}

pub type ChartError = at(Place, Mistake) | stitch_count(Int)

pub ChartError is Shown {
  fn text(self) -> LogLine {
    match self {
      :at(place, mistake) =>
        "line {place.line + 1}, character {place.offset + 1}: {mistake.message}"
      :stitch_count(count) =>
        "a design needs 2 to {max_design_stitches} stitches, and this has {count}"
    }
  }
}

// The directions in which a stitch can leave its first hole.
table Stroke | marks: Str | down: Int | right: Int {
  across     | "-"        | 0         | 1
  down_left  | "/Xx"      | 1         | -1
  upright    | "|"        | 1         | 0
  down_right | "\\Xx"     | 1         | 1
}

fn Place.after(self, stroke: Stroke) -> Place {
  Place { line: @line + stroke.down, offset: @offset + stroke.right }
}

fn Place.hole(self) -> Hole {
  if @line % 2 != 0 or @offset % 2 != 0 { fail ChartError.at(self, :off_grid) }
  row = Coordinate.of(@line / 2) else fail ChartError.at(self, :too_far)
  column = Coordinate.of(@offset / 2) else fail ChartError.at(self, :too_far)
  Hole { row, column }
}

// Finds a chart's holes and strokes. An X is two strokes in one place.
fn read_marks(chart: Str) -> (Map<Place, Hole>, Set<(Place, Stroke)>) {
  var holes = Map<Place, Hole>(), strokes = Set<(Place, Stroke)>()
  for line, text in chart.trim_prefix("\u{feff}").lines() {
    for offset, mark in text.bytes {
      place = Place { line, offset }
      if mark is 'o' | '.' {
        holes[place] = place.hole()
      } else if mark != ' ' {
        drawn = Stroke.all.filter(stroke => stroke.marks.has(mark))
        if drawn.is_empty() { fail ChartError.at(place, :unknown_mark) }
        for stroke in drawn { strokes.add((place, stroke)) }
      }
    }
  }

  (holes, strokes)
}

pub fn parse(chart: Str) -> Design {
  (holes, strokes) = read_marks(chart)
  var stitches = List<Stitch>(), followed = Set<(Place, Stroke)>()
  var corner = Hole { row: 0, column: 0 }
  for start, first in holes {
    corner = Hole { row: max(corner.row, first.row), column: max(corner.column, first.column) }
    for stroke in Stroke.all {
      var end = start
      while strokes.has((end.after(stroke), stroke)) {
        end = end.after(stroke)
        followed.add((end, stroke))
      }

      if end == start { continue }
      last = holes.get(end.after(stroke)) else fail ChartError.at(end, :loose_stroke)
      stitches.push(Stitch.between(:front, first, last))
    }
  }

  for (place, stroke) in strokes {
    if not followed.has((place, stroke)) { fail ChartError.at(place, :loose_stroke) }
  }

  if not (2 <= stitches.size <= max_design_stitches) { fail ChartError.stitch_count(stitches.size) }
  Design { corner, stitches }
}
