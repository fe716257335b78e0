// Draws a panel, which is one side of the cloth under its caption, as SVG.
import markup
import ./cloth { Hole, Side, Stitch, column_letter }
import ./geometry { Curve, Point }
import ./layout { Thread, seen_at }
import ./spreading { Grid, Sides, label_radius }

// Lengths are in the picture's pixels.
const caption_height = 36

// Both sides' panels are the same size.
pub fn width(sides: Sides) -> Int {
  Int(sides.grid.corner.column) * sides.grid.hole_gap + 2 * sides.hem
}

pub fn height(sides: Sides) -> Int {
  caption_height + Int(sides.grid.corner.row) * sides.grid.hole_gap + 2 * sides.hem
}

fn pixels(grid: Grid, gaps: F64) -> Text { (gaps * F64(grid.hole_gap)).to_fixed(1) }
fn pair(grid: Grid, point: Point) -> Text { "{pixels(grid, point.x)} {pixels(grid, point.y)}" }

pub table thread_color(side: Side) -> Str {
  :front => "#b5283c"
  :back  => "#2c5f94"
}

table caption(side: Side) -> Str {
  :front => "Front"
  :back  => "Back, turned over"
}

table cloth_color(side: Side) -> Str {
  :front => "#fbf5e6"
  :back  => "#f1ede3"
}

// A number to print on a stitch. In the key, it also points to the hole where the stitch ends.
pub data Label { number: Int, toward: Hole? = none }

// Three digits are set smaller, to stay inside the ring.
pub fn Label.font_size(self) -> Int {
  if @number < 100 { 14 } else { 11 }
}

// How far below the ring's center the digits stand, so that they're in its middle.
fn Label.baseline(self) -> Int {
  if @number < 100 { 5 } else { 4 }
}

// One side's threads, from the lowest to the top. A later stitch lies over an earlier one, but only
// the labels can say which that is, so a crossing tells no more than the sheet's numbers do.
pub fn stack(sides: Sides, side: Side, labels: Map<Stitch, Label>) -> List<Thread> {
  claim layout.shows_side(result, sides.grid.stitches, side, sides.grid.corner)
  claim every upper in 0..result.size {
    every lower in 0..upper {
      if labels.get(result[lower].stitch) is some(under)
          and labels.get(result[upper].stitch) is some(over) {
        under.number <= over.number
      }
    }
  }

  stand_in = lowest_unprinted(side, labels)
  sides.threads(side).sorted_by(thread => labels.get(thread.stitch)?.number else stand_in)
}

// An unnumbered thread lies as if it had this number, and so over any that's plainly earlier.
fn lowest_unprinted(side: Side, labels: Map<Stitch, Label>) -> Int {
  var number = if side is :front { 1 } else { 2 }
  while labels.any((_, label) => label.number == number) { number += 2 }
  number
}

// The panel's top left corner is at the origin.
pub fn draw(sides: Sides, side: Side, labels: Map<Stitch, Label>) -> Html {
  claim stack(sides, side, labels) returned _

  (grid, threads) = (sides.grid, sides.threads(side))
  strands = stack(sides, side, labels).map(thread => strand(grid, thread.curve, thread_color(side)))
  badges =
    threads.filter_map(thread => labels.get(thread.stitch).map(label => badge(grid, thread, label)))
  """
    <text y="22" font-size="22" font-style="italic" fill="{thread_color(side)}">{caption(side)}</text>
    <rect y="{caption_height}" width="{width(sides)}" height="{height(sides) - caption_height}"
      rx="10" fill="{cloth_color(side)}" stroke="#cdbf9f" stroke-width="1.5"/>
    <g class="{side.name}" transform="translate({sides.hem} {caption_height + sides.hem})"
      font-family="Helvetica, Arial, sans-serif" text-anchor="middle">
    {coordinates(grid, side, sides.hem)}{faint_holes(grid)}{strands}{dark_holes(grid, side)}{badges}</g>
    """
}

fn coordinates(grid: Grid, side: Side, hem: Int) -> Html {
  var names = List<Html>()
  for column in 0..=grid.corner.column {
    x = pixels(grid, seen_at(Hole { row: 0, column }, side, grid.corner).x)
    names.push("<text class='column' x='{x}' y='{24 - hem}'>{column_letter(column)}</text>\n")
  }

  for row in 0..=Int(grid.corner.row) {
    names.push(
      "<text class='row' x='{18 - hem}' y='{row * grid.hole_gap}' dy='5'>{row + 1}</text>\n"
    )
  }

  "<g fill='#6b5d40' font-size='16'>\n{names}</g>\n"
}

fn faint_holes(grid: Grid) -> Html {
  var dots = List<Html>()
  for row in 0..=Int(grid.corner.row) {
    for column in 0..=Int(grid.corner.column) {
      dots.push("<circle cx='{column * grid.hole_gap}' cy='{row * grid.hole_gap}' r='2.5'/>\n")
    }
  }

  "<g fill='#cdbf9f'>\n{dots}</g>\n"
}

// The holes that are in use go over the threads, so that two stitches in a line don't look like
// one.
fn dark_holes(grid: Grid, side: Side) -> Html {
  var dots = List<Html>()
  for at in grid.holes_in_use(side) {
    dots.push("<circle cx='{pixels(grid, at.x)}' cy='{pixels(grid, at.y)}' r='6.5'/>\n")
  }

  "<g stroke='#fff' stroke-width='2.5'>\n{dots}</g>\n"
}

// The pale dashes suggest the thread's twist.
fn strand(grid: Grid, curve: Curve, color: Str) -> Html {
  line = "M {pair(grid, curve.start)} Q {pair(grid, curve.control())} {pair(grid, curve.end)}"
  """
    <g class="stitch" fill="none" stroke-linecap="round">
      <path d="{line}" stroke="#fffdf7" stroke-width="9"/>
      <path d="{line}" stroke="{color}" stroke-width="6"/>
      <path d="{line}" stroke="#fff" stroke-opacity="0.3" stroke-width="1.6" stroke-dasharray="5 6"/>
    </g>\n
    """
}

fn badge(grid: Grid, thread: Thread, label: Label) -> Html {
  color = thread_color(thread.stitch.side)
  arrow: Html = if label.toward is some(hole) { arrowhead(thread, hole, color) } else { "" }
  """
    <g class="number" transform="translate({pair(grid, thread.label())})">
      {arrow}<circle r="{label_radius}" fill="#fff" stroke="{color}" stroke-width="2"/>
      <text y="{label.baseline()}" font-size="{label.font_size()}" font-weight="bold">{label.number}</text>
    </g>\n
    """
}

fn arrowhead(thread: Thread, toward: Hole, color: Str) -> Html {
  turn = if toward == thread.stitch.last { 0.0 } else { 180.0 }
  degrees = (thread.curve.heading(thread.label_share) + turn).to_fixed(1)
  "<path d='M 6 -11 L 23 0 L 6 11 Z' transform='rotate({degrees})' fill='{color}'/>"
}
