// Lays out the puzzle's sheet and the key's, and puts each on a page, as an SVG file.
import markup
import ./cloth { Side, Stitch }
import ./level { Level }
import ./panel { Label }
import ./paper { Measures, Paper }
import ./puzzle { Puzzle }
import ./route { Hint }
import ./spreading { Sides }

// Lengths are in the picture's pixels.
const margin = 48
const max_title_size = 36.0
const heading_height = 96
const panel_gap = 40
const line_height = 28
const min_text_width = 900
const list_column_width = 200
const level_width = 190

// From a footer's last baseline to the drawing's bottom edge. The puzzle's border is a line
// thinner, so that its line for the level and the warning can't call for larger paper.
const key_bottom_border = 52
const puzzle_bottom_border = key_bottom_border - line_height

// The puzzle numbers just the hints' stitches, as the key does, and has no arrows.
fn puzzle_labels(made: Puzzle) -> Map<Stitch, Label> {
  claim every hint in made.hints {
    result.get(made.stitches[hint.stitch]) is some(label) and label.number == hint.step + 1
  }

  claim every stitch, label in result {
    label.toward is none and any hint in made.hints { made.stitches[hint.stitch] == stitch }
  }

  Map.of(made.hints, hint => (made.stitches[hint.stitch], Label { number: hint.step + 1 }))
}

// The key numbers every stitch in order, with an arrow to the hole where the needle goes next.
fn key_labels(made: Puzzle) -> Map<Stitch, Label> {
  claim every step, pass in made.key {
    result.get(made.stitches[pass.stitch]) is some(label)
      and label.number == step + 1
      and label.toward == pass.to
  }

  var labels = Map<Stitch, Label>()
  for step, pass in made.key {
    labels[made.stitches[pass.stitch]] = Label { number: step + 1, toward: pass.to }
  }

  labels
}

// Whoever sews by the key never has to pass a thread under one that's already there.
pub proof fn key_is_stacked_as_sewn(made: Puzzle, sides: Sides, side: Side, early: Int, late: Int) {
  require 0 <= early < late < made.key.size

  spec stack = panel.stack(sides, side, key_labels(made))
  claim every one, first in stack {
    every other, second in stack {
      if first.stitch == made.stitches[made.key[early].stitch]
          and second.stitch == made.stitches[made.key[late].stitch] {
        one < other
      }
    }
  }
}

// Nor does the puzzle put one numbered thread over another with a higher number.
pub proof fn hints_are_stacked_as_sewn(
  made: Puzzle,
  sides: Sides,
  side: Side,
  early: Hint,
  late: Hint,
) {
  require made.hints.has(early), made.hints.has(late), early.step < late.step

  spec stack = panel.stack(sides, side, puzzle_labels(made))
  claim every one, first in stack {
    every other, second in stack {
      if first.stitch == made.stitches[early.stitch]
          and second.stitch == made.stitches[late.stitch] {
        one < other
      }
    }
  }
}

pub fn for_puzzle(made: Puzzle, level: Level, sides: Sides, title: Str) -> Drawing {
  proved require is_permutation(sides.grid.stitches, made.stitches),
    sides.grid.corner == made.corner
  claim before draw(labels: shown) { puzzle_labels(made) returned shown }
  claim draw returned result

  count = made.stitches.size
  rules: List<Text> = [
    "One thread sewed all {count} stitches, each just once. Number them from 1 to {count}. Only one route fits.",
    "A stitch runs from one dark hole to the next. There the needle goes through to the other side,",
    "so odd numbers are on the front and even numbers on the back. Mind the letters: the back is mirrored.",
    "Tip: the thread begins and ends where a hole has more stitches on the front than on the back.",
  ]
  var lines = List<Html>()
  for at, rule in rules { lines.push("<text y='{at * line_height}'>{rule}</text>\n") }

  last_baseline = rules.size * line_height
  lines.push(
    "<text class='level' y='{last_baseline}' font-weight='bold'>Level: {level.name}</text>\n"
  )
  warning = "Crossings are no clue: the thread on top may have been sewn first."
  lines.push("<text class='warning' x='{level_width}' y='{last_baseline}'>{warning}</text>\n")
  footer = Footer { lines, height: last_baseline + puzzle_bottom_border }
  draw(sides, title, puzzle_labels(made), footer)
}

pub fn for_key(made: Puzzle, sides: Sides, title: Str) -> Drawing {
  proved require is_permutation(sides.grid.stitches, made.stitches),
    sides.grid.corner == made.corner
  claim before draw(labels: shown) { key_labels(made) returned shown }
  claim draw returned result

  rows = made.key.size.ceil_div(content_width(sides) / list_column_width)
  var lines = List<Html>()
  for step, pass in made.key {
    (stitch, number) = (made.stitches[pass.stitch], step + 1)
    (x, y) = (step / rows * list_column_width, step % rows * line_height)
    lines.push("""
      <g class="step" transform="translate({x} {y})">
        <text x="24" text-anchor="end" font-weight="bold">{number}</text>
        <text x="34" font-style="italic" fill="{panel.thread_color(stitch.side)}">{stitch.side.name}</text>
        <text x="82">{pass.from.name()} → {pass.to.name()}</text>
      </g>\n
      """)
  }

  last_baseline = (rows - 1) * line_height
  footer = Footer { lines, height: last_baseline + key_bottom_border }
  draw(sides, "{title}: the key", key_labels(made), footer)
}

// What goes under the cloth. Its first baseline is at the origin, and its height reaches from there
// past all of its lines, to the drawing's bottom edge.
data Footer { lines: List<Html>, height: Int }

// Where the back goes, from the front. They're side by side unless the design is a long border.
fn back_offset(sides: Sides) -> (Int, Int) {
  (width, height) = (panel.width(sides), panel.height(sides))
  if width > 2 * height { (0, height + panel_gap) } else { (width + panel_gap, 0) }
}

fn content_width(sides: Sides) -> Int {
  max(back_offset(sides).0 + panel.width(sides), min_text_width)
}

// How much width to allow a letter, as a share of its size. The font is up to the viewer, so these
// are on the wide side.
fn letter_width(letter: Char) -> F64 {
  match letter {
    'A'..='Z' | 'm' | 'w' | '%' | '&' | '@' => 1.0
    ' '..='~' => 0.65
    else => 1.25
  }
}

// A long title is set smaller, to stay on the page.
fn size_to_fit(title: Str, room: Int) -> F64 {
  var width = 0.0
  for letter in title.chars { width += letter_width(letter) }
  if width * max_title_size <= F64(room) { max_title_size } else { F64(room) / width }
}

// A sheet before it's put on paper.
pub type Drawing { title: Text, pub readonly measures: Measures, shapes: Html }

fn draw(sides: Sides, title: Str, labels: Map<Stitch, Label>, footer: Footer) -> Drawing {
  claim every _, label in labels { result.measures.number_sizes.has(label.font_size()) }

  claim every size in result.measures.number_sizes {
    any _, label in labels { size == label.font_size() }
  }

  (back_x, back_y) = back_offset(sides)
  footer_y = heading_height + back_y + panel.height(sides) + margin
  (width, height) = (content_width(sides) + 2 * margin, footer_y + footer.height)
  title_size = size_to_fit(title, content_width(sides)).to_fixed(2)
  number_sizes = labels.map((_, label) => label.font_size())
  shapes: Html = """
    <text x="{margin}" y="68" font-size="{title_size}">{title}</text>
    <g transform="translate({margin} {heading_height})">
    {panel.draw(sides, :front, labels)}
    </g>
    <g transform="translate({margin + back_x} {heading_height + back_y})">
    {panel.draw(sides, :back, labels)}
    </g>
    <g class="footer" transform="translate({margin} {footer_y})">
    {footer.lines}</g>
    """
  Drawing { title, measures: Measures { width, height, number_sizes }, shapes }
}

// Puts a drawing on a page of true size. The viewer scales the inner svg to fit inside the margins,
// and shows nothing of it outside them.
pub fn page(drawing: Drawing, used: Paper) -> Text {
  whole = used.page_for(drawing.measures)
  room = whole.room()
  contents: Html = """
    <title>{drawing.title}</title>
    <rect width="{whole.width}" height="{whole.height}" fill="#fff"/>
    <svg x="{paper.margin}" y="{paper.margin}" width="{room.width}" height="{room.height}"
      viewBox="0 0 {drawing.measures.width} {drawing.measures.height}" preserveAspectRatio="xMidYMin meet"
      font-family="Georgia, 'Times New Roman', serif" font-size="18" fill="#33291f">
    {drawing.shapes}
    </svg>
    """

  // Without the @page rule, a browser would print on its usual paper, with margins of its own. An
  // Html can't have a style inside an svg, so this part is a Text, which escapes nothing.
  """
    <svg xmlns="http://www.w3.org/2000/svg" width="{whole.width}mm" height="{whole.height}mm"
      viewBox="0 0 {whole.width} {whole.height}">
    <style>@page \{ size: {whole.width}mm {whole.height}mm; margin: 0 }</style>
    {contents.xml()}
    </svg>\n
    """
}
