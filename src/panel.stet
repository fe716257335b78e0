// Draws either side of the cloth, as SVG.
import markup
import ./cloth { Hole, Side, Stitch, column_letter }
import ./crossings
import ./geometry { Curve, Point }
import ./layout { Thread, seen_at }
import ./legibility
import ./mending

// Lengths are in the picture's pixels.
const min_hem = 56
const caption_height = 36
const label_radius = 12
const min_hole_gap = 88
pub const max_hole_gap = 320
const usual_grid_size = 528

// The two sides, laid out to one scale.
pub type Panel {
  pub readonly corner: Hole,
  pub readonly stitches: List<Stitch>,
  front: List<Thread>,
  back: List<Thread>,
  hole_gap: Int,
  hem: Int,  // From the outer holes to the cloth's edge.
}
  claim layout.shows_side(@front, @stitches, :front, @corner)
  claim layout.shows_side(@back, @stitches, :back, @corner)
  claim can_be_read(@front, @stitches, :front, @corner, @hole_gap)
  claim can_be_read(@back, @stitches, :back, @corner, @hole_gap)
  claim crossings.are_true(@front) and crossings.are_true(@back)

// Returns none if the stitches are too crowded to draw both truly and clearly, even at the widest
// gap.
pub fn Panel.new(corner: Hole, stitches: [Stitch], widest_gap: Int = max_hole_gap) -> Panel? {
  claim if result is some(panel) {
    panel.corner == corner and is_permutation(panel.stitches, stitches)
  }

  spread_out(corner, in_reading_order(stitches), widest_gap)
}

// Nothing that's drawn from a panel can tell in what order its stitches were sewn.
pub proof fn order_is_forgotten(corner: Hole, one: [Stitch], other: [Stitch], widest_gap: Int) {
  require is_permutation(one, other), widest_gap >= min_hole_gap
  claim identical(Panel(corner, one, widest_gap), Panel(corner, other, widest_gap))

  prove in_reading_order(one) == in_reading_order(other)
}

fn in_reading_order(stitches: [Stitch]) -> List<Stitch> {
  stitches.sorted_by(stitch => (stitch.first, stitch.last, stitch.side is :back))
}

// A small grid is spread out to fill the page, and a crowded one until it can be read.
fn hole_gaps(corner: Hole, widest_gap: Int) -> List<Int> {
  require widest_gap >= min_hole_gap

  filling_gap = usual_grid_size / Int(max(corner.row, corner.column))
  var gap = filling_gap.clamp(min_hole_gap, widest_gap), gaps = List<Int>()
  loop {
    gaps.push(gap)
    if gap == widest_gap { return gaps }
    gap = min(gap * 9 / 8, widest_gap)
  }
}

// Only a drawing that's legible and yet untrue is mended. To mend a crowded one too would change
// which back a seed gives.
fn spread_out(corner: Hole, stitches: [Stitch], widest_gap: Int) -> Panel? {
  require widest_gap >= min_hole_gap
  claim if result is some(panel) { panel.corner == corner and panel.stitches == stitches }

  gaps = hole_gaps(corner, widest_gap)
  for hole_gap in gaps {
    front = layout.threads(stitches, :front, corner, in_gaps(label_radius, hole_gap))
    back = layout.threads(stitches, :back, corner, in_gaps(label_radius, hole_gap))
    if can_be_read(front, stitches, :front, corner, hole_gap)
        and can_be_read(back, stitches, :back, corner, hole_gap) {
      return true_panel(corner, stitches, front, back, hole_gap)
        else mended(corner, stitches, gaps, :between_holes)
        else mended(corner, stitches, gaps, :around_holes)
    }
  }

  none
}

// A chart's stitches are all drawn straight, so only the back can need mending.
fn mended(corner: Hole, stitches: [Stitch], gaps: [Int], freedom: mending.Freedom) -> Panel? {
  claim if result is some(panel) { panel.corner == corner and panel.stitches == stitches }

  for hole_gap in gaps {
    front = layout.threads(stitches, :front, corner, in_gaps(label_radius, hole_gap))
    if not can_be_read(front, stitches, :front, corner, hole_gap) { continue }
    back = mending.threads(stitches, :back, corner, in_gaps(label_radius, hole_gap), freedom)
    if not can_be_read(back, stitches, :back, corner, hole_gap) { continue }
    return true_panel(corner, stitches, front, back, hole_gap) else continue
  }

  none
}

// Returns none if the threads don't cross as they do on the cloth.
fn true_panel(
  corner: Hole,
  stitches: [Stitch],
  front: [Thread],
  back: [Thread],
  hole_gap: Int,
) -> Panel? {
  proved require layout.shows_side(front, stitches, :front, corner)
  proved require layout.shows_side(back, stitches, :back, corner)
  proved require can_be_read(front, stitches, :front, corner, hole_gap)
  proved require can_be_read(back, stitches, :back, corner, hole_gap)
  claim if result is some(panel) { panel.corner == corner and panel.stitches == stitches }

  if not (crossings.are_true(front) and crossings.are_true(back)) { return none }
  Panel { corner, stitches, hem: hem_for(front + back, hole_gap), front, back, hole_gap }
}

fn can_be_read(
  laid: [Thread],
  stitches: [Stitch],
  side: Side,
  corner: Hole,
  hole_gap: Int,
) -> Bool {
  holes = layout.holes_in_use(stitches, side, corner)
  legibility.is_legible(laid, holes, in_gaps(label_radius, hole_gap))
}

fn in_gaps(pixels: Int, hole_gap: Int) -> F64 { F64(pixels) / F64(hole_gap) }

// A bowed thread may swing out past the outer holes.
fn hem_for(threads: [Thread], hole_gap: Int) -> Int {
  var swing = 0.0
  for thread in threads { swing = max(swing, thread.curve.bow.abs() * F64(hole_gap)) }
  min_hem + (swing.ceil().to_int() else panic("bows are small"))
}

pub fn Panel.width(self) -> Int { Int(@corner.column) * @hole_gap + 2 * @hem }
pub fn Panel.height(self) -> Int { caption_height + Int(@corner.row) * @hole_gap + 2 * @hem }

fn Panel.pixels(self, gaps: F64) -> Text { (gaps * F64(@hole_gap)).to_fixed(1) }
fn Panel.pair(self, point: Point) -> Text { "{@pixels(point.x)} {@pixels(point.y)}" }

fn Panel.threads(self, side: Side) -> [Thread] {
  claim layout.shows_side(result, @stitches, side, @corner)

  match side {
    :front => @front
    :back => @back
  }
}

pub table thread_color(side: Side) -> Str {
  :front => "#b5283c"
  :back  => "#2c5f94"
}

table caption(side: Side) -> Str {
  :front => "Front"
  :back  => "Back, turned over"
}

table cloth_color(side: Side) -> Str {
  :front => "#fbf5e6"
  :back  => "#f1ede3"
}

// A number to print on a stitch. In the key, it also points to the hole where the stitch ends.
pub data Label { number: Int, toward: Hole? = none }

// The font size and baseline of its number. Three digits are set smaller, to stay inside the ring.
pub fn Label.size_and_baseline(self) -> (Int, Int) {
  if @number < 100 { (14, 5) } else { (11, 4) }
}

// One side's threads, from the lowest to the top. A later stitch lies over an earlier one, but only
// the labels can say which that is, so a crossing tells no more than the sheet's numbers do.
pub fn Panel.stack(self, side: Side, labels: Map<Stitch, Label>) -> List<Thread> {
  claim layout.shows_side(result, @stitches, side, @corner)
  claim every upper in 0..result.size {
    every lower in 0..upper {
      if labels.get(result[lower].stitch) is some(under)
          and labels.get(result[upper].stitch) is some(over) {
        under.number <= over.number
      }
    }
  }

  stand_in = lowest_unprinted(side, labels)
  @threads(side).sorted_by(thread => labels.get(thread.stitch)?.number else stand_in)
}

// An unnumbered thread lies as if it had this number, and so over any that's plainly earlier.
fn lowest_unprinted(side: Side, labels: Map<Stitch, Label>) -> Int {
  var number = if side is :front { 1 } else { 2 }
  while labels.any((_, label) => label.number == number) { number += 2 }
  number
}

// The panel's top left corner is at the origin.
pub fn Panel.draw(self, side: Side, labels: Map<Stitch, Label>) -> Html {
  claim Panel.stack(self, side, labels) returned _

  threads = @threads(side)
  strands = @stack(side, labels).map(thread => @strand(thread.curve, thread_color(side)))
  badges =
    threads.filter_map(thread => labels.get(thread.stitch).map(label => @badge(thread, label)))
  """
    <text y="22" font-size="22" font-style="italic" fill="{thread_color(side)}">{caption(side)}</text>
    <rect y="{caption_height}" width="{@width()}" height="{@height() - caption_height}"
      rx="10" fill="{cloth_color(side)}" stroke="#cdbf9f" stroke-width="1.5"/>
    <g class="{side.name}" transform="translate({@hem} {caption_height + @hem})"
      font-family="Helvetica, Arial, sans-serif" text-anchor="middle">
    {@coordinates(side)}{@grid()}{strands}{@holes(side)}{badges}</g>
    """
}

fn Panel.coordinates(self, side: Side) -> Html {
  var names = List<Html>()
  for column in 0..=@corner.column {
    x = @pixels(seen_at(Hole { row: 0, column }, side, @corner).x)
    names.push("<text class='column' x='{x}' y='{24 - @hem}'>{column_letter(column)}</text>\n")
  }

  for row in 0..=Int(@corner.row) {
    names.push("<text class='row' x='{18 - @hem}' y='{row * @hole_gap}' dy='5'>{row + 1}</text>\n")
  }

  "<g fill='#6b5d40' font-size='16'>\n{names}</g>\n"
}

fn Panel.grid(self) -> Html {
  var dots = List<Html>()
  for row in 0..=Int(@corner.row) {
    for column in 0..=Int(@corner.column) {
      dots.push("<circle cx='{column * @hole_gap}' cy='{row * @hole_gap}' r='2.5'/>\n")
    }
  }

  "<g fill='#cdbf9f'>\n{dots}</g>\n"
}

// The holes that are in use go over the threads, so that two stitches in a line don't look like
// one.
fn Panel.holes(self, side: Side) -> Html {
  var dots = List<Html>()
  for at in layout.holes_in_use(@stitches, side, @corner) {
    dots.push("<circle cx='{@pixels(at.x)}' cy='{@pixels(at.y)}' r='6.5'/>\n")
  }

  "<g stroke='#fff' stroke-width='2.5'>\n{dots}</g>\n"
}

// The pale dashes suggest the thread's twist.
fn Panel.strand(self, curve: Curve, color: Str) -> Html {
  line = "M {@pair(curve.start)} Q {@pair(curve.control())} {@pair(curve.end)}"
  """
    <g class="stitch" fill="none" stroke-linecap="round">
      <path d="{line}" stroke="#fffdf7" stroke-width="9"/>
      <path d="{line}" stroke="{color}" stroke-width="6"/>
      <path d="{line}" stroke="#fff" stroke-opacity="0.3" stroke-width="1.6" stroke-dasharray="5 6"/>
    </g>\n
    """
}

fn Panel.badge(self, thread: Thread, label: Label) -> Html {
  color = thread_color(thread.stitch.side)
  (size, baseline) = label.size_and_baseline()
  arrow: Html = if label.toward is some(hole) { arrowhead(thread, hole, color) } else { "" }
  """
    <g class="number" transform="translate({@pixels(thread.label().x)} {@pixels(thread.label().y)})">
      {arrow}<circle r="{label_radius}" fill="#fff" stroke="{color}" stroke-width="2"/>
      <text y="{baseline}" font-size="{size}" font-weight="bold">{label.number}</text>
    </g>\n
    """
}

fn arrowhead(thread: Thread, toward: Hole, color: Str) -> Html {
  turn = if toward == thread.stitch.last { 0.0 } else { 180.0 }
  degrees = (thread.curve.heading(thread.label_share) + turn).to_fixed(1)
  "<path d='M 6 -11 L 23 0 L 6 11 Z' transform='rotate({degrees})' fill='{color}'/>"
}
