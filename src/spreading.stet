// Lays out both sides of the cloth, with its holes far enough apart to be true and legible.
import ./cloth { Hole, Side, Stitch }
import ./crossings
import ./geometry { Point }
import ./layout { Thread }
import ./legibility
import ./mending { Freedom }

// Lengths are in the picture's pixels.
const min_hem = 56
pub const label_radius = 12
pub const min_hole_gap = 88
pub const max_hole_gap = 320
const usual_grid_size = 528

// The stitches, on a grid of holes that are this far apart.
pub data Grid { corner: Hole, stitches: List<Stitch>, hole_gap: Int }

// The two sides, laid out to one scale.
pub type Sides {
  pub readonly grid: Grid,
  front: List<Thread>,
  back: List<Thread>,
  pub readonly hem: Int,  // From the outer holes to the cloth's edge.
}
  claim layout.shows_side(@front, @grid.stitches, :front, @grid.corner)
  claim layout.shows_side(@back, @grid.stitches, :back, @grid.corner)
  claim @grid.can_be_read(@front, :front) and @grid.can_be_read(@back, :back)
  claim crossings.are_true(@front) and crossings.are_true(@back)

// Returns none if the stitches are too crowded to draw both truly and clearly, even at the widest
// gap. Only tests vary `widest_gap`. No chart is known to be too crowded at `max_hole_gap`, so they
// pass `min_hole_gap`, which allows no spreading, to reach the code that deals with one that is.
pub fn Sides.new(corner: Hole, stitches: [Stitch], widest_gap: Int = max_hole_gap) -> Sides? {
  claim if result is some(sides) {
    sides.grid.corner == corner and is_permutation(sides.grid.stitches, stitches)
  }

  sorted = in_reading_order(stitches)
  gaps = hole_gaps(corner, widest_gap)
  spread_out(gaps.map(hole_gap => Grid { corner, stitches: sorted, hole_gap }))
}

// Nothing that's drawn from the sides can tell in what order their stitches were sewn.
pub proof fn order_is_forgotten(corner: Hole, one: [Stitch], other: [Stitch], widest_gap: Int) {
  require is_permutation(one, other), widest_gap >= min_hole_gap
  claim identical(Sides(corner, one, widest_gap), Sides(corner, other, widest_gap))

  prove in_reading_order(one) == in_reading_order(other)
}

pub fn Sides.threads(self, side: Side) -> [Thread] {
  claim layout.shows_side(result, @grid.stitches, side, @grid.corner)

  match side {
    :front => @front
    :back => @back
  }
}

fn in_reading_order(stitches: [Stitch]) -> List<Stitch> {
  stitches.sorted_by(stitch => (stitch.first, stitch.last, stitch.side is :back))
}

// A small grid is spread out to fill the page, and a crowded one until it can be read.
fn hole_gaps(corner: Hole, widest_gap: Int) -> List<Int> {
  require widest_gap >= min_hole_gap

  filling_gap = usual_grid_size / Int(max(corner.row, corner.column))
  var gap = filling_gap.clamp(min_hole_gap, widest_gap), gaps = List<Int>()
  loop {
    gaps.push(gap)
    if gap == widest_gap { return gaps }
    gap = min(gap * 9 / 8, widest_gap)
  }
}

// Only a drawing that's legible and yet untrue is mended. To mend a crowded one too would change
// which back a seed gives.
fn spread_out(grids: [Grid]) -> Sides? {
  claim if result is some(sides) { grids.has(sides.grid) }

  usual = try first_that_works(grids, grid => grid.draft(mend: none))
  usual.if_true()
    else first_that_works(grids, grid => grid.draft(mend: :between_holes)?.if_true())
    else first_that_works(grids, grid => grid.draft(mend: :around_holes)?.if_true())
}

// Stops at the first grid that gives a result, since each try may be slow.
fn first_that_works<T>(grids: [Grid], attempt: fn(Grid) -> T?) -> T? {
  for grid in grids {
    if take attempt(grid) is some(found) { return found }
  }

  none
}

// Two sides that can be read, but whose threads may not cross as they do on the cloth.
type Draft { grid: Grid, front: List<Thread>, back: List<Thread> }
  claim layout.shows_side(@front, @grid.stitches, :front, @grid.corner)
  claim layout.shows_side(@back, @grid.stitches, :back, @grid.corner)
  claim @grid.can_be_read(@front, :front) and @grid.can_be_read(@back, :back)

// A chart's stitches are all drawn straight, so only the back can need mending.
fn Grid.draft(self, mend: Freedom?) -> Draft? {
  claim if result is some(draft) { draft.grid == self }

  front = try @legible_threads(:front, mend: none)
  back = try @legible_threads(:back, mend)
  Draft { grid: self, front, back }
}

fn Grid.legible_threads(self, side: Side, mend: Freedom?) -> List<Thread>? {
  claim if result is some(laid) {
    layout.shows_side(laid, @stitches, side, @corner) and @can_be_read(laid, side)
  }

  radius = @in_gaps(label_radius)
  laid = match mend {
    none => layout.threads(@stitches, side, @corner, radius)
    some(freedom) => mending.threads(@stitches, side, @corner, radius, freedom)
  }

  if @can_be_read(laid, side) { laid } else { none }
}

fn Grid.can_be_read(self, laid: [Thread], side: Side) -> Bool {
  legibility.is_legible(laid, @holes_in_use(side), @in_gaps(label_radius))
}

pub fn Grid.holes_in_use(self, side: Side) -> List<Point> {
  layout.holes_in_use(@stitches, side, @corner)
}

fn Grid.in_gaps(self, pixels: Int) -> F64 { F64(pixels) / F64(@hole_gap) }

// Returns none if the threads don't cross as they do on the cloth.
fn Draft.if_true(self) -> Sides? {
  claim if result is some(sides) { sides.grid == @grid }

  if not (crossings.are_true(@front) and crossings.are_true(@back)) { return none }
  Sides { grid: @grid, front: @front, back: @back, hem: @hem() }
}

// A bowed thread may swing out past the outer holes.
fn Draft.hem(self) -> Int {
  var swing = 0.0
  for thread in @front + @back {
    swing = max(swing, thread.curve.bow.abs() * F64(@grid.hole_gap))
  }

  min_hem + (swing.ceil().to_int() else panic("bows are small"))
}
