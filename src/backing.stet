// Adds back stitches to a design, by choosing the order and direction of its front stitches.
//
// A path is the list of holes that the needle goes through. Holes 0 and 1 are the ends of the first
// front stitch, 1 and 2 are the ends of the first back stitch, and so on.
import random
import ./cloth { Design, Hole, Stitch, max_holes_across }
import ./geometry { Point, hole_clearance }

// Returns a path that sews the design, with a back that's short, easy to read and needs few hints.
// Each later draft cares half as much about hints, which tends to make an easier puzzle.
pub fn plan(design: Design, seed: Int, draft: Size = 0) -> List<Hole> {
  claim result.size % 2 == 0

  var path = first_path(design), rng = random.stream(seed, draft)
  tidy(edit path, back_costs(design), 0.5.pow(F64(draft)), edit rng)
  path
}

// Any design can be sewn this way, however untidily. Each stitch is sewn from its last hole to its
// first, in the order of their last holes. So every back stitch leads to a later hole, and only
// those that lead to the same hole could repeat each other.
fn first_path(design: Design) -> List<Hole> {
  var path = List<Hole>()
  sorted = design.stitches.sorted_by(stitch => stitch.last)
  for fan in sorted.chunks_by(stitch => stitch.last) {
    // A stitch that returns to where the needle came from goes last, to avoid that repeat.
    came_from = path.last()
    for stitch in fan.sorted_by(stitch => stitch.first == came_from) {
      path.extend([stitch.last, stitch.first])
    }
  }

  path
}

// A back that copies the front makes a dull puzzle, and a stitch that runs over a hole is hard to
// read. Each costs as much as this much more thread.
const copy_penalty = 2.5
const graze_penalty = 12.0

// The cost of a back stitch between each two of the design's holes, in either order.
fn back_costs(design: Design) -> Map<(Hole, Hole), F64> {
  holes = Set.of(design.stitches.flat_map(stitch => [stitch.first, stitch.last]))
  var costs = Map<(Hole, Hole), F64>()
  for from in holes {
    for to in holes {
      if from == to { continue }
      (start, end) = (Point.of(from), Point.of(to))
      grazed = holes.count(hole => {
        hole != from
          and hole != to
          and Point.of(hole).distance_to_segment(start, end) < hole_clearance
      })

      var cost = start.distance(end).pow(1.5) + graze_penalty * F64(grazed)
      if design.stitches.has(Stitch.between(:front, from, to)) { cost += copy_penalty }
      costs[(from, to)] = cost
    }
  }

  costs
}

const tries_per_pair = 100
const first_temperature = 3.0
const last_temperature = 0.1

// Simulated annealing, whose one move is to sew a run of front stitches backward.
fn tidy(
  edit path: List<Hole>,
  costs: Map<(Hole, Hole), F64>,
  loop_weight: F64,
  edit rng: random.Rng,
) {
  front_count = path.size / 2
  tries = tries_per_pair * front_count * front_count
  var loops = cost_of_loops(path)
  for done in 0..tries {
    (one, other) = (rng.below(front_count), rng.below(front_count))
    (start, end) = (2 * min(one, other), 2 * max(one, other) + 2)
    temperature =
      first_temperature * (last_temperature / first_temperature).pow(F64(done) / F64(tries))

    joins = cost_of_joins(path, start, end, costs) else panic("the path can always be sewn")
    path[start..end].reverse()
    if cost_of_joins(path, start, end, costs) is some(new_joins) {
      new_loops = cost_of_loops(path)
      saving = joins - new_joins + loop_weight * (loops - new_loops)
      if rng.float() < (saving / temperature).exp() {
        loops = new_loops
        continue
      }
    }

    path[start..end].reverse()
  }
}

// The cost of the back stitches just before and after `path[start..end]`. It's none if one of them
// stays in one hole, which would undo the stitch before it, or lies on top of another.
fn cost_of_joins(path: [Hole], start: Int, end: Int, costs: Map<(Hole, Hole), F64>) -> F64? {
  var total = 0.0
  for join in [start, end] {
    if join == 0 or join == path.size { continue }
    (from, to) = (path[join - 1], path[join])
    total += try costs.get((from, to))
    for other in 2..path.size by 2 {
      ends = (path[other - 1], path[other])
      if other != join and (ends == (from, to) or ends == (to, from)) { return none }
    }
  }

  total
}

// Where the needle comes back to a hole, it has sewn a loop. One with an odd number of stitches can
// always be sewn backward, and an even one can often be sewn at another time. A short loop takes a
// hint of its own to rule that out, while many long ones can share a hint.
const odd_loop_penalty = 30.0
const even_loop_penalty = 10.0

fn cost_of_loops(path: [Hole]) -> F64 {
  // When the needle last came up through each hole, and when it last went down.
  var visits: [[[u8?; 2]; max_holes_across]; max_holes_across] =
    [[[none; 2]; max_holes_across]; max_holes_across]
  var total = 0.0
  for at, hole in path {
    edit last = visits[hole.row][hole.column]
    if last[at % 2] is some(earlier) { total += even_loop_penalty / F64(at - earlier) }
    if last[1 - at % 2] is some(earlier) { total += odd_loop_penalty / F64(at - earlier) }
    last[at % 2] = u8(at)
  }

  total
}
