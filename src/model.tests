// A slow solver that's written from the spec's words, and calls none of the program's logic.
import ./cloth { Hole, Stitch }
import ./route { Hint }

// Every order in which one thread can sew all of the stitches and fit the hints. It may start at
// either end of any stitch, on either side.
pub fn orders(stitches: [Stitch], hints: [Hint]) -> List<List<Int>> {
  var found = List<List<Int>>()
  for hole in Set.of(stitches.flat_map(stitch => [stitch.first, stitch.last])) {
    var order = List<Int>()
    go_on(stitches, hints, hole, edit order, edit found)
  }

  found
}

fn go_on(
  stitches: [Stitch],
  hints: [Hint],
  needle: Hole,
  edit order: List<Int>,
  edit found: List<List<Int>>,
) {
  if order.size == stitches.size { found.push(order) }
  for id, stitch in stitches {
    if needle != stitch.first and needle != stitch.last { continue }
    if order.has(id) { continue }
    if order.last() is some(previous) and stitches[previous].side == stitch.side { continue }
    if hints.any(hint => (hint.stitch == id) != (hint.step == order.size)) { continue }
    order.push(id)
    other_end = if needle == stitch.first { stitch.last } else { stitch.first }
    go_on(stitches, hints, other_end, edit order, edit found)
    order.truncate(order.size - 1)
  }
}
