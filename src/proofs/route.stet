// What follows from a key that starts and ends on the front.
part of route

// The key starts and ends on the front, so the back has one stitch fewer. A route that started
// there would need one more.
pub proof fn routes_start_on_front(stitches: [Stitch], key: [Pass], other: [Pass]) {
  require is_route(stitches, key), key.size % 2 == 1
  claim is_route_from_either_side(stitches, other) == is_route(stitches, other)

  if not is_route_from_either_side(stitches, other) { return }
  first_side = stitches[other[0].stitch].side
  prove every step in 0..other.size {
    (stitches[other[step].stitch].side == first_side) == (step % 2 == 0)
  }

  if first_side is :back {
    backs = key.size / 2
    key_steps = range_list(0, backs + 1).map(at => step_of(key, other[2 * at].stitch))

    // Those are all back stitches, and the key has too few odd steps to sew them at.
    prove every step in key_steps { 0 <= step < key.size and step % 2 == 1 }
    pigeonhole_in_range(key_steps, step => step / 2, 0, backs)
  }
}

spec fn step_of(route: [Pass], stitch: Int) -> Int {
  claim if sews(route, stitch) { 0 <= result < route.size and route[result].stitch == stitch }

  route.find_where(pass => pass.stitch == stitch) else route.size
}

// Each back stitch runs from the end of one front stitch to the start of another.
pub proof fn back_stays_inside(stitches: [Stitch], key: [Pass], corner: Hole) {
  require is_route(stitches, key), key.size % 2 == 1
  require every stitch in stitches { stitch.side is :back or stitch.is_inside(corner) }
  claim cloth.are_inside(stitches, corner)

  prove every id in 0..stitches.size { stitches[id].is_inside(corner) }
}
