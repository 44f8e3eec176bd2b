// Checks which polygons are refused, and what the failure says.
import spherecells { Corner, Polygon, PolygonError, Position }

import ./helpers/rings { positions, refusal, ring }

fn far_off() -> List<Position> { ring([(-50, 10), (-50, 11), (-51, 10)]) }

expect Polygon([]) fails PolygonError.no_rings
expect refusal([]) == "a polygon needs a ring"

test "a ring needs three corners, not counting repeats" {
  few = each(
    ring([]),
    ring([(0, 0)]),
    ring([(0, 0), (1, 1), (0, 0)]),
    ring([(90, 0), (90, 9), (1, 1)]),
  )
  expect Polygon([few]) fails :too_few_corners(0)
  expect refusal([far_off(), few]) == "ring 1 has fewer than three corners"
  expect Polygon([ring([(0, 0), (0, 0), (1, 1), (1, 1), (1, 0), (0, 0), (0, 360)])]) succeeds
}

test "a ring can't come back to a corner, which is numbered as it was given" {
  eight = ring([(0, 0), (0, 0), (1, 1), (2, 0), (2, 2), (1, 1), (0, 2)])
  expect Polygon([far_off(), eight]) fails :comes_back(Corner { ring: 1, index: 2, .. }, _)
  expect refusal([far_off(), eight]) == "ring 1 comes back to corner 2 (1, 1) at corner 5"
}

test "an edge can't join opposite points" {
  expect refusal([ring([(0, 0), (0, 180), (45, 90)])])
    == "ring 0's edge from corner 0 (0, 0) to corner 1 (0, 180) joins opposite points of the globe"
  expect Polygon([ring([(90, 0), (0, 0), (-90, 0)])]) fails :opposite_points(_)

  // A meter is 9e-6 degrees.
  (start, top) = (Position(0.0, 0.0), Position(45.0, 90.0))
  expect Polygon([[start, Position(0.0, 180.0 - 8.9e-6), top]]) fails :opposite_points(_)
  expect Polygon([[start, Position(0.0, 180.0 - 9.1e-6), top]]) succeeds
}

test "a ring can't enclose half the globe, to within a millionth" {
  half = ring([(0, 0), (0, 120), (0, -120)])
  expect Polygon([half]) fails :half_the_globe(0)
  expect refusal([far_off(), half]) is some(text)
    and text.starts_with("ring 1 encloses half the globe")

  // Lifting one of four corners takes off twice its angle, and a millionth is 360e-6 degrees.
  rest = ring([(0, 90), (0, 180), (0, -90)])
  sign = each(1.0, -1.0)
  expect Polygon([[Position(sign * 179e-6, 0.0)].list() + rest]) fails :half_the_globe(0)
  expect Polygon([[Position(sign * 181e-6, 0.0)].list() + rest]) succeeds
}

test "edges can't cross, in one ring or two" {
  expect refusal([ring([(0, 0), (1, 1), (1, 0), (0, 1)])])
    == "ring 0's edge from corner 0 (0, 0) to corner 1 (1, 1) crosses "
      + "ring 0's edge from corner 2 (1, 0) to corner 3 (0, 1)"

  squares = [ring([(0, 0), (0, 2), (2, 2), (2, 0)]), ring([(1, 1), (1, 3), (3, 3), (3, 1)])]
  expect Polygon(squares) fails :edges_cross(_, _)
  expect refusal(squares)
    == "ring 0's edge from corner 1 (0, 2) to corner 2 (2, 2) crosses "
      + "ring 1's edge from corner 0 (1, 1) to corner 1 (1, 3)"
}

test "nor can they touch, except at a corner that both list" {
  square = ring([(0, 0), (0, 4), (4, 4), (4, 0)])
  expect Polygon([square, square]) fails :edges_touch(_, _)
  expect Polygon([square, ring([(0, 0), (0, 4), (-2, 2)])]) fails :edges_touch(_, _)
  expect Polygon([ring([(0, 10), (1, 10), (2, 10)])]) fails :edges_touch(_, _)
  expect refusal([square, ring([(0, 2), (1, 1), (1, 3)])]) is some(text)
    and text.starts_with(
      "ring 0's edge from corner 0 (0, 0) to corner 1 (0, 4) touches ring 1's edge"
    )

  // This corner is just over a micrometer from the equator.
  near = [Position(each(9.1e-12, -9.1e-12), 2.0)].list()
  side = if near[0].latitude > 0.0 { 1 } else { -1 }
  expect Polygon([square, near + ring([(side, 1), (side, 3)])]) succeeds
}

test "a very long edge can't be crossed or touched at its middle" {
  long = ring([(0, -85), (0, 85), (-10, 60)])
  expect Polygon([long, ring([(-85, 0), (85, 0), (0, 170)])]) fails :edges_cross(_, _)
  expect Polygon([long, ring([(-1, 0), (1, 0), (0, 170)])]) fails :edges_cross(_, _)
  expect Polygon([long, ring([(0, 0), (1, 1), (1, -1)])]) fails :edges_touch(_, _)
  expect Polygon([ring([(0, 0), (1, 1), (1, -1)]), long]) fails :edges_touch(_, _)
}

test "an area that's cut at the date line is refused, and is accepted as one ring" {
  halves = [
    ring([(0, 179), (0, 180), (1, 180), (1, 179)]),
    ring([(0, -180), (0, -179), (1, -179), (1, -180)]),
  ]
  expect Polygon(halves) fails :edges_touch(_, _)

  whole = Polygon([ring([(0, 179), (0, -179), (1, -179), (1, 179)])])
  expect whole.contains(Position(0.5, each(179.5, 180.0, -179.5)))
  expect not whole.contains(Position(0.5, 0.0))
}

test "so is one that's cut from the date line to a pole, and is accepted without the cut" {
  cut = ring([(-70, -180), (-70, -90), (-70, 0), (-70, 90), (-70, 180), (-90, 180), (-90, -180)])
  expect refusal([cut]) == "ring 0 comes back to corner 0 (-70, 180) at corner 4"

  cap = Polygon([cut[..4].list()])
  expect cap.contains(Position(-80.0, 180.0)) and not cap.contains(Position(-60.0, 180.0))
}

test "a ring with several faults is refused for the first along it" {
  loop_back = ring([(1, 1), (2, 0), (2, 2), (1, 1)])
  opposite = ring([(10, 20), (-10, -160)])
  crowded = positions([(5.0, 0.0), (5.0, 5e-13), (5.0, 1e-12)])
  last = ring([(-20, 5)])
  expect Polygon([loop_back + opposite + crowded + last]) fails :comes_back(_, _)
  expect Polygon([opposite + crowded + loop_back + last]) fails :opposite_points(_)
  expect Polygon([last + crowded + loop_back + opposite]) fails :edges_touch(_, _)

  // Its first corners are judged before any edge that leaves them.
  expect Polygon([crowded + loop_back + opposite + last]) fails :edges_touch(_, _)
}

test "edges that cross are found before a ring that encloses half the globe" {
  half = ring([(0, 0), (0, 120), (0, -120)])
  expect Polygon([half, ring([(10, 0), (11, 1), (11, 0), (10, 1)])]) fails :edges_cross(_, _)
}

// Half of its thin triangles cross the other half.
fn plaid(count: Int) -> List<List<Position>> {
  List.filled_by(count, k => {
    strip = [(-1, k), (count, k), (count, k + 1)]
    ring(strip.map(((a, b)) => if k % 2 == 0 { (a, b) } else { (b, a) }))
  })
}

// The larger plaid is refused while its border is still being indexed, and the smaller one after.
test "where many edges cross, the failure keeps naming the same two" {
  expect refusal(plaid(4))
    == "ring 0's edge from corner 0 (-1, 0) to corner 1 (4, 0) crosses "
      + "ring 1's edge from corner 2 (2, 4) to corner 0 (1, -1)"
  expect refusal(plaid(20))
    == "ring 8's edge from corner 2 (20, 9) to corner 0 (-1, 8) crosses "
      + "ring 19's edge from corner 2 (20, 20) to corner 0 (19, -1)"
}
