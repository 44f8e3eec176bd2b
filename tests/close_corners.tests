// Checks rings in which two corners that follow one another are only a rounding error apart.
import math { tau }
import random
import spherecells { Polygon, Position }

import ../src/samples { jittered }
import ./helpers/drawings { Sheet, blurred, scribble, tidy_scribble }
import ./helpers/plain
import ./helpers/rings { positions, refusal, ring, shuffled }

test "a ring that's drawn with sines and cosines closes, wherever it starts" {
  corners = List.filled_by(65, k => {
    t = tau * F64(k) / 64.0
    Position(-1.83 + 5.0 * t.sin(), 102.63 + 5.0 * t.cos())
  })

  expect corners[0] == Position(-1.83, 107.63)
  expect corners[64] == Position(-1.830_000_000_000_001_4, 107.63)
  for start in 0..65 {
    turned = corners[start..] + corners[..start]
    for polygon in [Polygon([turned]), Polygon([turned.reversed()])] {
      expect polygon.contains(Position(-1.83, 102.63)) and polygon.contains(Position(-1.83, 107.62))
      expect not polygon.contains(Position(-1.83, 107.64))
    }
  }
}

test "so does one whose last longitude is a turn more than its first" {
  polygon = Polygon([positions([(10.0, -9.9), (10.0, -8.0), (12.0, -9.0), (10.0, 350.1)])])
  expect polygon.contains(Position(11.0, -9.0)) and not polygon.contains(Position(11.0, -9.9))
}

test "such a ring is still refused for any other fault" {
  line = positions([(10.0, -9.9), (10.0, -8.0), (10.0, 350.1)])
  expect Polygon([line]) fails :too_few_corners(0)

  bow = positions([(0.0, 0.0), (1.0, 1.0), (1.0, 0.0), (0.0, 1.0), (0.0, 1e-13)])
  expect Polygon([bow]) fails :edges_cross(_, _)
}

test "close corners never decide whether a drawing is refused" (sheet: Sheet, seed: u64) {
  var rng = random.new(seed)
  for _ in 0..20 {
    drawing = scribble(edit rng)
    expect (refusal(blurred(sheet.rings(drawing), edit rng)) is none) == drawings.is_tidy(drawing)
  }
}

test "nor what it contains, from a micrometer off its border" (sheet: Sheet, seed: u64) {
  var rng = random.new(seed)
  rings = sheet.rings(tidy_scribble(edit rng))
  (sharp, polygon) = (Polygon(rings), Polygon(blurred(rings, edit rng)))

  // The largest sheet has edges of 173 degrees, whose middles move 17 times as far as their ends.
  closest = if sheet.halvings == 0 { 2e-6 } else { 1e-6 }
  for meters in [closest, -closest, 1e-4, -1e-4] {
    for place in beside_edges(rings, meters) {
      expect polygon.contains(place) == sharp.contains(place)
      expect not polygon.contains(plain.antipode(place))
    }
  }
}

// Returns a place this far to the right of each edge's middle.
fn beside_edges(rings: [List<Position>], meters: F64) -> List<Position> {
  rings.flat_map(corners => List.filled_by(corners.size, at => {
    (from, to) = (corners[at], corners[(at + 1) % corners.size])
    middle = plain.travel(from, plain.bearing(from, to), from.distance_to(to) / 2.0)
    plain.travel(middle, plain.bearing(middle, to) + tau / 4.0, meters)
  }))
}

// Leaving out one of two close corners would change the answers for some of these.
fn on_the_border(rings: [List<Position>]) -> List<Position> {
  (rings.flat_map(corners => corners) + beside_edges(rings, 0.0)).flat_map(jittered)
}

test "how such a polygon is written changes no answer" (sheet: Sheet, seed: u64) {
  var rng = random.new(seed)
  rings = blurred(sheet.rings(tidy_scribble(edit rng)), edit rng)
  (one, other) = (Polygon(rings), Polygon(shuffled(rings, edit rng)))
  for place in on_the_border(rings) { expect one.contains(place) == other.contains(place) }
}

test "a place on its border is in it, or else in the frame around it" (sheet: Sheet, seed: u64) {
  var rng = random.new(seed)
  holes = blurred(sheet.rings(tidy_scribble(edit rng)), edit rng)
  frame = sheet.rings([[(-4, -4), (4, -4), (4, 4), (-4, 4)]])
  (outer, inner) = (Polygon(frame + holes), Polygon(shuffled(holes, edit rng)))
  for place in on_the_border(holes) { expect outer.contains(place) != inner.contains(place) }
}

// Two of the four squares share the short edge, and the other two list one end of it each.
test "a place is in just one of four squares that meet at close corners" (sheet: Sheet, seed: u64) {
  var rng = random.new(seed)
  rim = sheet.rings([[(0, 1), (1, 1), (1, 0), (1, -1), (0, -1), (-1, -1), (-1, 0), (-1, 1)]])[0]
  low = sheet.place(0.0, 0.0)
  high = plain.travel(low, plain.bearing(low, rim[1]), 2e-8 + 8e-8 * rng.float())
  rings: List<List<Position>> = [
    [rim[0], rim[1], rim[2], high],
    [rim[2], rim[3], rim[4], low, high],
    [rim[4], rim[5], rim[6], low],
    [rim[6], rim[7], rim[0], high, low],
  ]
  squares = shuffled(rings, edit rng).map(corners => Polygon([corners]))
  for place in on_the_border([0, 2, 4, 6].map(at => [low, high, rim[at]].list())) {
    if rim.any(corner => corner.distance_to(place) < 1e-6) { continue }
    expect squares.count(square => square.contains(place)) == 1
  }
}

// A micrometer is 9e-12 degrees.
test "corners are too far apart at a fifth of a micrometer, and three are too many" {
  start = (0.0, 0.0)
  rest = ring([(0, 1), (1, 0)])
  expect Polygon([positions([start, (0.0, 9e-13)]) + rest]) succeeds
  expect Polygon([positions([start, (0.0, 18e-13)]) + rest]) fails :edges_touch(_, _)

  three = positions([start, (0.0, 9e-13), (0.0, 18e-13)]) + rest
  at = each(0..5)
  expect Polygon([three[at..] + three[..at]]) fails :edges_touch(_, _)
}

test "a ring can't come back to either of two close corners" {
  pair = positions([(1.0, 1.0), (1.0, 1.000_000_000_000_1)])
  eight = ring([(0, 0)]) + pair + ring([(2, 0), (2, 2)]) + [pair[each(0, 1)]] + ring([(0, 2)])
  expect Polygon([eight]) fails :comes_back(_, _)
}

test "another ring may meet a ring at either of them" {
  pair = positions([(1.0, 1.0), (1.0, 1.000_000_000_000_5)])
  below = ring([(0, 0)]) + pair + ring([(0, 2)])
  polygon = Polygon([below, [pair[each(0, 1)]].list() + ring([(2, 2), (2, 0)])])
  expect polygon.contains(Position(0.5, 1.0)) and polygon.contains(Position(1.5, 1.0))
  expect not polygon.contains(Position(1.0, 0.5))
}

// This edge is nearly half a turn, so its middle moves by millimeters.
test "an edge runs from the one of two close corners that it was given" {
  (pair, rest) = (positions([(0.0, 0.0), (5e-13, 0.0)]), positions([(0.0, 179.999), (-45.0, 90.0)]))
  (given, swapped) = (Polygon([pair + rest]), Polygon([pair.reversed() + rest]))
  expect given.contains(Position(1e-8, 90.0)) and not swapped.contains(Position(1e-8, 90.0))
  for polygon in [given, swapped] {
    expect polygon.contains(Position(-1e-8, 90.0)) and not polygon.contains(Position(1e-7, 90.0))
  }
}

test "a very long edge may end at close corners, but not pass through them" {
  long = positions([(0.0, -85.0), (5e-13, -85.0), (5e-13, 85.0), (0.0, 85.0), (-10.0, 60.0)])
  polygon = Polygon([long])
  expect polygon.contains(Position(-1.0, 0.0)) and not polygon.contains(Position(1.0, 0.0))

  tip = positions([(0.0, 0.0), (0.0, 5e-13), (1.0, 1.0), (1.0, -1.0)])
  expect Polygon([
    ring([(0, -85), (0, 85), (-10, 60)]),
    each(tip, tip.reversed()),
  ]) fails :edges_touch(_, _)
}
