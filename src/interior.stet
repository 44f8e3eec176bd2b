// Which of its two sides a ring encloses.
import math { tau }

import ./arc { Arc }
import ./point { Point, side, side_when_nudged }
import ./polygon_error { PolygonError }
import ./ring { Ring }

// As a share of half the globe.
const nearest_to_half = 1e-6

// A ring's smaller side.
//
// A ring may make a tiny loop at a joint, which would spoil the sum of its turns. So `arcs` go
// straight from each link's start to the next one's, and `slivers` are the thin triangles between
// those and the real ring.
pub type Interior { arcs: List<Arc>, slivers: List<[Point; 3]>, is_on_the_left: Bool }

// Fails if neither side is the smaller. The ring mustn't cross or touch itself.
pub fn Interior.new(ring: Ring) -> Interior fails PolygonError {
  var arcs = List<Arc>(), slivers = List<[Point; 3]>()
  for at, link in ring.links {
    next = ring.start_after(at)
    if link.arc.to == next {
      arcs.push(link.arc)
    } else {
      arcs.push(Arc(link.arc.from, next))
      slivers.push([link.arc.from, link.arc.to, next])
    }
  }

  // The area on the left is half the globe, less however much the ring turns left in all.
  turning = turning_of(arcs)
  if turning.abs() <= nearest_to_half * tau { fail :half_the_globe(ring.number) }

  Interior { arcs, slivers, is_on_the_left: turning > 0.0 }
}

// Says whether it has a place, once that's nudged. It starts from one of its own corners, and each
// arc on the way to the place changes the answer, as does each sliver that the place is in.
pub fn Interior.has(self, place: Point) -> Bool {
  (before, after) = (@arcs[0], @arcs[1])
  has_corner = is_left_at_corner(before, after) == @is_on_the_left
  changes = @arcs.count(arc => arc.separates(after.from, place))
    + @slivers.count(sliver => is_in_triangle(sliver, place))
  has_corner != (changes % 2 == 1)
}

// The place is nudged, so a flat triangle never has it.
fn is_in_triangle(corners: [Point; 3], place: Point) -> Bool {
  [a, b, c] = corners
  turn = side(a, b, c)
  turn != 0
    and [(a, b), (b, c), (c, a)].all(((from, to)) => side_when_nudged(from, to, place) == turn)
}

// In radians, to the left.
fn turning_of(arcs: [Arc]) -> F64 {
  var total = 0.0
  for at, before in arcs {
    after = arcs[(at + 1) % arcs.size]
    total += before.normal.cross(after.normal)
      .dot(after.start)
      .atan2(before.normal.dot(after.normal))
  }

  total
}

// Says whether the corner between two arcs is to their left, once it's nudged.
fn is_left_at_corner(before: Arc, after: Arc) -> Bool {
  corner = after.from
  is_left_of_before = side_when_nudged(before.from, corner, corner) > 0
  is_left_of_after = side_when_nudged(corner, after.to, corner) > 0
  if side(before.from, corner, after.to) > 0 {
    is_left_of_before and is_left_of_after
  } else {
    is_left_of_before or is_left_of_after
  }
}
