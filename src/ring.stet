// One ring of a polygon, and which of its sides it encloses.
import math { tau }

import ./arc { Arc }
import ./point { Point, side, side_when_nudged }
import ./polygon_error { Corner, Edge, PolygonError }
import ./position { Position, earth_radius }

// In meters. Between opposite points, every way is the shortest.
const nearest_to_opposite = 1.0

// As a share of half the globe.
const nearest_to_half = 1e-6

// Each arc starts where the one before it ends, and is the edge that has the same index.
pub type Ring { number: Int, pub readonly arcs: List<Arc>, pub readonly edges: List<Edge> }

pub fn Ring.new(number: Int, positions: [Position]) -> Ring fails PolygonError {
  corners = distinct_corners(number, positions)
  if corners.size < 3 { fail :too_few_corners(number) }

  var arcs = List<Arc>(), edges = List<Edge>(), seen = Map<Point, Corner>()
  for at, (from, corner) in corners {
    if seen.get(from) is some(first) { fail :comes_back(first, corner) }
    seen[from] = corner

    (to, next) = corners[(at + 1) % corners.size]
    (arc, edge) = (Arc(from, to), Edge { from: corner, to: next })
    if (arc.start + arc.end).length() * earth_radius < nearest_to_opposite {
      fail :opposite_points(edge)
    }

    arcs.push(arc)
    edges.push(edge)
  }

  Ring { number, arcs, edges }
}

// Leaves out a corner that's repeated at once, and a last one that repeats the first.
fn distinct_corners(ring: Int, positions: [Position]) -> List<(Point, Corner)> {
  var corners = List<(Point, Corner)>()
  for index, position in positions {
    corners.push((Point.toward(position.direction()), Corner { ring, index, position }))
  }

  corners.dedup_by(corner => corner.0)
  if corners.size > 1 and corners[0].0 == corners[corners.size - 1].0 { _ = corners.pop() }
  corners
}

// Says whether a place, once it's nudged, is on the ring's smaller side. The ring mustn't cross or
// touch itself.
pub fn Ring.encloses(self, place: Point) -> Bool fails PolygonError {
  // The area on the left is half the globe, less however much the ring turns left in all.
  turning = @turning()
  if turning.abs() <= nearest_to_half * tau { fail :half_the_globe(@number) }

  (before, after) = (@arcs[0], @arcs[1])
  is_corner_enclosed = is_left_at_corner(before, after) == (turning > 0.0)
  is_corner_enclosed != (@arcs.count(arc => arc.separates(after.from, place)) % 2 == 1)
}

// In radians, to the left.
fn Ring.turning(self) -> F64 {
  var total = 0.0
  for at, before in @arcs {
    after = @arcs[(at + 1) % @arcs.size]
    total += before.normal.cross(after.normal)
      .dot(after.start)
      .atan2(before.normal.dot(after.normal))
  }

  total
}

// Says whether the corner between two arcs is to their left, once it's nudged.
fn is_left_at_corner(before: Arc, after: Arc) -> Bool {
  corner = after.from
  is_left_of_before = side_when_nudged(before.from, corner, corner) > 0
  is_left_of_after = side_when_nudged(corner, after.to, corner) > 0
  if side(before.from, corner, after.to) > 0 {
    is_left_of_before and is_left_of_after
  } else {
    is_left_of_before or is_left_of_after
  }
}
