// One ring of a polygon, and which of its sides it encloses.
import math { tau }
import vectors { Vec3, vec3 }

import ./arc { Arc }
import ./link { Joint, Link }
import ./point { Point, side, side_when_nudged }
import ./polygon_error { Corner, Edge, PolygonError }
import ./position { Position, direction_of, earth_radius }

// In meters. Between opposite points, every way is the shortest.
const nearest_to_opposite = 1.0

// As a share of half the globe.
const nearest_to_half = 1e-6

// An edge's middle is worked out apart if its ends are closer than this to opposite, which is about
// 29 degrees. Rounding its ends would move it ever more, up to millimeters.
const nearly_opposite = 0.5

// In meters. Corners this close in a row make one joint. That's a tenth of a micrometer, and what
// rounding can add to it.
const widest_joint = 0.12e-6

// Each link starts at the joint where the one before it ends. Neither of a joint's corners is
// dropped, since a polygon next to this one may list just one of them, and their edges have to
// match.
pub type Ring { number: Int, pub readonly links: List<Link> }

pub fn Ring.new(number: Int, positions: [Position]) -> Ring fails PolygonError {
  edges = listed_edges(number, positions)
  arcs = edges.map(whole_arc)
  between_joints = List.filled_by(arcs.size, at => at).filter(at => not is_in_a_joint(arcs[at]))
  if between_joints.size < 3 { fail :too_few_corners(number) }

  var links = List<Link>(), seen = Map<Point, Corner>()
  var start = joint_after(edges, arcs, between_joints[between_joints.size - 1])
  for at in between_joints {
    (edge, arc, end) = (edges[at], arcs[at], joint_after(edges, arcs, at))
    for point in [start.one, start.other] {
      first = seen.get_or_insert(point, edge.from)
      if first != edge.from { fail :comes_back(first, edge.from) }
    }

    from_opposite = (arc.start + arc.end).length()
    if from_opposite * earth_radius < nearest_to_opposite { fail :opposite_points(edge) }

    link = Link { edge, joints: [start, end], arc }
    if from_opposite < nearly_opposite {
      middle = Point.toward(half_way(edge.from.position, edge.to.position))
      links.push(Link { ..link, arc: Arc(arc.from, middle) })
      links.push(Link { ..link, arc: Arc(middle, arc.to) })
    } else {
      links.push(link)
    }

    start = end
  }

  Ring { number, links }
}

fn is_in_a_joint(arc: Arc) -> Bool {
  (arc.end - arc.start).length() * earth_radius <= widest_joint
}

// A third corner is refused, since a row of them could lead anywhere without being checked.
fn joint_after(edges: [Edge], arcs: [Arc], at: Int) -> Joint fails PolygonError {
  var next = (at + 1) % arcs.size
  one = arcs[at].to
  joint = Joint { one, other: if is_in_a_joint(arcs[next]) { arcs[next].to } else { one } }
  while is_in_a_joint(arcs[next]) {
    if not joint.has(arcs[next].to) { fail :edges_touch(edges[at], edges[next]) }
    next = (next + 1) % arcs.size
  }

  joint
}

// Returns the arcs within joints, which close the gaps between the links.
pub fn Ring.bridges(self) -> List<Arc> {
  var bridges = List<Arc>()
  for at, link in @links {
    if link.arc.to != @start_after(at) { bridges.push(Arc(link.arc.to, @start_after(at))) }
  }

  bridges
}

fn Ring.start_after(self, at: Int) -> Point { @links[(at + 1) % @links.size].arc.from }

// There's no edge to a corner that's repeated at once, or from a last one that repeats the first.
fn listed_edges(ring: Int, positions: [Position]) -> List<Edge> {
  corners =
    List.filled_by(positions.size, index => Corner { ring, index, position: positions[index] })
  corners
    .map(from => Edge { from, to: corners[(from.index + 1) % corners.size] })
    .filter(edge => point_of(edge.from) != point_of(edge.to))
}

pub fn whole_arc(edge: Edge) -> Arc { Arc(point_of(edge.from), point_of(edge.to)) }

fn point_of(corner: Corner) -> Point { Point.toward(corner.position.direction()) }

// Returns the sum of two directions, halved. It's written as products, so that nothing is lost when
// they nearly cancel. Both orders give the same bits, since two polygons may share the edge.
fn half_way(a: Position, b: Position) -> Vec3<F64> {
  is_in_order = (a.longitude, a.latitude) < (b.longitude, b.latitude)
  (west, east) = if is_in_order { (a, b) } else { (b, a) }
  mean = ((west.latitude + east.latitude) / 2.0).to_radians()
  (sin_rise, cos_rise) = of_half_the_gap(west.latitude, east.latitude)
  (sin_turn, cos_turn) = of_half_the_gap(west.longitude, east.longitude)

  outward = mean.cos() * cos_rise * cos_turn
  eastward = -mean.sin() * sin_rise * sin_turn
  Vec3 { x, y, .. } = direction_of(0.0, (west.longitude + east.longitude) / 2.0)
  vec3(outward * x - eastward * y, outward * y + eastward * x, mean.sin() * cos_rise)
}

// Returns the sine and the cosine of half the way from one angle to another, both in degrees.
fn of_half_the_gap(from: F64, to: F64) -> (F64, F64) {
  // If the gap is near 180, the first step is exact, since it takes the larger number.
  (low, high) = (min(from, to), max(from, to))
  short_of_half_a_turn = if high >= -low { 180.0 - high + low } else { 180.0 + low - high }
  (((to - from) / 2.0).to_radians().sin(), (short_of_half_a_turn / 2.0).to_radians().sin())
}

// Says whether a place, once it's nudged, is on the ring's smaller side. The ring mustn't cross or
// touch itself.
pub fn Ring.encloses(self, place: Point) -> Bool fails PolygonError {
  // A ring may make a tiny loop at a joint, which would spoil the sum of its turns. So this judges
  // the ring that goes straight from each link's start to the next one's, and then the slivers
  // between the two rings.
  arcs = List.filled_by(@links.size, at => Arc(@links[at].arc.from, @start_after(at)))

  // The area on the left is half the globe, less however much the ring turns left in all.
  turning = turning_of(arcs)
  if turning.abs() <= nearest_to_half * tau { fail :half_the_globe(@number) }

  (before, after) = (arcs[0], arcs[1])
  var is_enclosed = is_left_at_corner(before, after) == (turning > 0.0)
  for at, arc in arcs {
    is_in_sliver = is_in_triangle(arc.from, @links[at].arc.to, arc.to, place)
    if arc.separates(after.from, place) != is_in_sliver { is_enclosed = not is_enclosed }
  }

  is_enclosed
}

// The place is nudged, so a flat triangle never has it.
fn is_in_triangle(a: Point, b: Point, c: Point, place: Point) -> Bool {
  turn = side(a, b, c)
  turn != 0
    and [(a, b), (b, c), (c, a)].all(((from, to)) => side_when_nudged(from, to, place) == turn)
}

// In radians, to the left.
fn turning_of(arcs: [Arc]) -> F64 {
  var total = 0.0
  for at, before in arcs {
    after = arcs[(at + 1) % arcs.size]
    total += before.normal.cross(after.normal)
      .dot(after.start)
      .atan2(before.normal.dot(after.normal))
  }

  total
}

// Says whether the corner between two arcs is to their left, once it's nudged.
fn is_left_at_corner(before: Arc, after: Arc) -> Bool {
  corner = after.from
  is_left_of_before = side_when_nudged(before.from, corner, corner) > 0
  is_left_of_after = side_when_nudged(corner, after.to, corner) > 0
  if side(before.from, corner, after.to) > 0 {
    is_left_of_before and is_left_of_after
  } else {
    is_left_of_before or is_left_of_after
  }
}
