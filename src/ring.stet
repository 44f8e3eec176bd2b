// One ring of a polygon, and the faults that it can have by itself.
import ./arc { Arc }
import ./link { Joint, Link }
import ./midpoint { half_way }
import ./point { Point }
import ./polygon_error { Corner, Edge, PolygonError }
import ./position { Position, earth_radius }

// In meters. Between opposite points, every way is the shortest.
const nearest_to_opposite = 1.0

// An edge's middle is worked out apart if its ends are closer than this to opposite, which is about
// 29 degrees. Rounding its ends would move it ever more, up to millimeters.
const nearly_opposite = 0.5

// In meters. Corners this close in a row make one joint. That's a tenth of a micrometer, and what
// rounding can add to it.
const widest_joint = 0.12e-6

// Each link starts at the joint where the one before it ends. Neither of a joint's corners is
// dropped, since a polygon next to this one may list just one of them, and their edges have to
// match.
pub type Ring { pub readonly number: Int, pub readonly links: List<Link> }

pub fn Ring.new(number: Int, positions: [Position]) -> Ring fails PolygonError {
  edges = listed_edges(number, positions)
  arcs = edges.map(whole_arc)
  between_joints = List.filled_by(arcs.size, at => at).filter(at => not is_in_a_joint(arcs[at]))
  if between_joints.size < 3 { fail :too_few_corners(number) }

  var links = List<Link>(), seen = Map<Point, Corner>()
  var start = joint_after(edges, arcs, between_joints[between_joints.size - 1])
  for at in between_joints {
    (edge, arc, end) = (edges[at], arcs[at], joint_after(edges, arcs, at))
    for point in [start.one, start.other] {
      first = seen.get_or_insert(point, edge.from)
      if first != edge.from { fail :comes_back(first, edge.from) }
    }

    from_opposite = (arc.start + arc.end).length()
    if from_opposite * earth_radius < nearest_to_opposite { fail :opposite_points(edge) }

    link = Link { edge, joints: [start, end], arc }
    if from_opposite < nearly_opposite {
      middle = Point.toward(half_way(edge.from.position, edge.to.position))
      links.push(Link { ..link, arc: Arc(arc.from, middle) })
      links.push(Link { ..link, arc: Arc(middle, arc.to) })
    } else {
      links.push(link)
    }

    start = end
  }

  Ring { number, links }
}

fn is_in_a_joint(arc: Arc) -> Bool {
  (arc.end - arc.start).length() * earth_radius <= widest_joint
}

// A third corner is refused, since a row of them could lead anywhere without being checked.
fn joint_after(edges: [Edge], arcs: [Arc], at: Int) -> Joint fails PolygonError {
  var next = (at + 1) % arcs.size
  one = arcs[at].to
  joint = Joint { one, other: if is_in_a_joint(arcs[next]) { arcs[next].to } else { one } }
  while is_in_a_joint(arcs[next]) {
    if not joint.has(arcs[next].to) { fail :edges_touch(edges[at], edges[next]) }
    next = (next + 1) % arcs.size
  }

  joint
}

// Returns the arcs within joints, which close the gaps between the links.
pub fn Ring.bridges(self) -> List<Arc> {
  var bridges = List<Arc>()
  for at, link in @links {
    if link.arc.to != @start_after(at) { bridges.push(Arc(link.arc.to, @start_after(at))) }
  }

  bridges
}

// Returns where the link after this one starts.
pub fn Ring.start_after(self, at: Int) -> Point { @links[(at + 1) % @links.size].arc.from }

// There's no edge to a corner that's repeated at once, or from a last one that repeats the first.
fn listed_edges(ring: Int, positions: [Position]) -> List<Edge> {
  corners =
    List.filled_by(positions.size, index => Corner { ring, index, position: positions[index] })
  corners
    .map(from => Edge { from, to: corners[(from.index + 1) % corners.size] })
    .filter(edge => point_of(edge.from) != point_of(edge.to))
}

pub fn whole_arc(edge: Edge) -> Arc { Arc(point_of(edge.from), point_of(edge.to)) }

fn point_of(corner: Corner) -> Point { Point.toward(corner.position.direction()) }
