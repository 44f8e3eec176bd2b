// One ring of a polygon, and the faults that it can have by itself.
import ./arc { Arc }
import ./joint { Joint, Leg, legs_of }
import ./link { Link }
import ./midpoint { half_way }
import ./point { Point }
import ./polygon_error { Corner, Edge, PolygonError }
import ./position { Position, earth_radius }

// In meters. Between opposite points, every way is the shortest.
const nearest_to_opposite = 1.0

// An edge is halved if its ends are closer than this to opposite, which is about 29 degrees.
// Otherwise rounding its ends would move its middle ever more, up to millimeters.
const nearly_opposite = 0.5

// Each link starts at the joint where the one before it ends.
pub type Ring { pub readonly number: Int, pub readonly links: List<Link> }

pub fn Ring.new(number: Int, positions: [Position]) -> Ring fails PolygonError {
  legs = legs_of(listed_edges(number, positions))
  if legs.size < 3 { fail :too_few_corners(number) }

  check_legs(legs)
  Ring { number, links: links_of(legs) }
}

fn listed_edges(ring: Int, positions: [Position]) -> List<Edge> {
  List.filled_by(positions.size, index => {
    next = (index + 1) % positions.size
    Edge {
      from: Corner { ring, index, position: positions[index] },
      to: Corner { ring, index: next, position: positions[next] },
    }
  })
}

// Fails with the first fault on the way around, from the joint that the first leg starts at.
fn check_legs(legs: [Leg]) fails PolygonError {
  var seen = Map<Point, Corner>(), start = checked_end(legs[legs.size - 1])
  for leg in legs {
    end = checked_end(leg)
    for point in [start.one, start.other] {
      first = seen.get_or_insert(point, leg.edge.from)
      if first != leg.edge.from { fail :comes_back(first, leg.edge.from) }
    }

    if from_opposite(leg.arc) * earth_radius < nearest_to_opposite {
      fail :opposite_points(leg.edge)
    }

    start = end
  }
}

// A third close corner is refused, since a row of them could lead anywhere without being checked.
fn checked_end(leg: Leg) -> Joint fails PolygonError {
  if leg.stray is some(stray) { fail :edges_touch(leg.edge, stray) }
  leg.end
}

// How far an arc's ends are from opposite, in a straight line and in the globe's radii.
fn from_opposite(arc: Arc) -> F64 { (arc.start + arc.end).length() }

// A leg makes one link, or two if it has to be halved.
fn links_of(legs: [Leg]) -> List<Link> {
  var links = List<Link>(), start = legs[legs.size - 1].end
  links.reserve(legs.size)
  for leg in legs {
    whole = Link { edge: leg.edge, joints: [start, leg.end], arc: leg.arc }
    if from_opposite(leg.arc) < nearly_opposite {
      links.extend(halves(whole))
    } else {
      links.push(whole)
    }

    start = leg.end
  }

  links
}

fn halves(whole: Link) -> [Link; 2] {
  middle = Point.toward(half_way(whole.edge.from.position, whole.edge.to.position))
  [
    Link { ..whole, arc: Arc(whole.arc.from, middle) },
    Link { ..whole, arc: Arc(middle, whole.arc.to) },
  ]
}

// Returns the arcs within joints, which close the gaps between the links.
pub fn Ring.bridges(self) -> List<Arc> {
  var bridges = List<Arc>()
  for at, link in @links {
    if link.arc.to != @start_after(at) { bridges.push(Arc(link.arc.to, @start_after(at))) }
  }

  bridges
}

// Returns where the link after this one starts.
pub fn Ring.start_after(self, at: Int) -> Point { @links[(at + 1) % @links.size].arc.from }
