// Close corners. Two corners in a row that only rounding keeps apart make one joint, and a ring is
// a round of legs from joint to joint.
//
// Neither of a joint's corners is dropped, since a polygon next to this one may list just one of
// them, and their edges have to match.
import ./arc { Arc }
import ./point { Point }
import ./polygon_error { Corner, Edge }
import ./position { earth_radius }

// In meters. That's a tenth of a micrometer, and what rounding can add to it.
const widest_joint = 0.12e-6

// Where a ring turns. Both points are the same if that's at just one corner.
pub data Joint { one: Point, other: Point }

pub fn Joint.has(self, point: Point) -> Bool { point == @one or point == @other }

// An edge that's too long to be within a joint, and the joint that it ends at. If the ring goes on
// from there to a third close corner, `stray` is the edge that first does so.
pub data Leg { edge: Edge, arc: Arc, end: Joint, stray: Edge? = none }

// Takes all of a ring's edges, in order.
pub fn legs_of(edges: [Edge]) -> List<Leg> {
  // Any short edges before the first leg are in the joint that the last one ends at.
  first = edges.find_where(edge => not is_short(whole_arc(edge))) else return []

  var legs = List<Leg>()
  legs.reserve(edges.size)
  for step in 0..edges.size {
    edge = edges[(first + step) % edges.size]
    arc = whole_arc(edge)
    if is_short(arc) {
      legs[legs.size - 1].go_on(edge, arc.to)
    } else {
      legs.push(Leg { edge, arc, end: Joint { one: arc.to, other: arc.to } })
    }
  }

  legs
}

fn is_short(arc: Arc) -> Bool {
  (arc.end - arc.start).length() * earth_radius <= widest_joint
}

// Follows a short edge to its end. A ring may repeat a corner at once, or go back and forth between
// a joint's two.
fn Leg.go_on(edit self, edge: Edge, to: Point) {
  if @end.one == @end.other {
    @end.other = to
  } else if not @end.has(to) and @stray is none {
    @stray = edge
  }
}

pub fn whole_arc(edge: Edge) -> Arc { Arc(point_of(edge.from), point_of(edge.to)) }

fn point_of(corner: Corner) -> Point { Point.toward(corner.position.direction()) }
