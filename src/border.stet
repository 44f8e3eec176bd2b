// All of a polygon's rings together, and the faults that they can have where their edges meet.
import ./arc { Arc }
import ./arc_tree { ArcTree }
import ./joint { whole_arc }
import ./link { Link }
import ./polygon_error { PolygonError }
import ./ring { Ring }

// A bridge closes the gap between two links, within a joint.
//
// A segment has its own copy of its link. Where many rings meet, the check reads links in no order,
// so following a borrow would mean a second wait for memory for each pair.
type Segment = link(Link) | bridge(Arc)

fn Segment.arc(self) -> Arc {
  match self {
    :link(link) => link.arc
    :bridge(arc) => arc
  }
}

// Returns a tree of the rings' arcs, or fails if two of their edges clash.
pub fn checked_border(rings: [Ring]) -> ArcTree fails PolygonError {
  segments = segments_of(rings)

  // Edges that cross could take minutes to index. So an overgrown tree has its new leaves checked
  // at once, just to fail early. That can't stand in for the full check, since most trees are never
  // overgrown, and two edges may touch across a cut.
  tree = ArcTree(segments.map(segment => segment.arc()), leaf => check_leaf(segments, leaf))
  check_all(segments, tree)
  tree
}

fn check_leaf(segments: [Segment], numbers: [Int]) fails PolygonError {
  for at, later in numbers {
    for earlier in numbers[..at] { check_pair(segments[earlier], segments[later]) }
  }
}

fn check_all(segments: [Segment], tree: ArcTree) fails PolygonError {
  for number, segment in segments {
    :link(link) = segment else continue
    tree.visit(
      fence => fence.may_meet_path(link.arc.start, link.arc.end),
      (later, arc) => {
        // The tree's arc is at hand, and rules out many pairs without a look at the other link.
        if number < later and link.arc.may_meet(arc) { check_pair(segment, segments[later]) }
      },
    )
  }
}

// The order shapes the tree, and so decides which of several faults is found first.
fn segments_of(rings: [Ring]) -> List<Segment> {
  var segments = List<Segment>()
  segments.reserve(rings.sum(ring => ring.links.size))
  for ring in rings {
    for link in ring.links { segments.push(:link(link)) }
  }

  for ring in rings {
    for arc in ring.bridges() { segments.push(:bridge(arc)) }
  }

  segments
}

// Edges that only touch are refused too, since rounding could have made them cross. Then a ring's
// sides, or two polygons' shares of an area, wouldn't be what they seem.
//
// A bridge needs no check, since it's so short that whatever meets it is within the margin of a
// link's end.
fn check_pair(one: Segment, other: Segment) fails PolygonError {
  if one is :link(a) and other is :link(b) and a.edge != b.edge and (a.touches(b) or a.crosses(b)) {
    fail fault_between(a, b)
  }
}

// It goes by the whole edges, since one that crosses another's middle only touches each half.
fn fault_between(one: Link, other: Link) -> PolygonError {
  a = Link { ..one, arc: whole_arc(one.edge) }
  b = Link { ..other, arc: whole_arc(other.edge) }
  if a.crosses(b) and not a.touches(b) {
    :edges_cross(one.edge, other.edge)
  } else {
    :edges_touch(one.edge, other.edge)
  }
}
