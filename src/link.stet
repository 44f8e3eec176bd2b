// The arcs that a ring is made of, and when two of them meet in a way that a polygon can't have.
import ./arc { Arc }
import ./joint { Joint }
import ./point { Point }
import ./polygon_error { Edge }

// `arc` is all of the edge, or half of it. The joints are at the ends of the whole edge.
pub data Link { edge: Edge, joints: [Joint; 2], arc: Arc }

// Links that leave a joint from its two corners may pass through each other, and that doesn't
// count.
pub fn Link.crosses(self, other: Link) -> Bool {
  not other.joints.any(joint => @shares(joint)) and @arc.crosses(other.arc)
}

// Says whether links of two edges meet, or come within the margin, other than by crossing or by
// sharing one joint.
pub fn Link.touches(self, other: Link) -> Bool {
  other.joints.all(joint => @shares(joint)) or @grazes_an_end(other) or other.grazes_an_end(self)
}

fn Link.grazes_an_end(self, other: Link) -> Bool {
  (@arc.is_near(other.arc.start) and not @shares_end(other, other.arc.from))
    or (@arc.is_near(other.arc.end) and not @shares_end(other, other.arc.to))
}

fn Link.shares_end(self, other: Link, end: Point) -> Bool {
  other.joints.any(joint => joint.has(end) and @shares(joint))
}

// It's enough that both list one of its corners.
fn Link.shares(self, joint: Joint) -> Bool {
  @joints.any(own => own.has(joint.one) or own.has(joint.other))
}
