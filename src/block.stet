// Rectangular blocks in space that hold arcs, to tell quickly which can't be near each other.
import vectors { Vec3, vec3 }

import ./arc { Arc }
import ./shape { margin }

// A block is turned to lie along what it holds. If it kept to the globe's axes, long edges that run
// side by side would all be in each other's blocks.
pub type Block { center: Vec3<F64>, spans: [Span; 3] }

// The block reaches this far each way along a unit vector.
data Span { axis: Vec3<F64>, reach: F64 }

// Holds a ball, and the margin around it.
pub fn Block.around_ball(center: Vec3<F64>, radius: F64) -> Block {
  reach = radius + margin
  spans = [
    Span { axis: vec3(1.0, 0.0, 0.0), reach },
    Span { axis: vec3(0.0, 1.0, 0.0), reach },
    Span { axis: vec3(0.0, 0.0, 1.0), reach },
  ]
  Block { center, spans }
}

// Holds the arcs, and the margin around them. It lies along `guide`, which is one of them.
pub fn Block.around(arcs: [Arc], guide: Arc) -> Block {
  // The guide's ends are the same or opposite, which only happens to a lone path.
  if guide.normal == Vec3.zero() {
    return Block.around_ball(guide.start, (guide.end - guide.start).length())
  }

  (across_center, across) = fit(arcs, guide.normal)
  (along_center, along) = fit(arcs, guide.normal.cross(guide.start))
  (up_center, up) = fit(arcs, guide.start)
  Block { center: across_center + along_center + up_center, spans: [across, along, up] }
}

// Returns the point of the axis that the arcs are centered on, and how far they reach from there.
fn fit(arcs: [Arc], axis: Vec3<F64>) -> (Vec3<F64>, Span) {
  var low = F64.infinity(), high = -F64.infinity()
  for arc in arcs {
    // An arc bulges from its chord by at most a quarter of that squared, and only in its own plane.
    bulge = (arc.end - arc.start).length_squared() / 4.0 * arc.normal.cross(axis).length()
    (start, end) = (axis.dot(arc.start), axis.dot(arc.end))
    low = min(low, min(start, end) - bulge)
    high = max(high, max(start, end) + bulge)
  }

  (axis.scale((low + high) / 2.0), Span { axis, reach: (high - low) / 2.0 + margin })
}

// Is never false of blocks that meet, though it may be true of some that don't.
pub fn Block.may_meet(self, other: Block) -> Bool {
  not @has_gap_to(other) and not other.has_gap_to(self)
}

fn Block.has_gap_to(self, other: Block) -> Bool {
  offset = other.center - @center
  @spans.any(span => span.axis.dot(offset).abs() > span.reach + other.reach_along(span.axis))
}

fn Block.reach_along(self, axis: Vec3<F64>) -> F64 {
  @spans.sum(span => span.reach * span.axis.dot(axis).abs())
}
