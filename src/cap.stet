// The geometry of a round cap against a cell.
//
// A cap here is at most half of the sphere. That makes it convex, so it holds a cell if it holds
// the corners. It also lets straight-line distances stand for angles, which they'd blur near 180
// degrees.
import math { pi }
import vectors { Vec3, vec3 }

import ./projection { Bounds }
import ./shape { Relation, margin }
import ./square { Square }

// `inner` and `outer` are the squared distances from `axis` of the two sides of the margin.
pub type Cap { axis: Vec3<F64>, inner: F64, outer: F64 }

// Takes a unit vector, and the angle from there to the rim.
pub fn Cap.new(axis: Vec3<F64>, angle: F64) -> Cap {
  require 0.0 <= angle <= pi / 2.0

  // No point is surely inside a cap that's smaller than the margin.
  inner = if angle > margin { squared_chord(angle - margin) } else { -1.0 }
  Cap { axis, inner, outer: squared_chord(angle + margin) }
}

pub fn Cap.relation_to(self, square: Square) -> Relation {
  axis = projection.to_face(square.face, @axis)
  bounds = projection.bounds(square)
  var nearest = F64.infinity(), farthest = 0.0
  for corner in bounds.corners() {
    distance = squared_distance(axis, corner)
    nearest = min(nearest, distance)
    farthest = max(farthest, distance)
  }

  if farthest <= @inner { return :inside }
  is_touched = nearest <= @outer or passes_through(axis, bounds) or @cuts_an_edge(axis, bounds)
  if is_touched { :partial } else { :outside }
}

fn passes_through(axis: Vec3<F64>, bounds: Bounds) -> Bool {
  axis.z > 0.0
    and bounds.left * axis.z <= axis.x <= bounds.right * axis.z
    and bounds.bottom * axis.z <= axis.y <= bounds.top * axis.z
}

// Says whether the cap reaches an edge between its two ends.
fn Cap.cuts_an_edge(self, axis: Vec3<F64>, bounds: Bounds) -> Bool {
  Bounds { left, right, bottom, top } = bounds
  mirrored = vec3(axis.y, axis.x, axis.z)
  @cuts_upright_edge(axis, left, bottom, top)
    or @cuts_upright_edge(axis, right, bottom, top)
    or @cuts_upright_edge(mirrored, bottom, left, right)
    or @cuts_upright_edge(mirrored, top, left, right)
}

// The edge is at `u`, and its v runs from `low` to `high`.
fn Cap.cuts_upright_edge(self, axis: Vec3<F64>, u: F64, low: F64, high: F64) -> Bool {
  // If the axis leans away from the edge's half of its great circle, an end is nearest.
  toward_edge = axis.x * u + axis.z
  if toward_edge <= 0.0 { return false }

  nearest_v = axis.y * (1.0 + u * u) / toward_edge
  low < nearest_v < high and squared_distance(axis, vec3(u, nearest_v, 1.0)) <= @outer
}

// From a unit vector to where a point of the face lands on the sphere.
fn squared_distance(axis: Vec3<F64>, on_face: Vec3<F64>) -> F64 {
  (on_face.scale(1.0 / on_face.length()) - axis).length_squared()
}

fn squared_chord(angle: F64) -> F64 {
  chord = 2.0 * (angle / 2.0).sin()
  chord * chord
}
