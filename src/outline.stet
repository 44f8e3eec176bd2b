// The geometry of a border against a cell.
import vectors { Vec3 }

import ./arc { Arc }
import ./cell { Cell }
import ./point { Point }
import ./projection
import ./square { Face }

// A cell's edges, with the cell to the left of each, and a ball that holds all of the cell.
// `center` is a unit vector.
pub type Outline {
  pub readonly edges: [Arc; 4],
  pub readonly center: Vec3<F64>,
  pub readonly radius: F64,
}

pub fn Outline.new(cell: Cell) -> Outline {
  square = cell.square()
  [a, b, c, d] = projection.bounds(square).corners()
  face = square.face
  [p, q, r, s] = [point_on(face, a), point_on(face, b), point_on(face, c), point_on(face, d)]
  edges = [Arc(p, q), Arc(q, r), Arc(r, s), Arc(s, p)]
  center = projection.center(square).normalize_or_zero()
  var radius = 0.0
  for edge in edges { radius = max(radius, (edge.start - center).length()) }
  Outline { edges, center, radius }
}

fn point_on(face: Face, on_face: Vec3<F64>) -> Point {
  Point.toward(projection.from_face(face, on_face))
}

// Says whether a unit vector is in the cell, or within the margin of it.
pub fn Outline.reaches(self, direction: Vec3<F64>) -> Bool {
  @edges.all(edge => edge.normal.dot(direction) >= 0.0)
    or @edges.any(edge => edge.is_near(direction))
}

// Says whether any of an arc is in the cell, or within the margin of it.
pub fn Outline.meets(self, arc: Arc) -> Bool {
  @reaches(arc.start)
    or @reaches(arc.end)
    or @edges.any(edge => edge.crosses(arc) or arc.is_near(edge.start))
}
