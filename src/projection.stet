// Projects the sphere onto the cube from its center, and back.
//
// A point of a face has coordinates u and v, each from -1 to 1. Straight lines on a face are great
// circles on the sphere, so a cell's edges are too.
part projection_laws

import vectors { Vec3, vec3 }

import ./curve
import ./square { Face, Square, max_level }

// The part of a face that a square takes up.
pub data Bounds { left: F64, right: F64, bottom: F64, top: F64 }

// Returns the square at the finest level that a direction passes through. One that passes along an
// edge gets one of the squares there. Users have stored which one, so even the rounding here has to
// stay as it is, and tests/stored_keys.tests pins it.
pub fn finest_square(direction: Vec3<F64>) -> Square {
  claim result.level == max_level
  claim if is_about_a_unit(direction) { passes_within_edges(direction, result) }

  axis = direction.dominant_axis()
  face = if direction.component(axis) < 0.0 { axis + 3 } else { axis }
  seen = to_face(face, direction)
  prove if is_about_a_unit(direction) { faces_forward(seen) } by { cases face }
  proof if is_about_a_unit(direction) {
    a_ratio_is_on_the_face(seen.x, seen.z)
    a_ratio_is_on_the_face(seen.y, seen.z)
  }

  Square { face, level: max_level, column: line_at(seen.x / seen.z), row: line_at(seen.y / seen.z) }
}

pub fn bounds(square: Square) -> Bounds {
  Bounds {
    left: coordinate_of(square.column, square.level),
    right: coordinate_of(square.column + 1, square.level),
    bottom: coordinate_of(square.row, square.level),
    top: coordinate_of(square.row + 1, square.level),
  }
}

// Returns the corners as `to_face` would, counterclockwise from the bottom left. They're on the
// face's plane, so they aren't unit vectors.
pub fn Bounds.corners(self) -> [Vec3<F64>; 4] {
  [
    vec3(@left, @bottom, 1.0),
    vec3(@right, @bottom, 1.0),
    vec3(@right, @top, 1.0),
    vec3(@left, @top, 1.0),
  ]
}

// Returns the direction of the point where a square's quarters meet.
pub fn center(square: Square) -> Vec3<F64> {
  u = coordinate_of(2 * square.column + 1, square.level + 1)
  v = coordinate_of(2 * square.row + 1, square.level + 1)
  from_face(square.face, vec3(u, v, 1.0))
}

// Turns a vector so that x runs along a face's u, y along its v, and z out through its middle.
pub fn to_face(face: Face, vector: Vec3<F64>) -> Vec3<F64> {
  Vec3 { x, y, z } = vector
  match face {
    0 => vec3(y, z, x)
    1 => vec3(-x, z, y)
    2 => vec3(-x, -y, z)
    3 => vec3(-z, -y, -x)
    4 => vec3(-z, x, -y)
    5 => vec3(y, x, -z)
  }
}

// Undoes `to_face`.
pub fn from_face(face: Face, vector: Vec3<F64>) -> Vec3<F64> {
  Vec3 { x: u, y: v, z: w } = vector
  match face {
    0 => vec3(w, u, v)
    1 => vec3(-u, w, v)
    2 => vec3(-u, -v, w)
    3 => vec3(-w, -v, -u)
    4 => vec3(v, -w, -u)
    5 => vec3(v, u, -w)
  }
}

// Returns the u or v of one of a level's grid lines. Evenly spaced lines would make a face's middle
// cells 5.2 times the area of its smallest, so they're closer there, which makes that 2.1 times.
fn coordinate_of(line: Int, level: Int) -> F64 {
  require 0 <= level <= max_level + 1, 0 <= line <= 1 << level

  warped(F64(2 * line) / F64(1 << level) - 1.0)
}

fn warped(from_middle: F64) -> F64 { from_middle * (2.0 + from_middle.abs()) / 3.0 }

// Returns the column or row of the finest level that a u or v is in.
fn line_at(coordinate: F64) -> curve.Line {
  claim if is_on_the_face(coordinate) { is_in_line(coordinate, result) }

  half = 0.5 * (1.0 + 3.0 * coordinate.abs()).sqrt()
  fraction = if coordinate >= 0.0 { half } else { 1.0 - half }

  // The clamp gives a face's far edge to its last line.
  line = (fraction * F64(1 << max_level)).floor().to_int_clamped(0, (1 << max_level) - 1)

  // `fraction` undoes `warped` to within rounding, and lies between the line's two ends.
  proof {
    if is_on_the_face(coordinate) {
      spec exact = 2.0 * fraction - 1.0
      spec low = F64(2 * line) / F64(1 << max_level) - 1.0
      spec high = F64(2 * (line + 1)) / F64(1 << max_level) - 1.0
      prove 0.4999 <= half <= 1.000_000_000_000_001
      prove -1.001 <= exact <= 1.001
      prove (warped(exact) - coordinate).abs() <= 3e-15
      prove -1.001 <= low <= 1.001
      prove -1.001 <= high <= 1.001
      prove low <= exact + 3e-15
      prove exact <= high + 3e-15
      warping_keeps_order(low, exact)
      warping_keeps_order(exact, high)
    }
  }

  line
}
