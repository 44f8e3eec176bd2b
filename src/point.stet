// Directions as whole numbers, so that it's never in doubt which side of a great circle one is on.
//
// With floats, two polygons could each round a place on their shared border into the other.

must only panic explicitly

import vectors { Vec3, vec3 }

// Half the width of the cube. One step is at most 1.4 nanometers on the ground.
const reach = 1 << 52

type Coordinate = Int where -reach <= it <= reach

// Where a direction meets the cube. Different points are never in the same direction.
pub data Point { x: Coordinate, y: Coordinate, z: Coordinate }

// Positive is to the left, for someone who's walking on the outside of the globe.
pub type Sign = Int where -1 <= it <= 1

// The vector's length doesn't matter.
pub fn Point.toward(direction: Vec3<F64>) -> Point {
  out = direction.max_abs_component()
  Point {
    x: rounded(direction.x / out),
    y: rounded(direction.y / out),
    z: rounded(direction.z / out),
  }
}

// The ratio is from -1 to 1, so the clamp never changes it.
fn rounded(ratio: F64) -> Coordinate { (ratio * F64(reach)).round().to_int_clamped(-reach, reach) }

// Returns a unit vector.
pub fn Point.direction(self) -> Vec3<F64> { unit(vec3(F64(@x), F64(@y), F64(@z))) }

fn unit(vector: Vec3<F64>) -> Vec3<F64> {
  length = vector.length()
  if length > 0.0 { vector.scale(1.0 / length) } else { vector }
}

type Product = i128 where -(1 << 105) <= it <= 1 << 105

data Cross { x: Product, y: Product, z: Product }

fn cross(a: Point, b: Point) -> Cross {
  Cross {
    x: i128(a.y) * b.z - i128(a.z) * b.y,
    y: i128(a.z) * b.x - i128(a.x) * b.z,
    z: i128(a.x) * b.y - i128(a.y) * b.x,
  }
}

// Returns the unit vector that's straight to the left of the way from `a` to `b`, or zero if
// they're the same or opposite. It's as accurate for points that are a nanometer apart as for any.
pub fn normal(a: Point, b: Point) -> Vec3<F64> {
  Cross { x, y, z } = cross(a, b)
  unit(vec3(F64(x), F64(y), F64(z)))
}

pub spec fn determinant(a: Point, b: Point, c: Point) -> Int {
  (a.y * b.z - a.z * b.y) * c.x + (a.z * b.x - a.x * b.z) * c.y + (a.x * b.y - a.y * b.x) * c.z
}

// Says which side `c` is on, of the great circle from `a` through `b`.
pub fn side(a: Point, b: Point, c: Point) -> Sign {
  claim (result > 0) == (determinant(a, b, c) > 0) and (result < 0) == (determinant(a, b, c) < 0)

  // The determinant can take 160 bits, so it's added up in two halves.
  Cross { x, y, z } = cross(a, b)
  low = low_half(x) * c.x + low_half(y) * c.y + low_half(z) * c.z
  high = high_half(x) * c.x + high_half(y) * c.y + high_half(z) * c.z + high_half(low)
  sign_of(if high != 0 { high } else { low_half(low) })
}

// Says which side `place` is on once it's nudged, which is never neither unless `a` and `b` are the
// same or opposite. The nudge is the same for every place: an infinitely small step along x, a far
// smaller one along y, and a smaller one still along z. So a place on a border leaves it the same
// way for each polygon that asks.
pub fn side_when_nudged(a: Point, b: Point, place: Point) -> Sign {
  exact = side(a, b, place)
  if exact != 0 { return exact }

  Cross { x, y, z } = cross(a, b)
  sign_of_nudge(x, y, z)
}

// Says which side `corner` is on, of the way between two places that are both nudged.
pub fn side_of_nudged_path(from: Point, to: Point, corner: Point) -> Sign {
  exact = side(from, to, corner)
  if exact != 0 { return exact }

  (one, other) = (cross(to, corner), cross(corner, from))
  sign_of_nudge(one.x + other.x, one.y + other.y, one.z + other.z)
}

// Takes how fast a determinant changes with a step along each axis.
fn sign_of_nudge(x: i128, y: i128, z: i128) -> Sign {
  sign_of(if x != 0 { x } else if y != 0 { y } else { z })
}

// A shift and a mask would do, but they add minutes to the build of any program with a polygon.
fn high_half(number: i128) -> i128 { number / (1 << 53) }

fn low_half(number: i128) -> i128 { number % (1 << 53) }

fn sign_of(number: i128) -> Sign { Int(number > 0) - Int(number < 0) }

// So polygons on the two sides of an edge, which run along it opposite ways, can't both have a
// place or both leave it out.
pub proof fn a_nudged_place_is_on_one_side(a: Point, b: Point, place: Point) {
  spec are_in_line = a.y * b.z == a.z * b.y and a.z * b.x == a.x * b.z and a.x * b.y == a.y * b.x

  claim side_when_nudged(a, b, place) == -side_when_nudged(b, a, place)
  claim (side_when_nudged(a, b, place) == 0) == are_in_line
}
