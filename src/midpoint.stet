// The middle of an edge, worked out from degrees so that it's right even between nearly opposite
// ends.
import vectors { Vec3, vec3 }

import ./position { Position, direction_of }

// Returns the sum of two directions, halved. It's written as products, so that nothing is lost when
// they nearly cancel. Both orders give the same bits, since two polygons may share the edge.
pub fn half_way(a: Position, b: Position) -> Vec3<F64> {
  is_in_order = (a.longitude, a.latitude) < (b.longitude, b.latitude)
  (west, east) = if is_in_order { (a, b) } else { (b, a) }
  mean = ((west.latitude + east.latitude) / 2.0).to_radians()
  (sin_rise, cos_rise) = of_half_the_gap(west.latitude, east.latitude)
  (sin_turn, cos_turn) = of_half_the_gap(west.longitude, east.longitude)

  outward = mean.cos() * cos_rise * cos_turn
  eastward = -mean.sin() * sin_rise * sin_turn
  Vec3 { x, y, .. } = direction_of(0.0, (west.longitude + east.longitude) / 2.0)
  vec3(outward * x - eastward * y, outward * y + eastward * x, mean.sin() * cos_rise)
}

// Returns the sine and the cosine of half the way from one angle to another, both in degrees.
fn of_half_the_gap(from: F64, to: F64) -> (F64, F64) {
  // If the gap is near 180, the first step is exact, since it takes the larger number.
  (low, high) = (min(from, to), max(from, to))
  short_of_half_a_turn = if high >= -low { 180.0 - high + low } else { 180.0 + low - high }
  (((to - from) / 2.0).to_radians().sin(), (short_of_half_a_turn / 2.0).to_radians().sin())
}
