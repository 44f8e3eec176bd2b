// Arcs of great circles, which are the edges of cells and polygons, and two of a box's sides.
import vectors { Vec3 }

import ./point { Point, side, side_of_nudged_path, side_when_nudged }
import ./shape { margin }

// The shorter way between two points. Crossings are decided exactly, by the points. Distances go by
// the unit vectors `start`, `end` and `normal`.
pub type Arc {
  pub readonly from: Point,
  pub readonly to: Point,
  pub readonly start: Vec3<F64>,
  pub readonly end: Vec3<F64>,
  pub readonly normal: Vec3<F64>,
}

pub fn Arc.new(from: Point, to: Point) -> Arc {
  Arc { from, to, start: from.direction(), end: to.direction(), normal: point.normal(from, to) }
}

// Says whether two arcs pass through each other, between the ends of both.
pub fn Arc.crosses(self, other: Arc) -> Bool {
  turn = side(@from, @to, other.to)
  turn != 0
    and side(@from, @to, other.from) == -turn
    and side(other.from, other.to, @from) == turn
    and side(other.from, other.to, @to) == -turn
}

// Says whether the arc lies across the way from one place to another. The places are nudged, so
// neither is on the arc, and the way between them misses its ends.
pub fn Arc.separates(self, one: Point, other: Point) -> Bool {
  turn = side_when_nudged(@from, @to, other)
  side_when_nudged(@from, @to, one) == -turn
    and side_of_nudged_path(one, other, @from) == turn
    and side_of_nudged_path(one, other, @to) == -turn
}

// It's false only of an arc that's well to one side of this one's great circle, so never of one
// that crosses this one or comes within the margin. A second margin is left for rounding.
pub fn Arc.may_meet(self, other: Arc) -> Bool {
  (start, end) = (@normal.dot(other.start), @normal.dot(other.end))
  leeway = 2.0 * margin
  (start <= leeway or end <= leeway) and (start >= -leeway or end >= -leeway)
}

// Says whether a unit vector is within the margin of the arc.
pub fn Arc.is_near(self, direction: Vec3<F64>) -> Bool {
  @normal.dot(direction).abs() <= margin and @is_beside(direction)
    or (direction - @start).length_squared() <= margin * margin
    or (direction - @end).length_squared() <= margin * margin
}

// Says whether the nearest point of the arc's great circle is between its ends. Without the last
// test, rounding could let in the far side of a very short arc.
fn Arc.is_beside(self, direction: Vec3<F64>) -> Bool {
  @normal.cross(@start).dot(direction) > 0.0
    and @end.cross(@normal).dot(direction) > 0.0
    and (@start + @end).dot(direction) > 0.0
}

pub proof fn an_arc_separates_alike_either_way(a: Point, b: Point, one: Point, other: Point) {
  claim Arc(a, b).separates(one, other) == Arc(b, a).separates(one, other)

  point.a_nudged_place_is_on_one_side(a, b, one)
  point.a_nudged_place_is_on_one_side(a, b, other)
}
