// Plain spherical geometry, which knows a cell only by its corners. It works with distances and
// bearings, and shares none of the package's vectors.
import math { pi }
import spherecells { Cell, Position, earth_radius }

import ../../src/samples { position_of }

// In meters.
pub const half_way_around = pi * earth_radius
pub const micrometer = 1e-6

// Returns how far east, north and up `to` is, as seen from `from` on a sphere of radius 1.
fn seen_from(from: Position, to: Position) -> (F64, F64, F64) {
  (a, b) = (from.latitude.to_radians(), to.latitude.to_radians())
  turn = (to.longitude - from.longitude).to_radians()
  east = b.cos() * turn.sin()
  north = a.cos() * b.sin() - a.sin() * b.cos() * turn.cos()
  (east, north, a.sin() * b.sin() + a.cos() * b.cos() * turn.cos())
}

fn angle(from: Position, to: Position) -> F64 {
  (east, north, up) = seen_from(from, to)
  east.hypot(north).atan2(up)
}

// In radians, clockwise from north.
pub fn bearing(from: Position, to: Position) -> F64 {
  (east, north, _) = seen_from(from, to)
  east.atan2(north)
}

// Returns the distance in meters to the nearest point of a cell, which is 0 from inside it.
pub fn nearest(position: Position, cell: Cell) -> F64 {
  corners = cell.corners()
  var best = pi, is_inside = true
  for side, start in corners {
    end = corners[(side + 1) % 4]
    reach = angle(start, position)
    turn = bearing(start, position) - bearing(start, end)
    to_the_right = reach.sin() * turn.sin()
    ahead = reach.sin() * turn.cos()
    if to_the_right > 0.0 { is_inside = false }
    best = min(best, reach)
    if 0.0 <= ahead.atan2(reach.cos()) <= angle(start, end) {
      best = min(best, to_the_right.abs().atan2(ahead.hypot(reach.cos())))
    }
  }

  if is_inside { 0.0 } else { best * earth_radius }
}

pub fn farthest(position: Position, cell: Cell) -> F64 {
  half_way_around - nearest(antipode(position), cell)
}

pub fn antipode(position: Position) -> Position {
  position_of(-position.latitude, position.longitude - F64(180.0).copysign(position.longitude))
}

// Returns where you get to by going straight ahead, after setting out on a bearing in radians.
pub fn travel(from: Position, heading: F64, meters: F64) -> Position {
  (start, reach) = (from.latitude.to_radians(), meters / earth_radius)
  east = reach.sin() * heading.sin()
  north = reach.sin() * heading.cos()
  height = start.sin() * reach.cos() + start.cos() * north
  outward = start.cos() * reach.cos() - start.sin() * north
  latitude = height.atan2(outward.hypot(east))
  position_of(latitude.to_degrees(), from.longitude + east.atan2(outward).to_degrees())
}

// In square meters. A cell's corners add up to more than a flat square's by its area, which is too
// little to measure for cells that are much under a kilometer across.
pub fn area(cell: Cell) -> F64 {
  corners = cell.corners()
  var total = 0.0
  for at, corner in corners {
    turn = bearing(corner, corners[(at + 3) % 4]) - bearing(corner, corners[(at + 1) % 4])
    total += (-turn).floor_mod(2.0 * pi)
  }

  (total - 2.0 * pi) * earth_radius * earth_radius
}
