// Checks how cells are judged against polygons, and the coverings that come of it.
import math { pi }
import random
import spherecells { Cell, Covering, IdRange, Level, Polygon, Position, Relation }

import ../src/samples { Descent, Spot }
import ./helpers/plain { micrometer }
import ./helpers/places { manhattan }
import ./helpers/rings { rewritten, ring }

test "a zone's cells are inside or outside as its places are, however it's written" {
  zone = Polygon(each(manhattan(), rewritten(manhattan())))
  (place, relation) = each(
    (Position(40.758, -73.9855), Relation.inside),
    (Position(40.689, -74.019), Relation.inside),
    (Position(40.781, -73.966), Relation.outside),
    (Position(40.744, -74.032), Relation.outside),
  )
  expect zone.relation_to(Cell.at(place, 16)) == relation
}

test "a zone is covered at level 12" {
  ranges = Covering.of(Polygon(each(manhattan(), rewritten(manhattan()))), 100, 12).ranges()
  expect ranges.size == 10
  expect ranges[0].first == 2_481_648_355_785_048_065
    and ranges[9].last == 2_481_691_958_293_037_055
  expect ranges.filter(range => range.is_inside) == [
    IdRange { first: 2_481_648_733_742_170_113, last: 2_481_648_802_461_646_847, is_inside: true },
  ]
}

test "at level 29, its covering is close to its 57.3 square kilometers" {
  (budget, limit) = each((20, 140.0), (100, 90.0))
  cells = Covering.of(Polygon(manhattan()), budget, 29).cells
  expect 57.3 < cells.sum(covered => plain.area(covered.cell)) / 1e6 <= limit
}

test "a cell is partial if it holds a whole ring, whether that's an island or a hole" {
  small = ring([(1, 1), (1, 2), (2, 1)])
  large = ring([(-60, -60), (-60, 60), (60, 60), (60, -60)])
  expect Polygon([large]).relation_to(Cell.of_face(0)) == :inside
  expect Polygon([large, small]).relation_to(Cell.of_face(0)) == :partial
  expect Polygon([small]).relation_to(Cell.of_face(0)) == :partial
  expect Polygon([small]).relation_to(Cell.of_face(each(1..6))) == :outside
}

// Returns the corners of a ring whose edges are this far outside the cell's.
fn around(cell: Cell, meters: F64) -> List<Position> {
  corners = cell.corners()
  List.filled_by(4, at => {
    corner = corners[at]
    (back, on) =
      (plain.bearing(corner, corners[(at + 3) % 4]), plain.bearing(corner, corners[(at + 1) % 4]))
    half_angle = (on - back).floor_mod(2.0 * pi) / 2.0
    plain.travel(corner, on - half_angle + pi, meters / half_angle.sin())
  })
}

test "a cell is inside a ring that clears it by a micrometer" (descent: Descent) {
  cell = descent.cell()
  expect Polygon([around(cell, micrometer)]).relation_to(cell) == :inside
  for meters in [micrometer / 2.0, 0.0, -micrometer] {
    expect Polygon([around(cell, meters)]).relation_to(cell) == :partial
  }
}

test "it's outside a triangle that points at it from a micrometer off" (
  spot: Spot,
  level: Level,
  seed: u64,
) {
  var rng = random.new(seed)
  cell = Cell.at(spot.position(), level)
  corners = cell.corners()
  for side, start in corners {
    end = corners[(side + 1) % 4]
    length = start.distance_to(end)
    place = plain.travel(start, plain.bearing(start, end), length * (0.1 + 0.8 * rng.float()))
    outward = plain.bearing(place, start) - pi / 2.0
    base = [-0.3, 0.3].map(turn => plain.travel(place, outward + turn, length / 2.0))
    for (meters, relation) in [(micrometer, Relation.outside), (micrometer / 2.0, :partial)] {
      tip = plain.travel(place, outward, meters)
      expect Polygon([[tip, base[0], base[1]]]).relation_to(cell) == relation
    }
  }
}

// The edge passes a corner, so that neither of its own ends is near the cell.
test "and one whose edge passes a micrometer from its corner" (spot: Spot, level: Level) {
  cell = Cell.at(spot.position(), level)
  for corner in cell.corners() {
    size = corner.distance_to(cell.center())
    outward = plain.bearing(corner, cell.center()) + pi
    tip = plain.travel(corner, outward, size)
    for (meters, relation) in [(micrometer, Relation.outside), (micrometer / 2.0, :partial)] {
      middle = plain.travel(corner, outward, meters)
      ends =
        [-0.5, 0.5].map(turn => plain.travel(middle, plain.bearing(middle, tip) + turn * pi, size))
      expect Polygon([[tip, ends[0], ends[1]]]).relation_to(cell) == relation
    }
  }
}

// Each edge runs along a meridian, or over a pole, and ends from 2 m to 20 km short of opposite.
test "an edge of nearly half a turn is in place to within a micrometer" (degrees: u8) {
  (short, meridian) = (each(1e-5, 1e-3, 0.1), F64(degrees) * 0.5 + 0.25)
  (from, to, on_edge) = each(
    (Position(short - 90.0, meridian), Position(90.0 - short, meridian), 0.0),
    (Position(-90.0, 0.0), Position(90.0 - 2.0 * short, meridian), -20.0),
    (Position(short - 30.0, meridian), Position(short + 30.0, meridian - 180.0), 60.0),
  )
  corners = [from, to, Position(0.0, meridian + 90.0)].list()
  polygon = Polygon([each(corners, corners.reversed())])
  place = Position(on_edge, meridian)
  expect polygon.contains(plain.travel(place, pi / 2.0, micrometer))
  expect not polygon.contains(plain.travel(place, -pi / 2.0, micrometer))
}
