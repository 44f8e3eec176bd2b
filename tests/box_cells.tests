// Checks how cells are judged against boxes, where it's closest.
import math { pi }
import random
import spherecells { BoundingBox, Cell, Covering, IdRange, Level, Position, earth_radius }

import ../src/samples { Descent, Spot, all_cells }
import ./helpers/plain { micrometer }

fn degrees(meters: F64) -> F64 { (meters / earth_radius).to_degrees() }

test "a box in Paris is covered at level 12" {
  expect Covering.of(BoundingBox(48.85, 2.33, 48.87, 2.36), 20, 12).ranges() == [
    IdRange { first: 1_295_237_341_903_847_425, last: 1_295_237_410_623_324_159, is_inside: false },
    IdRange { first: 1_295_238_372_695_998_465, last: 1_295_238_441_415_475_199, is_inside: false },
  ]
}

test "the box of the whole globe is its six faces" {
  covering = Covering.of(BoundingBox(-90.0, -180.0, 90.0, 180.0), 20, 29)
  expect covering.cells.map(covered => covered.cell) == all_cells(0)
  expect covering.ranges()
    == [IdRange { first: 1, last: 3_458_764_513_820_540_927, is_inside: true }]
}

test "the northern half of the globe has no marked cell along the equator" {
  cells = Covering.of(BoundingBox(0.0, -180.0, 90.0, 180.0), 100, 1).cells
  expect cells.size == 17
  expect cells.filter(covered => covered.is_inside).map(covered => covered.cell)
    == [Cell.of_face(2)]
  expect cells.filter(covered => not covered.is_inside).map(covered => covered.cell)
    == all_cells(1).filter(cell => cell.face() is 0 | 1 | 3 | 4)
}

test "a face's edges bulge past the parallels of its corners" {
  (face, low) = (Cell.of_face(0), BoundingBox(-40.0, -50.0, 40.0, 50.0))
  expect BoundingBox(-46.0, -46.0, 46.0, 46.0).relation_to(face) == :inside
  expect face.corners().all(corner => low.contains(corner)) and low.relation_to(face) == :partial
}

test "a pole is only on the border if the box leaves out some of what's around it" {
  (pole, sign) = each((Position(90.0, 0.0), 1.0), (Position(-90.0, 0.0), -1.0))
  cell = Cell.at(pole, each(5, 29))
  (south, north) = (min(sign * 80.0, sign * 90.0), max(sign * 80.0, sign * 90.0))
  expect BoundingBox(south, -180.0, north, 180.0).relation_to(cell) == :inside
  expect BoundingBox(south, 10.0, north, 20.0).relation_to(cell) == :partial
  expect BoundingBox(pole.latitude, 0.0, pole.latitude, 360.0).relation_to(cell) == :partial
}

// The sides are moved to just short of the cell's northmost and southmost points, and just past.
test "a cell is judged against parallels to within a micrometer" (descent: Descent) {
  cell = descent.cell()
  top = 90.0 - degrees(plain.nearest(Position(90.0, 0.0), cell))
  bottom = degrees(plain.nearest(Position(-90.0, 0.0), cell)) - 90.0
  for (meters, is_clear) in [(micrometer, true), (micrometer / 2.0, false), (-1e-3, false)] {
    (above, below) = (top + degrees(meters), bottom - degrees(meters))
    if top < 90.0 - 1e-9 {
      expect band(above, 90.0).relation_to(cell) == if is_clear { :outside } else { :partial }
      expect band(-90.0, above).relation_to(cell) == if is_clear { :inside } else { :partial }
    }

    if bottom > -90.0 + 1e-9 {
      expect band(-90.0, below).relation_to(cell) == if is_clear { :outside } else { :partial }
      expect band(below, 90.0).relation_to(cell) == if is_clear { :inside } else { :partial }
    }
  }
}

fn band(south: F64, north: F64) -> BoundingBox { BoundingBox(south, -180.0, north, 180.0) }

test "so it is against a meridian from pole to pole" (descent: Descent) {
  cell = descent.cell()
  middle = cell.center().longitude
  corners = cell.corners()
  if cell.level() == 0 or corners.any(corner => corner.latitude.abs() > 89.9) { return }

  // A great circle never turns back east or west, so the cell's eastmost point is a corner.
  for (meters, is_clear) in [(micrometer, true), (micrometer / 2.0, false), (-1e-3, false)] {
    beyond = corners.map(
      corner => (corner.longitude - middle + 180.0).floor_mod(360.0)
        - 180.0
        + degrees(meters) / corner.latitude.to_radians().cos()
    )
    (side, far) = (middle + (beyond.max() else panic("a cell has corners")), middle + 180.0)
    (east, west) = (BoundingBox(-90.0, side, 90.0, far), BoundingBox(-90.0, far, 90.0, side))
    expect east.relation_to(cell) == if is_clear { :outside } else { :partial }
    expect west.relation_to(cell) == if is_clear { :inside } else { :partial }
  }
}

test "so it is against a box that's a point" (spot: Spot, level: Level, seed: u64) {
  var rng = random.new(seed)
  cell = Cell.at(spot.position(), level)
  for corner in cell.corners() {
    place = plain.travel(corner, 2.0 * pi * rng.float(), 2.0 * micrometer * rng.float())
    box = BoundingBox(place.latitude, place.longitude, place.latitude, place.longitude)
    distance = plain.nearest(place, cell)
    if distance >= micrometer { expect box.relation_to(cell) == :outside }
    if distance <= micrometer / 2.0 { expect box.relation_to(cell) == :partial }
  }
}

// Walks the border of a box that's about the cell's size, in steps of a small part of the cell.
test "a cell is partial just if a walk around the box comes to it" (
  spot: Spot,
  level: Level,
  seed: u64,
) {
  var rng = random.new(seed)
  cell = Cell.at(spot.position(), level)
  center = cell.center()
  size = center.distance_to(cell.corners()[0])
  a = plain.travel(center, 2.0 * pi * rng.float(), 3.0 * size * rng.float())
  b = plain.travel(center, 2.0 * pi * rng.float(), 3.0 * size * rng.float())
  turn = (b.longitude - a.longitude + 180.0).floor_mod(360.0) - 180.0
  (south, north) = (min(a.latitude, b.latitude), max(a.latitude, b.latitude))
  (west, east) = (a.longitude + min(turn, 0.0), a.longitude + max(turn, 0.0))
  var nearest = F64.infinity()
  for step in 0..=100 {
    share = F64(step) / 100.0
    (latitude, longitude) =
      (min(south + share * (north - south), north), west + share * (east - west))
    for (y, x) in [(south, longitude), (north, longitude), (latitude, west), (latitude, east)] {
      nearest = min(nearest, plain.nearest(Position(y, x), cell))
    }
  }

  box = BoundingBox(south, west, north, east)
  if nearest == 0.0 { expect box.relation_to(cell) == :partial }
  if nearest > size / 10.0 {
    expect box.relation_to(cell) == if box.contains(center) { :inside } else { :outside }
  }
}
