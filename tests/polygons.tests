// Checks which places a polygon contains.
import math { pi }
import spherecells { BoundingBox, Polygon, Position }

import ../src/samples { Spot }
import ./helpers/plain
import ./helpers/places { manhattan, octants, whole_degrees }
import ./helpers/rings { positions, rewritten, ring }

test "a long edge bends away from a parallel" {
  box = BoundingBox(40.0, -60.0, 60.0, 60.0)
  polygon = Polygon([ring([(40, -60), (40, 60), (60, 60), (60, -60)])])
  expect box.contains(Position(45.0, 0.0)) and not box.contains(Position(65.0, 0.0))
  expect polygon.contains(Position(65.0, 0.0)) and not polygon.contains(Position(45.0, 0.0))
}

test "a ring with the corners of a world map is a sliver at the date line" {
  world = positions([(-85.0, -179.9), (85.0, -179.9), (85.0, 179.9), (-85.0, 179.9)])
  mask = Polygon([world, ring([(48, 2), (49, 2), (49, 3), (48, 3)])])
  expect mask.contains(Position(48.5, 2.5)) and mask.contains(Position(0.0, 180.0))
  expect not mask.contains(Position(0.0, 0.0))
}

test "a ring can go around a pole" {
  polygon = Polygon([ring([(-70, 0), (-70, 90), (-70, 180), (-70, -90)])])
  expect polygon.contains(Position(-90.0, 0.0)) and polygon.contains(Position(-76.0, 45.0))
  expect not polygon.contains(Position(-75.0, 45.0)) and not polygon.contains(Position(90.0, 0.0))
}

test "an edge can go through a pole" {
  polygon = Polygon([ring([(80, 0), (80, 180), (70, 90)])])
  expect polygon.contains(Position(89.999, 90.0)) and not polygon.contains(Position(89.999, -90.0))
}

test "a zone has its island, and not its park, however it's written" {
  zone = Polygon(each(manhattan(), rewritten(manhattan())))
  expect zone.contains(Position(40.758, -73.9855)) and zone.contains(Position(40.689, -74.019))
  expect not zone.contains(Position(40.781, -73.966))
  expect not zone.contains(Position(40.744, -74.032))
}

test "two rings may meet at a corner that both list" {
  polygon = Polygon([ring([(0, 0), (0, 4), (4, 4), (4, 0)]), ring([(0, 0), (1, 2), (2, 1)])])
  expect polygon.contains(Position(3.0, 3.0)) and not polygon.contains(Position(1.0, 1.0))
}

test "they may even pass through each other at such corners" {
  square = ring([(0, 0), (0, 4), (4, 4), (4, 0)])
  polygon = Polygon([square, ring([(0, 0), (1, 3), (4, 4), (6, -2)])])
  expect polygon.contains(Position(0.5, 3.0)) and polygon.contains(Position(4.0, -0.5))
  expect not polygon.contains(Position(3.0, 1.0)) and not polygon.contains(Position(5.0, 5.0))
}

test "a ring encloses its smaller side, even if that's nearly half the globe" {
  latitude = each(0.0001, -0.0001)
  corners = [0.0, 120.0, -120.0].map(longitude => Position(latitude, longitude))
  polygon = Polygon([each(corners, corners.reversed())])
  expect polygon.contains(Position(90.0, 0.0)) == (latitude > 0.0)
  expect polygon.contains(Position(-90.0, 0.0)) == (latitude < 0.0)
}

test "every place at whole degrees is in just one of eight triangles" {
  triangles = octants()
  for place in whole_degrees() {
    expect triangles.count(triangle => triangle.contains(place)) == 1
  }
}

test "a place on an edge of nearly half a turn is in just one of the polygons that share it" (
  spot: Spot,
  degrees: u16,
) {
  (middle, heading) = (spot.position(), F64(degrees % 360).to_radians())
  reach = plain.half_way_around / 2.0 - each(1.0, 1e3, 1e6)
  (from, to) = (plain.travel(middle, heading, reach), plain.travel(middle, heading + pi, reach))
  left = Polygon([[from, to, plain.travel(middle, heading - pi / 2.0, 1e6)]])
  right = Polygon([[to, from, plain.travel(middle, heading + pi / 2.0, 1e6)]])

  // The edge is somewhere among these, since its ends were rounded.
  var low = -0.1, high = 0.1
  for _ in 0..40 {
    meters = (low + high) / 2.0
    place = plain.travel(middle, heading + pi / 2.0, meters)
    expect left.contains(place) != right.contains(place)
    if left.contains(place) { low = meters } else { high = meters }
  }

  expect -0.1 < low and high < 0.1
}
