import math { pi }

import ./samples { Spot }

expect "{Position(51.5, -0.25)}" == "(51.5, -0.25)"
expect Position(90.1, 0.0) fails :bad_latitude(_)
expect Position(-90.1, 0.0) fails :bad_latitude(_)
expect Position(F64.nan(), 0.0) fails :bad_latitude(_)
expect Position(0.0, each(F64.nan(), F64.infinity(), -F64.infinity())) fails :bad_longitude(_)

test "a place is the same however it's written" {
  expect Position(10.0, -180.0) == Position(10.0, 180.0)
  expect Position(10.0, 540.0) == Position(10.0, 180.0)
  expect Position(10.0, 350.0) == Position(10.0, -10.0)
  expect Position(10.0, -350.0) == Position(10.0, 10.0)
  expect Position(90.0, 123.0) == Position(90.0, -45.0)
  expect Position(-90.0, 123.0) == Position(-90.0, -45.0)
  expect "{Position(-0.0, -360.0)}" == "(0, 0)"
}

test "any finite longitude is accepted" (longitude: F64) {
  if longitude.is_finite() { expect Position(0.0, longitude).longitude.abs() <= 180.0 }
}

test "distances are right from a millimeter to the far side of the globe" {
  degrees = each(0.0, 1e-8, 1.0, 90.0, 179.999_999_99, 180.0)
  meters = degrees / 180.0 * pi * earth_radius
  expect (Position(0.0, 0.0).distance_to(Position(0.0, degrees)) - meters).abs() < 1e-8
  expect (Position(90.0, 0.0).distance_to(Position(90.0 - degrees, 77.0)) - meters).abs() < 1e-8
}

test "London is 344 km from Paris" {
  meters = Position(51.5074, -0.1278).distance_to(Position(48.8566, 2.3522))
  expect (meters / 1000.0).round() == 344.0
}

test "a position reads back from its direction" (spot: Spot) {
  position = spot.position()
  expect Position.toward(position.direction()).distance_to(position) < 1e-8
}
