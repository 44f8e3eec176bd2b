import math { pi }

import ./samples { Spot }

expect "{Position(51.5, -0.25)}" == "(51.5, -0.25)"
expect Position(90.1, 0.0) fails :bad_latitude(_)
expect Position(-90.1, 0.0) fails :bad_latitude(_)
expect Position(F64.nan(), 0.0) fails :bad_latitude(_)
expect Position(0.0, each(F64.nan(), F64.infinity(), -F64.infinity())) fails :bad_longitude(_)

expect Position(
  each(F64(90.0).nextafter(91.0), F64(-90.0).nextafter(-91.0)),
  0.0,
) fails :bad_latitude(_)

expect "{PositionError.bad_latitude(91.0)}" == "a latitude has to be from -90 to 90, and 91 isn't"
expect "{PositionError.bad_longitude(F64.nan())}" == "a longitude has to be finite, and NaN isn't"

test "a place is the same however it's written" {
  expect Position(10.0, -180.0) == Position(10.0, 180.0)
  expect Position(10.0, 540.0) == Position(10.0, 180.0)
  expect Position(10.0, 350.0) == Position(10.0, -10.0)
  expect Position(10.0, -350.0) == Position(10.0, 10.0)
  expect Position(90.0, 123.0) == Position(90.0, -45.0)
  expect Position(-90.0, 123.0) == Position(-90.0, -45.0)
  expect "{Position(-0.0, -360.0)}" == "(0, 0)"
}

// Doubles a number of turns until it's over half of what's left, and takes it off. That never
// rounds.
fn plain_longitude(degrees: F64) -> F64 {
  var rest = degrees
  while not (-180.0 < rest <= 180.0) {
    var turns = 360.0
    while turns <= rest.abs() / 2.0 { turns *= 2.0 }
    rest -= turns.copysign(rest)
  }

  rest
}

fn expect_exact_wrap(longitude: F64) {
  expect Position(10.0, longitude).longitude == plain_longitude(longitude)
}

test "a longitude goes around the globe without rounding" (longitude: F64) {
  if longitude.is_finite() { expect_exact_wrap(longitude) }
}

test "so do those next to a half turn, and the largest" {
  for half_turns in -8..=8 {
    mark = 180.0 * F64(half_turns)
    for longitude in [mark, mark.nextafter(1e9), mark.nextafter(-1e9), mark + 0.1, mark - 0.1] {
      expect_exact_wrap(longitude)
    }
  }

  for longitude in [1e17, -1e17, F64.max_value(), -F64.max_value()] { expect_exact_wrap(longitude) }
}

test "any finite longitude is accepted" (longitude: F64) {
  if longitude.is_finite() { expect Position(0.0, longitude).longitude.abs() <= 180.0 }
}

test "distances are right from a millimeter to the far side of the globe" {
  degrees = each(0.0, 1e-8, 1.0, 90.0, 179.999_999_99, 180.0)
  meters = degrees / 180.0 * pi * earth_radius
  expect (Position(0.0, 0.0).distance_to(Position(0.0, degrees)) - meters).abs() < 1e-8
  expect (Position(90.0, 0.0).distance_to(Position(90.0 - degrees, 77.0)) - meters).abs() < 1e-8
}

test "London is 344 km from Paris" {
  meters = Position(51.5074, -0.1278).distance_to(Position(48.8566, 2.3522))
  expect (meters / 1000.0).round() == 344.0
}

test "a position reads back from its direction" (spot: Spot) {
  position = spot.position()
  expect Position.toward(position.direction()).distance_to(position) < 1e-8
}

// The claim that a direction is within its square's edges starts from this.
test "a direction is a unit vector" (spot: Spot) {
  expect (spot.position().direction().length() - 1.0).abs() < 1e-15
}
