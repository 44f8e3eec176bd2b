// Checks which places a box contains.
import spherecells { BoundingBox, BoxError, Cell, Position }

import ../src/samples { Spot }
import ./helpers/places { louvre }

test "a box in Paris has the Louvre and its own corner, but not the Eiffel Tower" {
  box = BoundingBox(48.85, 2.33, 48.87, 2.36)
  expect box.contains(louvre()) and box.contains(Position(48.85, 2.33))
  expect not box.contains(Position(48.8584, 2.2945))
}

test "a box has its sides, and nothing beyond" {
  box = BoundingBox(10.0, 20.0, 30.0, 40.0)
  (latitude, away_north) = each((10.0, -90.0), (30.0, 90.0))
  (longitude, away_east) = each((20.0, -180.0), (40.0, 180.0))
  expect box.contains(Position(latitude, longitude))
  expect not box.contains(Position(latitude.nextafter(away_north), longitude))
  expect not box.contains(Position(latitude, longitude.nextafter(away_east)))
}

test "a box can cross the date line, however its sides are written" {
  box = BoundingBox(-20.0, each(177.0, -183.0), -16.0, -178.0)
  expect box.contains(Position(-18.0, each(178.4, 180.0, -178.0)))
  expect not box.contains(Position(-18.0, each(-177.9, 0.0)))

  same = BoundingBox(-20.0, 177.0, -16.0, 182.0)
  expect same.west == box.west and same.east == box.east
  expect same.contains(Position(-18.0, each(178.4, 180.0, -178.0)))
  expect not same.contains(Position(-18.0, each(-177.9, 0.0)))
}

test "a side on the date line has the places there" {
  (west, east, inner, outer) = each((-180.0, -170.0, -175.0, 175.0), (170.0, 180.0, 175.0, -175.0))
  box = BoundingBox(0.0, west, 1.0, east)
  expect box.contains(Position(0.5, -180.0)) and box.contains(Position(0.5, inner))
  expect not box.contains(Position(0.5, outer))
}

test "a box that's 360 degrees wide, or more, has every longitude" {
  (west, east) = each((-180.0, 180.0), (0.2, 360.2), (10.0, 380.0), (-1e308, 1e308))
  box = BoundingBox(0.0, west, 1.0, east)
  expect box.contains(Position(0.5, F64(each(-180..180)) + 0.1))
  expect not box.contains(Position(1.1, 0.0))
}

test "a box may be a line or a point" {
  (west, east) = each((180.0, 180.0), (180.0, -180.0), (-180.0, -180.0))
  box = BoundingBox(each(0.0, 5.0), west, 5.0, east)
  expect box.contains(Position(5.0, 180.0))
  expect not box.contains(Position(5.0, each(179.999, -179.999, 0.0)))
}

test "a box from 350.1 to -9.9 is a line, though they wrap to different floats" {
  line = BoundingBox(0.0, 350.1, 1.0, -9.9)
  expect line.contains(Position(0.5, -9.9)) and line.contains(Position(0.5, 350.1))
  expect not line.contains(Position(0.5, 100.0)) and not line.contains(Position(0.5, -9.89))
  expect BoundingBox(0.0, -9.9, 1.0, 350.1).contains(Position(0.5, 100.0))

  wide = BoundingBox(0.0, 350.2, 1.0, -9.9)
  expect wide.contains(Position(0.5, 100.0)) and not wide.contains(Position(0.5, -9.85))
}

test "that line's sides read back swapped, and a box of two turns isn't a line" {
  line = BoundingBox(0.0, 350.1, 1.0, -9.9)
  expect line.west == -9.9 and line.east == -9.899_999_999_999_977
  expect BoundingBox(0.0, 710.1, 1.0, -9.9).contains(Position(0.5, each(100.0, -9.9, 710.1)))
}

fn floats_around(number: F64) -> [F64; 5] {
  (below, above) = (number.nextafter(-1e9), number.nextafter(1e9))
  [below.nextafter(-1e9), below, number, above, above.nextafter(1e9)]
}

// Many of these have their sides on the date line, or one on each side of it.
test "a box whose sides are about a turn apart is as wide as east minus west says" (spot: Spot) {
  meridian = spot.position().longitude + each(-360.0, 0.0, 360.0, 720.0)
  for west in floats_around(meridian) {
    for east in [-360.0, 0.0, 360.0].flat_map(turn => floats_around(meridian + turn).list()) {
      (box, width) = (BoundingBox(0.0, west, 1.0, east), east - west)
      is_thin = -360.0 <= width < -359.0 or 0.0 <= width < 1.0
      for away in [0.01, 180.0, -0.01] {
        place = Position(0.5, meridian + away)
        expect box.contains(place) == not is_thin
        expect box.relation_to(Cell.at(place)) == if is_thin { :outside } else { :inside }
      }

      for place in [Position(0.5, west), Position(0.5, east)] {
        expect box.contains(place) and box.relation_to(Cell.at(place)) != :outside
      }
    }
  }
}

test "a box that reaches a pole has it, whatever its longitudes" {
  (north, south) = (BoundingBox(80.0, 10.0, 90.0, 20.0), BoundingBox(-90.0, 10.0, -90.0, 20.0))
  expect north.contains(Position(90.0, 0.0)) and not north.contains(Position(89.0, 30.0))
  expect south.contains(Position(-90.0, 0.0)) and not south.contains(Position(90.0, 15.0))
}

test "a box says which of its numbers was refused" {
  not_finite = each(F64.nan(), F64.infinity(), -F64.infinity())
  latitude = each(not_finite, 90.000_001, -90.000_001)
  expect BoundingBox(10.0, 0.0, 5.0, 1.0) fails BoxError.south_above_north(_, _)
  expect BoundingBox(latitude, 0.0, 5.0, 1.0) fails :bad_latitude(_)
  expect BoundingBox(0.0, 0.0, latitude, 1.0) fails :bad_latitude(_)
  expect BoundingBox(0.0, not_finite, 5.0, 1.0) fails :bad_longitude(_)
  expect BoundingBox(0.0, 0.0, 5.0, not_finite) fails :bad_longitude(_)
}

expect "{BoxError.south_above_north(10.0, 5.0)}" == "a box's south, 10, is above its north, 5"
expect "{BoxError.bad_latitude(91.0)}" == "a latitude has to be from -90 to 90, and 91 isn't"
expect "{BoxError.bad_longitude(F64.infinity())}".starts_with("a longitude has to be finite")
