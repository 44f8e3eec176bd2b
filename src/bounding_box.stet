// Boxes between two parallels and two meridians, such as what a map shows.
import ./position { Position, PositionError, within_half_a_turn }

// The sides are in degrees, and the box runs eastward from `west`. Its longitudes are wrapped as a
// position's are, except that a box with every longitude runs from -180 to 180.
pub type BoundingBox {
  pub readonly south: F64,
  pub readonly west: F64,
  pub readonly north: F64,
  pub readonly east: F64,
}

pub type BoxError = bad_latitude(F64) | bad_longitude(F64) | south_above_north(F64, F64)

pub BoxError is Shown {
  fn text(self) -> Text {
    match self {
      :bad_latitude(latitude) => "{PositionError.bad_latitude(latitude)}"
      :bad_longitude(longitude) => "{PositionError.bad_longitude(longitude)}"
      :south_above_north(south, north) => "a box's south, {south}, is above its north, {north}"
    }
  }
}

// If east minus west is 360 or more, the box takes in every longitude.
pub fn BoundingBox.new(south: F64, west: F64, north: F64, east: F64) -> BoundingBox fails BoxError {
  claim never panics
  claim succeeds == (-90.0 <= south <= north <= 90.0 and west.is_finite() and east.is_finite())
  claim if succeeds { result.south == south and result.north == north }
  claim if succeeds and -180.0 < west <= 180.0 and -180.0 < east <= 180.0 and east - west < 360.0 {
    result.west == west and result.east == east
  }

  claim if succeeds and east - west >= 360.0 { result.west == -180.0 and result.east == 180.0 }

  if not (-90.0 <= south <= 90.0) { fail :bad_latitude(south) }
  if not (-90.0 <= north <= 90.0) { fail :bad_latitude(north) }
  if not west.is_finite() { fail :bad_longitude(west) }
  if not east.is_finite() { fail :bad_longitude(east) }
  if south > north { fail :south_above_north(south, north) }

  if east - west >= 360.0 {
    return BoundingBox { south, west: -180.0, north, east: 180.0 }
  }

  BoundingBox { south, west: within_half_a_turn(west), north, east: within_half_a_turn(east) }
}

// The sides count as part of the box, and so does a pole that it reaches.
pub fn BoundingBox.contains(self, position: Position) -> Bool {
  spec is_between_parallels = @south <= position.latitude <= @north
  spec is_pole = position.latitude.abs() == 90.0

  claim if is_pole or not is_between_parallels { result == is_between_parallels }
  claim if is_between_parallels and not is_pole and @west <= @east {
    result == (@west <= position.longitude <= @east)
  }

  // Across the date line, it leaves out just the gap between its sides.
  claim if is_between_parallels and not is_pole and @east < @west {
    result == not (@east < position.longitude < @west)
  }

  @has(position.latitude, position.longitude)
}

fn BoundingBox.has(self, latitude: F64, longitude: F64) -> Bool {
  @south <= latitude <= @north and (latitude.abs() == 90.0 or @has_longitude(longitude))
}

fn BoundingBox.has_longitude(self, longitude: F64) -> Bool {
  if @west <= @east {
    @west <= longitude <= @east
  } else {
    longitude >= @west or longitude <= @east
  }
}
