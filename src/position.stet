// Positions on the globe, which is taken to be a perfect sphere.
import vectors { Vec3, vec3 }

// The Earth's mean radius, in meters.
pub const earth_radius = 6_371_008.8

// Degrees north and east. Each place has just one form, so that it can't fall in two cells: a
// pole's longitude is 0, and the longitude opposite Greenwich is 180 and not -180.
pub type Position { pub readonly latitude: F64, pub readonly longitude: F64 }
  where -90.0 <= latitude <= 90.0 and -180.0 < longitude <= 180.0
  claim if @latitude.abs() == 90.0 { @longitude == 0.0 }
  claim not identical(@latitude, -0.0) and not identical(@longitude, -0.0)

pub Position is Equal

pub Position is Shown {
  fn text(self) -> Text { "({@latitude}, {@longitude})" }
}

pub type PositionError = bad_latitude(F64) | bad_longitude(F64)

pub PositionError is Shown {
  fn text(self) -> Text {
    match self {
      :bad_latitude(latitude) => "a latitude has to be from -90 to 90, and {latitude} isn't"
      :bad_longitude(longitude) => "a longitude has to be finite, and {longitude} isn't"
    }
  }
}

// Takes degrees. A longitude may go around the globe, so 350 is the same as -10.
pub fn Position.new(latitude: F64, longitude: F64) -> Position fails PositionError {
  claim succeeds == (-90.0 <= latitude <= 90.0 and longitude.is_finite())
  claim if succeeds { result.latitude == latitude }
  claim if succeeds and latitude.abs() < 90.0 and -180.0 < longitude <= 180.0 {
    result.longitude == longitude
  }

  if not (-90.0 <= latitude <= 90.0) { fail :bad_latitude(latitude) }
  if not longitude.is_finite() { fail :bad_longitude(longitude) }

  usual_form(latitude, longitude)
}

fn usual_form(latitude: F64, longitude: F64) -> Position {
  if latitude.abs() == 90.0 { return Position { latitude, longitude: 0.0 } }

  // Adding zero turns -0 into 0.
  Position { latitude: latitude + 0.0, longitude: within_half_a_turn(longitude) + 0.0 }
}

// None of these steps rounds.
internal fn within_half_a_turn(degrees: F64) -> F64 {
  if -180.0 < degrees <= 180.0 { return degrees }
  rest = degrees % 360.0
  if rest > 180.0 { rest - 360.0 } else if rest <= -180.0 { rest + 360.0 } else { rest }
}

// Returns the distance along the ground, in meters.
pub fn Position.distance_to(self, other: Position) -> F64 {
  (a, b) = (@direction(), other.direction())

  // The dot product alone would lose short distances to rounding.
  a.cross(b).length().atan2(a.dot(b)) * earth_radius
}

// The unit vector from the globe's center. x points to (0, 0), y to (0, 90) and z to the North
// Pole.
internal fn Position.direction(self) -> Vec3<F64> { direction_of(@latitude, @longitude) }

internal fn direction_of(latitude: F64, longitude: F64) -> Vec3<F64> {
  (up, around) = (latitude.to_radians(), longitude.to_radians())
  from_axis = up.cos()
  vec3(from_axis * around.cos(), from_axis * around.sin(), up.sin())
}

// The vector's length doesn't matter.
internal fn Position.toward(direction: Vec3<F64>) -> Position {
  (latitude, longitude) = degrees_of(direction)
  usual_form(latitude, longitude)
}

// Returns a latitude and a longitude, which needn't be in a position's usual form.
internal fn degrees_of(direction: Vec3<F64>) -> (F64, F64) {
  latitude = direction.z.atan2(direction.x.hypot(direction.y))
  (latitude.to_degrees(), direction.y.atan2(direction.x).to_degrees())
}

// So nothing that's worked out from a position, such as its cell, can tell equal ones apart.
pub proof fn equal_positions_are_identical(a: Position, b: Position) {
  claim (a == b) == identical(a, b)
}
