// Boxes between two parallels and two meridians, such as what a map shows.
import vectors { Vec3 }

import ./arc { Arc }
import ./cell { Cell }
import ./outline { Outline }
import ./point { Point }
import ./position { Position, PositionError, degrees_of, direction_of, within_half_a_turn }
import ./shape { Relation, Shape, cells_agree, margin }

// The sides are in degrees, and the box runs eastward from `west`. Its longitudes are wrapped as a
// position's are, except that a box with every longitude runs from -180 to 180.
pub type BoundingBox {
  pub readonly south: F64,
  pub readonly west: F64,
  pub readonly north: F64,
  pub readonly east: F64,
}

pub type BoxError = bad_latitude(F64) | bad_longitude(F64) | south_above_north(F64, F64)

pub BoxError is Shown {
  fn text(self) -> Text {
    match self {
      :bad_latitude(latitude) => "{PositionError.bad_latitude(latitude)}"
      :bad_longitude(longitude) => "{PositionError.bad_longitude(longitude)}"
      :south_above_north(south, north) => "a box's south, {south}, is above its north, {north}"
    }
  }
}

// If east minus west is 360 or more, the box takes in every longitude. If it's -360, the box is
// just one meridian.
pub fn BoundingBox.new(south: F64, west: F64, north: F64, east: F64) -> BoundingBox fails BoxError {
  claim never panics
  claim succeeds == (-90.0 <= south <= north <= 90.0 and west.is_finite() and east.is_finite())
  claim if succeeds { result.south == south and result.north == north }
  claim if succeeds and -180.0 < west <= 180.0 and -180.0 < east <= 180.0 and east - west < 360.0 {
    result.west == west and result.east == east
  }

  claim if succeeds and east - west >= 360.0 { result.west == -180.0 and result.east == 180.0 }

  if not (-90.0 <= south <= 90.0) { fail :bad_latitude(south) }
  if not (-90.0 <= north <= 90.0) { fail :bad_latitude(north) }
  if not west.is_finite() { fail :bad_longitude(west) }
  if not east.is_finite() { fail :bad_longitude(east) }
  if south > north { fail :south_above_north(south, north) }

  if east - west >= 360.0 {
    return BoundingBox { south, west: -180.0, north, east: 180.0 }
  }

  (start, end) = (within_half_a_turn(west), within_half_a_turn(east))

  // Sides that are a turn apart are one meridian, but can wrap to different floats. The box takes
  // the short way between them, so that it has the places that are written either way.
  if east - west == -360.0 and is_long_way(start, end) {
    return BoundingBox { south, west: end, north, east: start }
  }

  BoundingBox { south, west: start, north, east: end }
}

// Says whether it's over half a turn eastward from one wrapped longitude to another.
fn is_long_way(from: F64, to: F64) -> Bool { -180.0 < to - from < 0.0 or to - from > 180.0 }

// The sides count as part of the box, and so does a pole that it reaches.
pub fn BoundingBox.contains(self, position: Position) -> Bool {
  spec is_between_parallels = @south <= position.latitude <= @north
  spec is_pole = position.latitude.abs() == 90.0

  claim never panics
  claim if is_pole or not is_between_parallels { result == is_between_parallels }
  claim if is_between_parallels and not is_pole and @west <= @east {
    result == (@west <= position.longitude <= @east)
  }

  // Across the date line, it leaves out just the gap between its sides.
  claim if is_between_parallels and not is_pole and @east < @west {
    result == not (@east < position.longitude < @west)
  }

  @has(position.latitude, position.longitude)
}

fn BoundingBox.has(self, latitude: F64, longitude: F64) -> Bool {
  @south <= latitude <= @north and (latitude.abs() == 90.0 or @has_longitude(longitude))
}

fn BoundingBox.has_longitude(self, longitude: F64) -> Bool {
  if @west <= @east {
    @west <= longitude <= @east
  } else {
    longitude >= @west or longitude <= @east
  }
}

// `inside` and `outside` can be relied on for every position in the cell. A cell that's within a
// micrometer of a side may be `partial` without crossing it.
pub fn BoundingBox.relation_to(self, cell: Cell) -> Relation {
  outline = Outline(cell)
  (latitude, longitude) = degrees_of(outline.center)
  if @south_or_north_meets(outline, latitude) or @west_or_east_meets(outline) { return :partial }

  if @has(latitude, longitude) { :inside } else { :outside }
}

// Takes the latitude of the cell's center too.
fn BoundingBox.south_or_north_meets(self, outline: Outline, center: F64) -> Bool {
  // A parallel can only reach the cell if it's this near to the center. An arc of less than half a
  // turn is under twice as long as its chord.
  reach = (2.0 * (outline.radius + margin)).to_degrees()

  // Each side is paired with its own pole. If it's there, nothing is beyond it, so it's no border.
  [(@south, -90.0), (@north, 90.0)].any(
    ((side, pole)) => side != pole
      and (side - center).abs() <= reach
      and @parallel_meets(side, outline)
  )
}

// A box with every longitude has nothing beside it, so its west and east are no border.
fn BoundingBox.west_or_east_meets(self, outline: Outline) -> Bool {
  not @has_every_longitude()
    and (@meridian_meets(@west, outline) or @meridian_meets(@east, outline))
}

fn BoundingBox.has_every_longitude(self) -> Bool { @west == -180.0 and @east == 180.0 }

// The side is taken in two halves, since it may run from pole to pole.
fn BoundingBox.meridian_meets(self, longitude: F64, outline: Outline) -> Bool {
  middle = Point.toward(direction_of((@south + @north) / 2.0, longitude))
  [@south, @north].any(
    end => outline.meets(Arc(middle, Point.toward(direction_of(end, longitude))))
  )
}

// Tries each place where the side could be nearest to the cell: at its own ends, due north or south
// of a corner, and where it's nearest to an edge.
fn BoundingBox.parallel_meets(self, latitude: F64, outline: Outline) -> Bool {
  [@west, @east].any(longitude => outline.reaches(direction_of(latitude, longitude)))
    or outline.edges.any(edge => {
      (one, other) = nearest_longitudes(latitude, edge.normal)
      [degrees_of(edge.start).1, one, other].any(
        longitude => @has_longitude(longitude)
          and outline.reaches(direction_of(latitude, longitude))
      )
    })
}

// Returns where a parallel crosses a great circle, or twice where it comes nearest.
fn nearest_longitudes(latitude: F64, normal: Vec3<F64>) -> (F64, F64) {
  angle = latitude.to_radians()
  height = normal.z * angle.sin()
  swing = normal.x.hypot(normal.y) * angle.cos()

  // The parallel is off the circle's plane by `height + swing * cos(turn)`, where `turn` is
  // measured from the normal's longitude.
  turn = max((swing - height) * (swing + height), 0.0).sqrt().atan2(-height).to_degrees()
  middle = degrees_of(normal).1
  (within_half_a_turn(middle - turn), within_half_a_turn(middle + turn))
}

pub BoundingBox is Shape {
  fn contains(self, position: Position) -> Bool { @contains(position) }
  fn relation_to(self, cell: Cell) -> Relation { @relation_to(cell) }
}

// The assumption in shape.stet, for a box. bounding_box.tests tries it at the sides.
pub proof fn cells_always_agree(south: F64, west: F64, north: F64, east: F64, place: Position) {
  tested claim if BoundingBox(south, west, north, east) returns box { cells_agree(box, place) }
}
