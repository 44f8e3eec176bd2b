// Makes the calls that are otherwise only tested in src/, where a test would still pass if users
// could no longer make them.
import spherecells { BadRadius, Cell, Circle, Covering, Position, PositionError, Side }

import ./helpers/places { around_paris, center_of_paris, louvre }

test "a stored number gives its cell back" {
  cell = Cell.at(louvre(), 12)
  expect Cell.from_id(cell.id) == cell and Cell.from_id(0) is none
  expect cell.face() == 2 and "{cell}" == "2/033303031301"
}

test "a cell overlaps its face, and not its neighbors" {
  cell = Cell.at(Position(0.0, 44.9), 3)
  expect cell.overlaps(Cell.of_face(0)) and Cell.of_face(0).overlaps(cell)
  expect not cell.overlaps(cell.neighbor(each(Side.all)))
}

test "on the face at longitude 0, the top is north and the right is east" {
  (side, latitude, longitude) = each(
    (Side.bottom, -90.0, 0.0),
    (Side.right, 0.0, 90.0),
    (Side.top, 90.0, 0.0),
    (Side.left, 0.0, -90.0),
  )
  expect Cell.of_face(0).neighbor(side).center() == Position(latitude, longitude)
}

test "a user can tell which of a position's numbers was refused" {
  expect Position(91.0, 0.0) fails PositionError.bad_latitude(_)
  expect Position(0.0, F64.infinity()) fails PositionError.bad_longitude(_)
}

test "a circle is covered alike by either call, and its label still builds" {
  paris = around_paris(1500.0)
  expect Covering(circle: paris, budget: 20, finest_level: 12).cells
    == Covering.of(paris, budget: 20, finest_level: 12).cells
}

// This stops building if either call gains a failure.
fn cover_twice(center: Position, radius: F64) -> (Covering, Covering) fails BadRadius {
  circle = Circle(center, radius)
  (Covering(circle, 20, 12), Covering.of(circle, 20, 12))
}

test "a caller that gives no coarsest level has no failure of a covering to handle" {
  (one, other) = cover_twice(center_of_paris(), 1500.0)
  expect one.cells.size == 6 and other.cells.size == 6
}
