// Checks how cells are judged against circles, where it's closest.
import spherecells { BadRadius, Cell, Circle, Level, Position }

import ../src/samples { Descent, Spot, all_cells }
import ./helpers/plain { half_way_around, micrometer }

expect Circle(Position(0.0, 0.0), each(-1e-9, -F64.infinity(), F64.nan())) fails BadRadius { .. }
expect Circle(Position(0.0, 0.0), F64(0.0).nextafter(-1.0)) fails BadRadius { .. }
expect "{BadRadius { radius: -1.0 }}" == "a radius has to be 0 or more, and -1 isn't"

// These are where a circle changes its shape, and so where a cap's angle is at its limits.
test "every radius next to 0, a quarter turn or half a turn makes a circle" {
  (center, mark) = (Position(10.0, 20.0), each(-0.0, half_way_around / 2.0, half_way_around))
  var below = mark, above = mark
  for _ in 0..20 {
    expect Circle(center, below).contains(center) and Circle(center, above).contains(center)
    (below, above) = (below.nextafter(0.0), above.nextafter(1e9))
  }
}

test "a circle has its rim, and nothing beyond" {
  (center, rim) = (Position(10.0, 179.0), Position(11.0, -179.0))
  circle = Circle(center, center.distance_to(rim))
  expect circle.contains(center) and circle.contains(rim)
  expect not circle.contains(Position(11.000_000_001, -179.0))
}

test "a circle that reaches the far side has every cell inside it" (spot: Spot) {
  circle = Circle(spot.position(), each(half_way_around, 1e9, F64.infinity()))
  far_side = plain.antipode(spot.position())
  expect circle.contains(far_side) and circle.relation_to(Cell.at(far_side)) == :inside
  expect all_cells(1).all(cell => circle.relation_to(cell) == :inside)
}

test "a circle that stops just short of the far side doesn't have it inside" (spot: Spot) {
  circle = Circle(spot.position(), half_way_around.nextafter(0.0))
  expect circle.relation_to(Cell.at(plain.antipode(spot.position()))) == :partial
}

// Grows a circle to just short of the cell's nearest and farthest points, and just past them.
fn expect_exact_relations(center: Position, cell: Cell) {
  (nearest, farthest) = (plain.nearest(center, cell), plain.farthest(center, cell))
  if nearest >= micrometer {
    expect Circle(center, nearest - micrometer).relation_to(cell) == :outside
  }

  expect Circle(center, nearest).relation_to(cell) == :partial
  expect Circle(center, (nearest + farthest) / 2.0).relation_to(cell) == :partial
  expect Circle(center, farthest - micrometer / 10.0).relation_to(cell) == :partial
  expect Circle(center, farthest + micrometer).relation_to(cell) == :inside

  // A cell has to clear the rim by far more than rounding needs, since no test tries every
  // rounding.
  too_close = micrometer / 2.0
  if nearest >= too_close {
    expect Circle(center, nearest - too_close).relation_to(cell) == :partial
  }

  if farthest + too_close < half_way_around {
    expect Circle(center, farthest + too_close).relation_to(cell) == :partial
  }
}

test "any cell is judged to within a micrometer" (spot: Spot, descent: Descent) {
  expect_exact_relations(spot.position(), descent.cell())
}

test "so are the cells around the center, and around the far side" (spot: Spot, level: Level) {
  center = spot.position()
  for place in [center, plain.antipode(center)] {
    cell = Cell.at(place, level)
    expect_exact_relations(center, cell)
    for neighbor in cell.neighbors() { expect_exact_relations(center, neighbor) }
  }
}

test "so are the cells a quarter of the way around" (spot: Spot, level: Level, degrees: u16) {
  center = spot.position()
  place = plain.travel(center, F64(degrees).to_radians(), half_way_around / 2.0)
  expect_exact_relations(center, Cell.at(place, level))
}

test "a position on the rim is in no cell that's outside" (center: Spot, rim: Spot) {
  (from, to) = (center.position(), rim.position())
  circle = Circle(from, from.distance_to(to))
  for level in 0..=29 { expect circle.relation_to(Cell.at(to, level)) != :outside }
}

test "a position just past the rim is in no cell that's inside" (center: Spot, rim: Spot) {
  (from, to) = (center.position(), rim.position())
  if from.distance_to(to) == 0.0 { return }
  circle = Circle(from, from.distance_to(to).nextafter(0.0))
  expect not circle.contains(to)
  for level in 0..=29 { expect circle.relation_to(Cell.at(to, level)) != :inside }
}
