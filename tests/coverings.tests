// Checks coverings against plain geometry.
import math { pi }
import random
import spherecells {
  Budget, Cell, Circle, Covering, IdRange, Level, Position, earth_radius, max_level,
}

import ../src/samples { Spot, all_cells }
import ./helpers/places { center_of_paris }
import ./helpers/plain { half_way_around }
import ./helpers/sorted_table { times_found }

// A radius from 0 to half way around the globe, often very close to either end or to the middle.
data Reach { near: Landmark, fraction: u16, halvings: Halvings }

type Landmark = nothing | under_hemisphere | over_hemisphere | everything
type Halvings = Int where 0 <= it <= 40
type SmallBudget = Int where 6 <= it <= 60

fn Reach.meters(self) -> F64 {
  offset = (F64(@fraction) / 65_535.0).ldexp(-@halvings) / 2.0
  share = match @near {
    :nothing => offset
    :under_hemisphere => 0.5 - offset
    :over_hemisphere => 0.5 + offset
    :everything => 1.0 - offset
  }

  share * half_way_around
}

// Walks down from `cell`, and expects that whatever the covering leaves out is clear of the circle.
fn expect_nothing_missed(circle: Circle, covering: Covering, cell: Cell) {
  if covering.cells.any(covered => covered.cell == cell) { return }
  if covering.cells.any(covered => cell.contains(covered.cell)) {
    for child in samples.children_of(cell) { expect_nothing_missed(circle, covering, child) }
  } else {
    expect plain.nearest(circle.center, cell) > circle.radius
  }
}

fn expect_sound(circle: Circle, budget: Budget, finest_level: Level) {
  covering = Covering(circle, budget, finest_level)
  expect 1 <= covering.cells.size <= budget
  for face in all_cells(0) { expect_nothing_missed(circle, covering, face) }
  for at, covered in covering.cells {
    expect covered.cell.level() <= finest_level
    expect covering.cells[..at].all(earlier => earlier.cell.last_id() < covered.cell.first_id())
    expect plain.nearest(circle.center, covered.cell) <= circle.radius + 1e-6

    farthest = plain.farthest(circle.center, covered.cell)
    if covered.is_inside {
      expect farthest <= circle.radius
    } else {
      expect farthest > circle.radius - 1e-6
    }

    // A cell that's inside the circle is never split.
    if covered.cell.parent() is some(parent) {
      expect plain.farthest(circle.center, parent) > circle.radius - 1e-6
    }
  }
}

test "a covering keeps its rules" (spot: Spot, reach: Reach, budget: SmallBudget) {
  expect_sound(Circle(spot.position(), reach.meters()), budget, max_level)
}

test "it keeps them at a coarser level too" (spot: Spot, reach: Reach, finest_level: Level) {
  expect_sound(Circle(spot.position(), reach.meters()), 12, finest_level)
}

test "it keeps them at the poles, the date line and the cube's corners" {
  latitude = each(90.0, -90.0, 0.0, 45.0, 35.264_389_682_754_654)
  center = Position(latitude, each(0.0, 45.0, 180.0))
  radius = each(0.0, 0.01, 1e3, 5e6, half_way_around / 2.0, 2e7, half_way_around - 0.01)
  expect_sound(Circle(center, radius), each(6, 7, 40), max_level)
}

test "a position on the rim is in exactly one cell" (center: Spot, rim: Spot, budget: SmallBudget) {
  (from, to) = (center.position(), rim.position())
  covering = Covering(Circle(from, from.distance_to(to)), budget, max_level)
  expect covering.cells.count(covered => covered.cell.contains(Cell.at(to))) == 1
}

test "the whole globe is its six faces" {
  covering = Covering(Circle(Position(12.0, 34.0), F64.infinity()), each(6, 1000), max_level)
  expect covering.cells.map(covered => covered.cell) == all_cells(0)
  expect covering.cells.all(covered => covered.is_inside)
}

test "a point is covered by its finest cell, whatever the budget" {
  place = center_of_paris()
  covering = Covering(Circle(place, 0.0), each(6, Int.max_value()), max_level)
  expect covering.cells.map(covered => (covered.cell, covered.is_inside))
    == [(Cell.at(place), false)]
}

test "with no limit, only the finest cells are left on the rim" {
  covering = Covering(Circle(Position(90.0, 0.0), 1e6), Int.max_value(), finest_level: 7)
  expect covering.cells.all(covered => covered.is_inside or covered.cell.level() == 7)
  expect covering.cells.any(covered => covered.cell.level() < 6)
}

// The rules alone would be kept by whole faces.
test "a larger budget gives a closer fit" {
  (budget, limit) = each((6, 2.5), (8, 2.15), (20, 1.42), (100, 1.1))
  var rng = random.new(1), total = 0.0
  for _ in 0..50 {
    center = Position(180.0 * rng.float() - 90.0, 360.0 * rng.float())
    radius = 1e5 + 1e5 * rng.float()
    circle_area = 2.0 * pi * earth_radius * earth_radius * (1.0 - (radius / earth_radius).cos())
    cells = Covering(Circle(center, radius), budget, max_level).cells
    total += cells.sum(covered => plain.area(covered.cell)) / circle_area
  }

  expect 1.0 < total / 50.0 < limit
}

test "the whole globe is one range" {
  ranges = Covering(Circle(Position(0.0, 0.0), F64.infinity()), 6, max_level).ranges()
  expect ranges == [IdRange { first: 1, last: Cell.of_face(5).last_id(), is_inside: true }]
}

test "the ranges hold just the covering's cells" (spot: Spot, reach: Reach, budget: SmallBudget) {
  covering = Covering(Circle(spot.position(), reach.meters()), budget, max_level)
  ranges = covering.ranges()
  for covered in covering.cells {
    holders = ranges.filter(
      range => range.first <= covered.cell.first_id() and covered.cell.last_id() <= range.last
    )
    expect holders.map(range => range.is_inside) == [covered.is_inside]
  }

  expect ranges.sum(range => range.last - range.first + 2)
    == covering.cells.sum(covered => covered.cell.last_id() - covered.cell.first_id() + 2)
  for at in 1..ranges.size {
    (before, after) = (ranges[at - 1], ranges[at])
    expect before.last < after.first
    expect before.last + 2 < after.first or before.is_inside != after.is_inside
  }
}

test "a cell at the finest level asked for, or a finer one, is in the ranges if it's covered" {
  (finest_level, budget) = (each(0..=3), each(6, 20, 1000))
  circle = Circle(Position(35.0, 44.0), each(1e6, 6e6, 1.6e7))
  covering = Covering(circle, budget, finest_level)
  ranges = covering.ranges()
  for level in finest_level..=4 {
    for stored in all_cells(level) {
      found = ranges.filter(range => range.first <= stored.id <= range.last)
      holders =
        covering.cells.filter(covered => stored.ancestor(covered.cell.level()) == covered.cell)
      expect found.map(range => range.is_inside) == holders.map(covered => covered.is_inside)
    }
  }
}

test "a scan of the ranges finds what a look at every place does" (spot: Spot, reach: Reach) {
  circle = Circle(spot.position(), reach.meters())
  finest_level = each(0..=max_level)
  ranges = Covering(circle, 20, finest_level).ranges()
  var rng = random.new(2)
  for _ in 0..50 {
    place = plain.travel(circle.center, 2.0 * pi * rng.float(), 1.5 * circle.radius * rng.float())

    // A table may mix its levels, if none is coarser than the covering's finest.
    for level in [finest_level, finest_level + rng.below(max_level + 1 - finest_level)] {
      expect times_found(ranges, circle, place, level) == Int(circle.contains(place))
    }
  }
}
