// Covers particular shapes with a coarsest level.
import spherecells {
  BoundingBox, Cell, Circle, Covering, CoveringError, IdRange, Level, Polygon, Position,
}

import ../src/samples { all_cells }
import ./helpers/places { around_paris, louvre, manhattan }

fn globe() -> BoundingBox { BoundingBox(-90.0, -180.0, 90.0, 180.0) }

// How many cells are at a level, and how many of those are marked.
fn tally(covering: Covering, level: Level) -> (Int, Int) {
  cells = covering.cells.filter(covered => covered.cell.level() == level)
  (cells.size, cells.count(covered => covered.is_inside))
}

// The number, level and mark of each cell that holds the Louvre.
fn around_louvre(covering: Covering) -> List<(Int, Level, Bool)> {
  finest = Cell.at(louvre())
  covering.cells
    .filter(covered => covered.cell.contains(finest))
    .map(covered => (covered.cell.id, covered.cell.level(), covered.is_inside))
}

test "with budget to spare, a coarsest level that no cell is coarser than changes nothing" {
  covering = Covering.of(around_paris(5000.0), 500, 14)
  expect covering.cells.size == 138 and covering.ranges().size == 63
  expect covering.cells.count(covered => covered.is_inside) == 54
  expect around_louvre(covering) == [(1_295_237_410_623_324_160, 11, true)]
  expect Covering.between(around_paris(5000.0), 500, each(0, 11), 14).cells == covering.cells
}

test "coarser cells are split, and the ranges stay" {
  covering =
    Covering.between(around_paris(5000.0), budget: 500, coarsest_level: 13, finest_level: 14)
  expect covering.cells.size == 180
  expect tally(covering, 13) == (67, 67) and tally(covering, 14) == (113, 29)
  expect around_louvre(covering) == [(1_295_237_380_558_553_088, 13, true)]
  expect covering.ranges() == Covering.of(around_paris(5000.0), 500, 14).ranges()
}

test "a circle is covered at one level" {
  covering = Covering.between(around_paris(5000.0), 500, 13, 13)
  expect covering.cells.size == 109 and tally(covering, 13) == (109, 67)
  expect covering.cells[0].cell.id == 1_295_236_839_392_673_792
  expect covering.cells[108].cell.id == 1_295_238_943_926_648_832
}

test "so is a box across the date line" {
  covering = Covering.between(BoundingBox(-20.0, 177.0, -16.0, -178.0), 500, 6, 6)
  expect covering.cells.size == 20 and tally(covering, 6) == (20, 6)
  expect covering.cells[0].cell.id == 1_981_794_942_275_551_232
  expect covering.cells[19].cell.id == 2_053_430_323_848_413_184
}

test "so is a polygon with a hole and an island" {
  covering = Covering.between(Polygon(manhattan()), 500, 14, 14)
  expect covering.cells.size == 289 and tally(covering, 14) == (289, 141)
}

test "the whole globe is split down to the coarsest level, and no further" {
  covering = Covering.between(globe(), 500, 2, 29)
  expect covering.cells.map(covered => covered.cell) == all_cells(2)
  expect tally(covering, 2) == (96, 96)
  expect covering.ranges()
    == [IdRange { first: 1, last: 3_458_764_513_820_540_927, is_inside: true }]
}

test "a point is its one cell at level 29" {
  covering = Covering.between(Circle(louvre(), 0.0), 500, 29, 29)
  expect covering.cells.size == 1
  expect around_louvre(covering) == [(1_295_237_383_339_353_195, 29, false)]
}

test "a coarsest level that's finer than the finest is refused, whatever the budget" {
  expect Covering.between(around_paris(5000.0), each(500, 6), 14, 13) fails :levels_reversed(14, 13)
}

test "a budget that's one short of the coarsest level's cells is refused" {
  finest_level = each(13, 16, 29)
  expect Covering.between(around_paris(5000.0), 109, 13, finest_level).cells.size == 109
  expect Covering.between(around_paris(5000.0), 108, 13, finest_level) fails :over_budget(108, 13)
}

test "a budget of 500 at level 13 has room for 11 km around Paris, and not for 12" {
  (smaller, larger) = (around_paris(11_000.0), around_paris(12_000.0))
  expect Covering.between(smaller, 1000, 13, 13).cells.size == 460
  expect Covering.between(larger, 1000, 13, 13).cells.size == 542
  expect Covering.between(smaller, 500, 13, 16) succeeds
  expect Covering.between(larger, 500, 13, 16) fails :over_budget(500, 13)
}

test "a shape that's far over its budget is refused without listing its cells" {
  expect Covering.between(globe(), 500, 29, 29) fails :over_budget(500, 29)
  expect Covering.between(around_paris(5000.0), 500, 29, 29) fails :over_budget(500, 29)
  expect Covering.between(Polygon(manhattan()), 500, 29, 29) fails :over_budget(500, 29)

  equator = BoundingBox(0.0, -180.0, 0.0, 180.0)
  expect Covering.between(equator, 500, 29, 29) fails :over_budget(500, 29)
}

test "a failure says what was asked for" {
  expect "{CoveringError.levels_reversed(14, 13)}"
    == "a covering's coarsest level, 14, is finer than its finest, 13"
  expect "{CoveringError.over_budget(108, 13)}"
    == "the shape touches more cells of level 13 than the budget of 108"
}
