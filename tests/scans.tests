// Searches tables with one scan, whatever the shape.
import random
import spherecells { Budget, Covering, Level, Polygon, Position, Shape }

import ./helpers/drawings { Sheet, blurred }
import ./helpers/places { octants, whole_degrees }
import ./helpers/scenes { Scene, draw_scene }
import ./helpers/sorted_table { SortedTable, numbers_within }

fn search(stored: SortedTable, shape: any Shape, budget: Budget, level: Level) -> List<Int> {
  covering = Covering.of(shape, budget, level)
  expect covering.cells.size <= budget
    and covering.cells.all(covered => covered.cell.level() <= level)
  stored.scan(covering.ranges(), shape)
}

fn expect_just_the_shape(shape: any Shape, places: [Position], level: Level) {
  (stored, inside) = (SortedTable(places, level), numbers_within(shape, places))
  for budget in [6, 60] { expect search(stored, shape, budget, level) == inside }
}

test "a scan finds each place in a shape once, and no other" (
  sheet: Sheet,
  level: Level,
  seed: u64,
) {
  var rng = random.new(seed)
  Scene { places, circle, box, rings } = draw_scene(sheet, edit rng)
  expect_just_the_shape(circle, places, level)
  expect_just_the_shape(box, places, level)
  expect_just_the_shape(Polygon(rings), places, level)
  expect_just_the_shape(Polygon(blurred(rings, edit rng)), places, level)
}

test "scans of eight triangles find every place at whole degrees once in all" {
  (places, level) = (whole_degrees(), each(29, 5))
  stored = SortedTable(places, level)
  found = octants().flat_map(triangle => search(stored, triangle, 20, level))
  expect found.sorted() == List.filled_by(places.size, number => number)
}
