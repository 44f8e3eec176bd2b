// Searches tables with one scan, whatever the shape.
import random
import spherecells { BoundingBox, Budget, Cell, Circle, Covering, Level, Polygon, Position, Shape }

import ./helpers/drawings { Sheet, blurred, tidy_scribble }
import ./helpers/places as zones { octants, whole_degrees }

// `number` is the place's index in the list that the table was made from.
data Row { id: Int, number: Int, place: Position }

fn table_of(places: [Position], level: Level) -> List<Row> {
  var rows = List<Row>()
  for number, place in places {
    rows.push(Row { id: Cell.at(place, level).id, number, place })
  }

  rows.sort_by_int(row => row.id)
  rows
}

fn scan(rows: [Row], shape: any Shape, budget: Budget, level: Level) -> List<Int> {
  covering = Covering.of(shape, budget, level)
  expect covering.cells.size <= budget
    and covering.cells.all(covered => covered.cell.level() <= level)

  var found = List<Int>()
  for range in covering.ranges() {
    start = rows.partition_point(row => row.id < range.first)
    for row in rows[start..rows.partition_point(row => row.id <= range.last)] {
      if range.is_inside or shape.contains(row.place) { found.push(row.number) }
    }
  }

  found.sorted()
}

fn expect_just_the_shape(shape: any Shape, places: [Position], level: Level) {
  inside =
    List.filled_by(places.size, number => number).filter(number => shape.contains(places[number]))
  for budget in [6, 60] {
    expect scan(table_of(places, level), shape, budget, level) == inside
  }
}

test "a scan finds each place in a shape once, and no other" (
  sheet: Sheet,
  level: Level,
  seed: u64,
) {
  var rng = random.new(seed)
  places = List.filled_by(225, at => sheet.place(F64(at % 15 - 7) / 2.0, F64(at / 15 - 7) / 2.0))
  (a, b) = (places[rng.below(225)], places[rng.below(225)])
  (south, north) = (min(a.latitude, b.latitude), max(a.latitude, b.latitude))
  expect_just_the_shape(Circle(a, a.distance_to(b)), places, level)
  expect_just_the_shape(BoundingBox(south, a.longitude, north, b.longitude), places, level)

  rings = sheet.rings(tidy_scribble(edit rng))
  expect_just_the_shape(Polygon(rings), places, level)
  expect_just_the_shape(Polygon(blurred(rings, edit rng)), places, level)
}

test "scans of eight triangles find every place at whole degrees once in all" {
  (places, level) = (whole_degrees(), each(29, 5))
  rows = table_of(places, level)
  found = octants().flat_map(triangle => scan(rows, triangle, 20, level))
  expect found.sorted() == List.filled_by(places.size, number => number)
}
