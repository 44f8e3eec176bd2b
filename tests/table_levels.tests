// Searches one circle in Paris, in tables that are stored at different levels.
import spherecells { Cell, Covering, IdRange, Level, Position }

import ./helpers/places { around_paris, louvre }
import ./helpers/sorted_table { times_found }

const radius = 1500.0

fn cover_paris(finest_level: Level) -> Covering {
  Covering(around_paris(radius), budget: 20, finest_level)
}

test "a table at level 12 is searched with cells of level 12" {
  (id, covering) = (Cell.at(louvre(), 12).id, cover_paris(12))
  expect id == 1_295_237_393_443_454_976
  expect covering.cells.size == 6
  expect covering.cells.all(covered => covered.cell.level() == 12 and not covered.is_inside)
  expect covering.ranges() == [
    IdRange { first: 1_295_237_307_544_109_057, last: 1_295_237_410_623_324_159, is_inside: false },
    IdRange { first: 1_295_238_372_695_998_465, last: 1_295_238_475_775_213_567, is_inside: false },
  ]

  expect times_found(covering.ranges(), around_paris(radius), louvre(), 12) == 1
}

test "a key that's made with no level is found at level 29" {
  (id, covering) = (Cell.at(louvre()).id, cover_paris(29))
  expect id == 1_295_237_383_339_353_195
  expect covering.cells.size == 20 and covering.cells.count(covered => covered.is_inside) == 2
  expect covering.ranges().size == 12
  expect times_found(covering.ranges(), around_paris(radius), louvre(), 29) == 1
}

test "a table of mixed levels is searched at its coarsest" {
  (place, level, range_at, times) = each<(Position, Level, Int?, Int)>(
    (louvre(), 12, 0, 1),
    (Position(48.853, 2.3499), 29, 1, 1),
    (Position(48.8462, 2.3372), 12, 1, 0),  // It's 1,594 m away, so the check drops it.
    (Position(48.8584, 2.2945), 12, none, 0),
  )
  (id, covering) = (Cell.at(place, level).id, cover_paris(12))
  expect covering.ranges().find_where(range => range.first <= id <= range.last) == range_at
  expect times_found(covering.ranges(), around_paris(radius), place, level) == times
}

test "a table at level 0 is searched by whole faces" {
  covering = cover_paris(0)
  expect covering.cells.map(covered => (covered.cell, covered.is_inside))
    == [(Cell.of_face(2), false)]
  expect covering.ranges() == [
    IdRange { first: 1_152_921_504_606_846_977, last: 1_729_382_256_910_270_463, is_inside: false },
  ]
}

// README.md warns of this, since the package never sees the table.
test "a level that's finer than the table's loses the Louvre" {
  expect times_found(cover_paris(29).ranges(), around_paris(radius), louvre(), 12) == 0
}
