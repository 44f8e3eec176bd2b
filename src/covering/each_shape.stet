// The laws of scans and lookups, for each of the package's shapes. By itself, a generic law is only
// proved for a sample type.
import ../bounding_box { BoundingBox }
import ../cell { Cell }
import ../circle { Circle }
import ../covering {
  Budget, Covering, a_scan_finds_just_the_shape, lookups_find_just_the_shape, times_found,
  times_looked_up,
}
import ../polygon { Polygon }
import ../position { Position }
import ../shape { cells_agree }
import ../square { Level }

// `place` is stored at `level`, and its table is searched with the other two.
pub data Search { budget: Budget, finest_level: Level, place: Position, level: Level }
  where level >= finest_level

pub proof fn a_scan_finds_just_the_circle(circle: Circle, search: Search) {
  require cells_agree(circle, search.place)

  spec ranges = Covering(circle, search.budget, search.finest_level).ranges()
  spec is_in = circle.contains(search.place)

  claim times_found(ranges, Cell.at(search.place, search.level).id, is_in) == Int(is_in)

  a_scan_finds_just_the_shape(
    circle, search.budget, search.finest_level, search.place, search.level,
  )
}

pub proof fn a_scan_finds_just_the_box(box: BoundingBox, search: Search) {
  require cells_agree(box, search.place)

  spec ranges = Covering.of(box, search.budget, search.finest_level).ranges()
  spec is_in = box.contains(search.place)

  claim times_found(ranges, Cell.at(search.place, search.level).id, is_in) == Int(is_in)

  a_scan_finds_just_the_shape(box, search.budget, search.finest_level, search.place, search.level)
}

pub proof fn a_scan_finds_just_the_polygon(polygon: Polygon, search: Search) {
  require cells_agree(polygon, search.place)

  spec ranges = Covering.of(polygon, search.budget, search.finest_level).ranges()
  spec is_in = polygon.contains(search.place)

  claim times_found(ranges, Cell.at(search.place, search.level).id, is_in) == Int(is_in)

  a_scan_finds_just_the_shape(
    polygon, search.budget, search.finest_level, search.place, search.level,
  )
}

// `place` is filed at every level from `coarsest` to `finest`, and searched for at the same levels.
pub data Lookup { budget: Budget, coarsest: Level, finest: Level, place: Position }

pub proof fn lookups_find_just_the_circle(circle: Circle, lookup: Lookup) {
  require cells_agree(circle, lookup.place)

  spec is_in = circle.contains(lookup.place)

  claim if Covering.between(circle, lookup.budget, lookup.coarsest, lookup.finest) returns found {
    times_looked_up(found.cells, lookup.coarsest, lookup.finest, lookup.place, is_in) == Int(is_in)
  }

  lookups_find_just_the_shape(circle, lookup.budget, lookup.coarsest, lookup.finest, lookup.place)
}

pub proof fn lookups_find_just_the_box(box: BoundingBox, lookup: Lookup) {
  require cells_agree(box, lookup.place)

  spec is_in = box.contains(lookup.place)

  claim if Covering.between(box, lookup.budget, lookup.coarsest, lookup.finest) returns found {
    times_looked_up(found.cells, lookup.coarsest, lookup.finest, lookup.place, is_in) == Int(is_in)
  }

  lookups_find_just_the_shape(box, lookup.budget, lookup.coarsest, lookup.finest, lookup.place)
}

pub proof fn lookups_find_just_the_polygon(polygon: Polygon, lookup: Lookup) {
  require cells_agree(polygon, lookup.place)

  spec is_in = polygon.contains(lookup.place)

  claim if Covering.between(polygon, lookup.budget, lookup.coarsest, lookup.finest) returns found {
    times_looked_up(found.cells, lookup.coarsest, lookup.finest, lookup.place, is_in) == Int(is_in)
  }

  lookups_find_just_the_shape(polygon, lookup.budget, lookup.coarsest, lookup.finest, lookup.place)
}
