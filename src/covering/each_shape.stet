// The laws of scans and lookups, for each of the package's shapes. By itself, a generic law is only
// proved for a sample type. Nothing imports this file, but `stet prove` finds it.
import ../bounding_box { BoundingBox }
import ../cell { Cell }
import ../circle { Circle }
import ../covering {
  Budget, Covering, a_scan_finds_just_the_shape, lookups_find_just_the_shape, times_found,
  times_looked_up,
}
import ../polygon { Polygon }
import ../position { Position }
import ../shape { Shape, cells_agree }
import ../square { Level }

// A scan takes `place` to be stored at `stored_level`, and has no use for `coarsest`. Lookups take
// it to be filed at every level from `coarsest` to `finest`.
pub data Search {
  budget: Budget,
  coarsest: Level,
  finest: Level,
  place: Position,
  stored_level: Level,
}

pub proof fn searches_find_just_the_circle(circle: Circle, search: Search) {
  require cells_agree(circle, search.place)

  claim is_scan_right(circle, search) and are_lookups_right(circle, search)

  both_laws_apply(circle, search)
}

pub proof fn searches_find_just_the_box(box: BoundingBox, search: Search) {
  require cells_agree(box, search.place)

  claim is_scan_right(box, search) and are_lookups_right(box, search)

  both_laws_apply(box, search)
}

pub proof fn searches_find_just_the_polygon(polygon: Polygon, search: Search) {
  require cells_agree(polygon, search.place)

  claim is_scan_right(polygon, search) and are_lookups_right(polygon, search)

  both_laws_apply(polygon, search)
}

pub spec fn is_scan_right(shape: any Shape, search: Search) -> Bool {
  Search { budget, finest, place, stored_level, .. } = search
  (ranges, is_in) = (Covering.of(shape, budget, finest).ranges(), shape.contains(place))
  if stored_level >= finest {
    times_found(ranges, Cell.at(place, stored_level).id, is_in) == Int(is_in)
  }
}

pub spec fn are_lookups_right(shape: any Shape, search: Search) -> Bool {
  Search { budget, coarsest, finest, place, .. } = search
  is_in = shape.contains(place)
  if Covering.between(shape, budget, coarsest, finest) returns covering {
    times_looked_up(covering.cells, coarsest, finest, place, is_in) == Int(is_in)
  }
}

proof fn both_laws_apply(shape: any Shape, search: Search) {
  require cells_agree(shape, search.place)

  claim is_scan_right(shape, search) and are_lookups_right(shape, search)

  Search { budget, coarsest, finest, place, stored_level } = search
  if stored_level >= finest {
    a_scan_finds_just_the_shape(shape, budget, finest, place, stored_level)
  }

  lookups_find_just_the_shape(shape, budget, coarsest, finest, place)
}
