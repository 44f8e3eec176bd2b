// What a scan of a covering's ranges finds in a sorted table.
part of covering

// The scan in README.md finds each place in the shape just once, and no other place.
pub proof fn a_scan_finds_just_the_shape(
  shape: any Shape,
  budget: Budget,
  finest_level: Level,
  place: Position,
  level: Level,
) {
  require cells_agree(shape, place)
  require level >= finest_level

  spec covering = Covering.of(shape, budget, finest_level)
  spec stored = Cell.at(place, level)
  spec is_in_shape = shape.contains(place)

  claim times_found(covering.ranges(), stored.id, is_in_shape) == Int(is_in_shape)

  a_covering_agrees_with_its_shape(shape, budget, finest_level, place, level)
  prove covering.suits(stored)
  prove if is_in_shape {
    is_in_cells(covering.cells, stored, true) or is_in_cells(covering.cells, stored, false)
  }

  prove if not is_in_shape { not is_in_cells(covering.cells, stored, true) }
  one_range_has_a_number(covering.ranges(), stored, is_in_shape)
}

// A scan takes all that's in a range that's marked as inside, and checks what's in any other.
pub spec fn times_found(ranges: [IdRange], id: Int, passes_check: Bool) -> Int {
  ranges.count(range => range.first <= id <= range.last and (range.is_inside or passes_check))
}

proof fn one_range_has_a_number(ranges: [IdRange], stored: Cell, passes_check: Bool) {
  require are_apart(ranges)

  claim times_found(ranges, stored.id, passes_check) == Int(
    is_in_ranges(ranges, stored, true) or (passes_check and is_in_ranges(ranges, stored, false))
  )
}
