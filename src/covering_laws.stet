// What a covering means for the places in a table. All that these laws assume of the geometry is
// `cells_agree`, at the one place that they speak of.
part of covering

// A place in the shape has its cell in the covering, and one in a cell that's marked as inside is
// in the shape.
pub proof fn a_covering_agrees_with_its_shape(
  shape: any Shape,
  budget: Budget,
  finest_level: Level,
  place: Position,
  level: Level,
) {
  require cells_agree(shape, place)
  require level >= finest_level

  spec cells = Covering.of(shape, budget, finest_level).cells
  spec stored = Cell.at(place, level)

  claim if shape.contains(place) { cells.any(covered => covered.cell.contains(stored)) }
  claim every covered in cells {
    if covered.is_inside and covered.cell.contains(stored) { shape.contains(place) }
  }

  holders_agree(shape, place)
  holders_are_shared(place, level)
  prove if shape.contains(place) { is_reached(shape, Cell.at(place)) }
}

// The scan in README.md finds each place in the shape just once, and no other place.
pub proof fn a_scan_finds_just_the_shape(
  shape: any Shape,
  budget: Budget,
  finest_level: Level,
  place: Position,
  level: Level,
) {
  require cells_agree(shape, place)
  require level >= finest_level

  spec covering = Covering.of(shape, budget, finest_level)
  spec stored = Cell.at(place, level)
  spec is_in_shape = shape.contains(place)

  claim times_found(covering.ranges(), stored.id, is_in_shape) == Int(is_in_shape)

  a_covering_agrees_with_its_shape(shape, budget, finest_level, place, level)
  prove covering.suits(stored)
  prove if is_in_shape {
    is_in_cells(covering.cells, stored, true) or is_in_cells(covering.cells, stored, false)
  }

  prove if not is_in_shape { not is_in_cells(covering.cells, stored, true) }
  one_range_has_a_number(covering.ranges(), stored, is_in_shape)
}

// A scan takes all that's in a range that's marked as inside, and checks what's in any other.
pub spec fn times_found(ranges: [IdRange], id: Int, passes_check: Bool) -> Int {
  ranges.count(range => range.first <= id <= range.last and (range.is_inside or passes_check))
}

proof fn one_range_has_a_number(ranges: [IdRange], stored: Cell, passes_check: Bool) {
  require are_apart(ranges)

  claim times_found(ranges, stored.id, passes_check) == Int(
    is_in_ranges(ranges, stored, true) or (passes_check and is_in_ranges(ranges, stored, false))
  )
}

proof fn holders_agree(shape: any Shape, place: Position) {
  require cells_agree(shape, place)

  claim every cell: Cell {
    if cell.contains(Cell.at(place)) {
      shape.relation_to(cell) != if shape.contains(place) { :outside } else { :inside }
    }
  } by {
    numbering.a_position_has_one_cell(place, cell)
  }
}

proof fn holders_are_shared(place: Position, level: Level) {
  claim every cell: Cell {
    if cell.level() <= level {
      cell.contains(Cell.at(place, level)) == cell.contains(Cell.at(place))
    }
  } by {
    numbering.a_position_is_held_alike(place, level, cell)
  }
}
