// What a covering means for the places in a table. All that these laws assume of the geometry is
// `Circle.cells_agree`, at the one place that they speak of.
part of covering

// A place in the circle has its cell in the covering, and one in a cell that's marked as inside is
// in the circle.
pub proof fn a_covering_agrees_with_its_circle(
  circle: Circle,
  budget: Budget,
  finest_level: Level,
  place: Position,
  level: Level,
) {
  require circle.cells_agree(place)
  require level >= finest_level

  spec cells = Covering(circle, budget, finest_level).cells
  spec stored = Cell.at(place, level)

  claim if circle.contains(place) { cells.any(covered => covered.cell.contains(stored)) }
  claim every covered in cells {
    if covered.is_inside and covered.cell.contains(stored) { circle.contains(place) }
  }

  holders_agree(circle, place)
  holders_are_shared(place, level)
  prove if circle.contains(place) { is_reached(circle, Cell.at(place)) }
}

// The scan in README.md finds each place in the circle just once, and no other place.
pub proof fn a_scan_finds_just_the_circle(
  circle: Circle,
  budget: Budget,
  finest_level: Level,
  place: Position,
  level: Level,
) {
  require circle.cells_agree(place)
  require level >= finest_level

  spec covering = Covering(circle, budget, finest_level)
  spec stored = Cell.at(place, level)
  spec is_in_circle = circle.contains(place)

  claim times_found(covering.ranges(), stored.id, is_in_circle) == Int(is_in_circle)

  a_covering_agrees_with_its_circle(circle, budget, finest_level, place, level)
  prove covering.suits(stored)
  prove if is_in_circle {
    is_in_cells(covering.cells, stored, true) or is_in_cells(covering.cells, stored, false)
  }

  prove if not is_in_circle { not is_in_cells(covering.cells, stored, true) }
  one_range_has_a_number(covering.ranges(), stored, is_in_circle)
}

// A scan takes all that's in a range that's marked as inside, and checks what's in any other.
pub spec fn times_found(ranges: [IdRange], id: Int, passes_check: Bool) -> Int {
  ranges.count(range => range.first <= id <= range.last and (range.is_inside or passes_check))
}

proof fn one_range_has_a_number(ranges: [IdRange], stored: Cell, passes_check: Bool) {
  require are_apart(ranges)

  claim times_found(ranges, stored.id, passes_check) == Int(
    is_in_ranges(ranges, stored, true) or (passes_check and is_in_ranges(ranges, stored, false))
  )
}

proof fn holders_agree(circle: Circle, place: Position) {
  require circle.cells_agree(place)

  claim every cell: Cell {
    if cell.contains(Cell.at(place)) {
      circle.relation_to(cell) != if circle.contains(place) { :outside } else { :inside }
    }
  } by {
    numbering.a_position_has_one_cell(place, cell)
  }
}

proof fn holders_are_shared(place: Position, level: Level) {
  claim every cell: Cell {
    if cell.level() <= level {
      cell.contains(Cell.at(place, level)) == cell.contains(Cell.at(place))
    }
  } by {
    numbering.a_position_is_held_alike(place, level, cell)
  }
}
