// What a covering means for the places in a table. All that these laws assume of the geometry is
// `cells_agree`, at the one place that they speak of.
part of covering

// A place in the shape has its cell in the covering, and one in a cell that's marked as inside is
// in the shape.
pub proof fn a_covering_agrees_with_its_shape(
  shape: any Shape,
  budget: Budget,
  finest_level: Level,
  place: Position,
  level: Level,
) {
  require cells_agree(shape, place)
  require level >= finest_level

  spec cells = Covering.of(shape, budget, finest_level).cells
  spec stored = Cell.at(place, level)

  claim if shape.contains(place) { cells.any(covered => covered.cell.contains(stored)) }
  claim every covered in cells {
    if covered.is_inside and covered.cell.contains(stored) { shape.contains(place) }
  }

  holders_agree(shape, place)
  holders_are_shared(place, level)
  prove if shape.contains(place) { is_reached(shape, Cell.at(place)) }
}

// The scan in README.md finds each place in the shape just once, and no other place.
pub proof fn a_scan_finds_just_the_shape(
  shape: any Shape,
  budget: Budget,
  finest_level: Level,
  place: Position,
  level: Level,
) {
  require cells_agree(shape, place)
  require level >= finest_level

  spec covering = Covering.of(shape, budget, finest_level)
  spec stored = Cell.at(place, level)
  spec is_in_shape = shape.contains(place)

  claim times_found(covering.ranges(), stored.id, is_in_shape) == Int(is_in_shape)

  a_covering_agrees_with_its_shape(shape, budget, finest_level, place, level)
  prove covering.suits(stored)
  prove if is_in_shape {
    is_in_cells(covering.cells, stored, true) or is_in_cells(covering.cells, stored, false)
  }

  prove if not is_in_shape { not is_in_cells(covering.cells, stored, true) }
  one_range_has_a_number(covering.ranges(), stored, is_in_shape)
}

// A scan takes all that's in a range that's marked as inside, and checks what's in any other.
pub spec fn times_found(ranges: [IdRange], id: Int, passes_check: Bool) -> Int {
  ranges.count(range => range.first <= id <= range.last and (range.is_inside or passes_check))
}

// So do the lookups in README.md, if the place is filed at every level between the covering's two.
pub proof fn lookups_find_just_the_shape(
  shape: any Shape,
  budget: Budget,
  coarsest_level: Level,
  finest_level: Level,
  place: Position,
) {
  require cells_agree(shape, place)

  spec is_in_shape = shape.contains(place)

  claim if Covering.between(shape, budget, coarsest_level, finest_level) returns covering {
    times_looked_up(covering.cells, coarsest_level, finest_level, place, is_in_shape)
      == Int(is_in_shape)
  }

  if Covering.between(shape, budget, coarsest_level, finest_level) returns covering {
    holders_agree(shape, place)
    prove if is_in_shape { is_reached(shape, Cell.at(place)) }
    one_lookup_has_a_place(covering.cells, coarsest_level, finest_level, place, is_in_shape)
  }
}

// A lookup takes all that's filed under a marked cell, and checks what's under any other.
pub spec fn times_looked_up(
  cells: [CoveredCell],
  coarsest: Level,
  finest: Level,
  place: Position,
  passes_check: Bool,
) -> Int {
  cells.count(
    covered => is_filed(place, coarsest, finest, covered.cell.id)
      and (covered.is_inside or passes_check)
  )
}

pub spec fn is_filed(place: Position, coarsest: Level, finest: Level, id: Int) -> Bool {
  any level: Level {
    coarsest <= level <= finest and Cell.at(place, level).id == id
  }
}

proof fn one_lookup_has_a_place(
  cells: [CoveredCell],
  coarsest: Level,
  finest: Level,
  place: Position,
  passes_check: Bool,
) {
  require is_in_order(cells)
  require every covered in cells { coarsest <= covered.cell.level() <= finest }

  spec own = Cell.at(place)

  claim times_looked_up(cells, coarsest, finest, place, passes_check)
    == Int(cells.any(covered => covered.cell.contains(own) and (covered.is_inside or passes_check)))

  a_place_is_filed_under_its_holders(coarsest, finest, place)
  one_cell_holds_a_place(cells, own)
}

proof fn a_place_is_filed_under_its_holders(coarsest: Level, finest: Level, place: Position) {
  claim every cell: Cell {
    if coarsest <= cell.level() <= finest {
      is_filed(place, coarsest, finest, cell.id) == cell.contains(Cell.at(place))
    }
  } by {
    numbering.a_position_has_one_cell(place, cell)
  }
}

proof fn one_cell_holds_a_place(cells: [CoveredCell], finest: Cell) {
  require is_in_order(cells)

  claim cells.count(covered => covered.cell.contains(finest)) <= 1
}

proof fn one_range_has_a_number(ranges: [IdRange], stored: Cell, passes_check: Bool) {
  require are_apart(ranges)

  claim times_found(ranges, stored.id, passes_check) == Int(
    is_in_ranges(ranges, stored, true) or (passes_check and is_in_ranges(ranges, stored, false))
  )
}

proof fn holders_agree(shape: any Shape, place: Position) {
  require cells_agree(shape, place)

  claim every cell: Cell {
    if cell.contains(Cell.at(place)) {
      shape.relation_to(cell) != if shape.contains(place) { :outside } else { :inside }
    }
  } by {
    numbering.a_position_has_one_cell(place, cell)
  }
}

proof fn holders_are_shared(place: Position, level: Level) {
  claim every cell: Cell {
    if cell.level() <= level {
      cell.contains(Cell.at(place, level)) == cell.contains(Cell.at(place))
    }
  } by {
    numbering.a_position_is_held_alike(place, level, cell)
  }
}
