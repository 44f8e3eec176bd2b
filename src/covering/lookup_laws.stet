// What lookups of a covering's cells find in an index that can't scan a range.
part of covering

// The lookups in README.md find each place in the shape just once, and no other place, if it's
// filed at every level between the covering's two.
pub proof fn lookups_find_just_the_shape(
  shape: any Shape,
  budget: Budget,
  coarsest_level: Level,
  finest_level: Level,
  place: Position,
) {
  require cells_agree(shape, place)

  spec is_in_shape = shape.contains(place)

  claim if Covering.between(shape, budget, coarsest_level, finest_level) returns covering {
    times_looked_up(covering.cells, coarsest_level, finest_level, place, is_in_shape)
      == Int(is_in_shape)
  }

  if Covering.between(shape, budget, coarsest_level, finest_level) returns covering {
    holders_agree(shape, place)
    prove if is_in_shape { is_reached(shape, Cell.at(place)) }
    one_lookup_has_a_place(covering.cells, coarsest_level, finest_level, place, is_in_shape)
  }
}

// A lookup takes all that's filed under a marked cell, and checks what's under any other.
pub spec fn times_looked_up(
  cells: [CoveredCell],
  coarsest: Level,
  finest: Level,
  place: Position,
  passes_check: Bool,
) -> Int {
  cells.count(
    covered => is_filed(place, coarsest, finest, covered.cell.id)
      and (covered.is_inside or passes_check)
  )
}

pub spec fn is_filed(place: Position, coarsest: Level, finest: Level, id: Int) -> Bool {
  any level: Level {
    coarsest <= level <= finest and Cell.at(place, level).id == id
  }
}

proof fn one_lookup_has_a_place(
  cells: [CoveredCell],
  coarsest: Level,
  finest: Level,
  place: Position,
  passes_check: Bool,
) {
  require is_in_order(cells)
  require every covered in cells { coarsest <= covered.cell.level() <= finest }

  spec own = Cell.at(place)

  claim times_looked_up(cells, coarsest, finest, place, passes_check)
    == Int(cells.any(covered => covered.cell.contains(own) and (covered.is_inside or passes_check)))

  a_place_is_filed_under_its_holders(coarsest, finest, place)
  one_cell_holds_a_place(cells, own)
}

proof fn a_place_is_filed_under_its_holders(coarsest: Level, finest: Level, place: Position) {
  claim every cell: Cell {
    if coarsest <= cell.level() <= finest {
      is_filed(place, coarsest, finest, cell.id) == cell.contains(Cell.at(place))
    }
  } by {
    numbering.a_position_has_one_cell(place, cell)
  }
}

proof fn one_cell_holds_a_place(cells: [CoveredCell], finest: Cell) {
  require is_in_order(cells)

  claim cells.count(covered => covered.cell.contains(finest)) <= 1
}
