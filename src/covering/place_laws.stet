// Which places are in a covering's cells. The laws of scans and lookups build on this. All that any
// of them assumes of the geometry is `cells_agree`, at the one place that it speaks of.
part of covering

// A place in the shape has its cell in the covering, and one in a cell that's marked as inside is
// in the shape.
pub proof fn a_covering_agrees_with_its_shape(
  shape: any Shape,
  budget: Budget,
  finest_level: Level,
  place: Position,
  level: Level,
) {
  require cells_agree(shape, place)
  require level >= finest_level

  spec cells = Covering.of(shape, budget, finest_level).cells
  spec stored = Cell.at(place, level)

  claim if shape.contains(place) { cells.any(covered => covered.cell.contains(stored)) }
  claim every covered in cells {
    if covered.is_inside and covered.cell.contains(stored) { shape.contains(place) }
  }

  holders_agree(shape, place)
  holders_are_shared(place, level)
  prove if shape.contains(place) { is_reached(shape, Cell.at(place)) }
}

proof fn holders_agree(shape: any Shape, place: Position) {
  require cells_agree(shape, place)

  claim every cell: Cell {
    if cell.contains(Cell.at(place)) {
      shape.relation_to(cell) != if shape.contains(place) { :outside } else { :inside }
    }
  } by {
    numbering.a_position_has_one_cell(place, cell)
  }
}

proof fn holders_are_shared(place: Position, level: Level) {
  claim every cell: Cell {
    if cell.level() <= level {
      cell.contains(Cell.at(place, level)) == cell.contains(Cell.at(place))
    }
  } by {
    numbering.a_position_is_held_alike(place, level, cell)
  }
}
