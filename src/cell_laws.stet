// Rules that compare several cells or several calls, and the lemmas that they need.
part of cell

pub proof fn a_number_reads_back(cell: Cell) { claim Cell.from_id(cell.id) == cell }

pub proof fn a_range_holds_just_the_descendants(cell: Cell, other: Cell) {
  claim (cell.first_id() <= other.id <= cell.last_id()) == (other.ancestor(cell.level()) == cell)
}

// So a cell's range of numbers stands for just the ground that the cell covers.
pub proof fn numbers_nest_as_squares_do(cell: Cell, other: Cell) {
  claim cell.contains(other) == cell.square().contains(other.square())

  spec is_swapped = starts_swapped(cell.face())
  spec place = curve.place_of(other.rank(), is_swapped)
  containing_by_rank(cell, other)
  curve.a_square_is_one_run(cell.rank(), other.rank(), is_swapped, max_level - cell.level())
  if other.level() >= cell.level() {
    shifts_add(place.0, cell.level(), other.level())
    shifts_add(place.1, cell.level(), other.level())
  }
}

pub proof fn a_square_has_one_number(a: Cell, b: Cell) {
  claim (a.square() == b.square()) == (a == b)

  numbers_nest_as_squares_do(a, b)
  a_range_holds_just_the_descendants(a, b)
  a_range_holds_just_the_descendants(b, b)
}

proof fn containing_by_rank(cell: Cell, other: Cell) {
  spec shift = 2 * (max_level - cell.level())

  claim cell.contains(other)
      == (other.face() == cell.face()
        and other.level() >= cell.level()
        and cell.rank() >> shift == other.rank() >> shift) by {
    cases cell.level()
  }
}

proof fn shifts_add(line: curve.Line, coarse: Level, fine: Level) {
  require coarse <= fine

  claim (line >> (max_level - fine)) >> (fine - coarse) == line >> (max_level - coarse)
}
