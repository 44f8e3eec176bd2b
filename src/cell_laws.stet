// Rules that compare several cells or several calls, and the lemmas that they need.
part of cell

pub proof fn a_number_reads_back(cell: Cell) { claim Cell.from_id(cell.id) == cell }

pub proof fn a_range_holds_just_the_descendants(cell: Cell, other: Cell) {
  claim (cell.first_id() <= other.id <= cell.last_id()) == (other.ancestor(cell.level()) == cell)

  if other.ancestor(cell.level()) is some(above) { one_container_at_a_level(cell, above, other) }
}

pub proof fn a_cell_is_the_parent_of_its_children(cell: Cell, quarter: Quarter) {
  claim if cell.children() is some(children) { children[quarter].parent() == cell }

  if cell.children() is some(children) {
    a_range_holds_just_the_descendants(cell, children[quarter])
  }
}

// So a cell's range of numbers stands for just the ground that the cell covers.
pub proof fn numbers_nest_as_squares_do(cell: Cell, other: Cell) {
  claim cell.contains(other) == cell.square().contains(other.square())

  spec is_swapped = starts_swapped(cell.face())
  spec place = curve.place_of(other.rank(), is_swapped)
  containing_by_rank(cell, other)
  curve.a_square_is_one_run(cell.rank(), other.rank(), is_swapped, max_level - cell.level())
  if other.level() >= cell.level() {
    shifts_add(place.0, cell.level(), other.level())
    shifts_add(place.1, cell.level(), other.level())
  }
}

pub proof fn a_square_has_one_number(a: Cell, b: Cell) {
  claim (a.square() == b.square()) == (a == b)

  numbers_nest_as_squares_do(a, b)
  a_range_holds_just_the_descendants(a, b)
  a_range_holds_just_the_descendants(b, b)
}

pub proof fn a_position_keeps_to_one_family(position: Position, level: Level) {
  require level > 0

  spec cell = Cell.at(position, level)

  claim cell.parent() == Cell.at(position, level - 1)

  a_position_has_one_cell(position, cell)
  if cell.parent() is some(parent) { containing_carries_on(parent, cell, Cell.at(position)) }
}

// Of the cells at a level, just the position's own contains its finest cell.
pub proof fn a_position_has_one_cell(position: Position, cell: Cell) {
  claim cell.contains(Cell.at(position)) == (cell == Cell.at(position, cell.level()))

  spec finest = Cell.of_square(projection.finest_square(position.direction()))
  one_container_at_a_level(finest, Cell.at(position), finest)
  one_container_at_a_level(cell, Cell.at(position, cell.level()), finest)
}

// The other laws would hold of any cell that a position was always given, wherever it lay.
pub proof fn a_position_is_within_its_cell(position: Position) {
  spec direction = position.direction()

  claim if projection.is_about_a_unit(direction) {
    projection.passes_within_edges(direction, Cell.at(position).square())
  }

  spec finest = Cell.of_square(projection.finest_square(direction))
  one_container_at_a_level(finest, Cell.at(position), finest)
  prove Cell.at(position).square() == projection.finest_square(direction)
}

// So it doesn't matter at which level a place is stored, unless that's coarser than `cell`.
pub proof fn a_position_is_held_alike(position: Position, level: Level, cell: Cell) {
  require cell.level() <= level

  spec stored = Cell.at(position, level)

  claim cell.contains(stored) == cell.contains(Cell.at(position))

  a_position_has_one_cell(position, stored)

  // A cell that holds the stored one holds the finest one too.
  containing_carries_on(cell, stored, Cell.at(position))
  spec above = stored.widened(cell.level())
  containing_carries_on(above, stored, Cell.at(position))

  // A cell that holds the finest one can only be the stored one's ancestor.
  one_container_at_a_level(cell, above, Cell.at(position))
}

pub proof fn neighbors_are_mutual(cell: Cell, other: Cell) {
  claim cell.neighbors().has(other) == other.neighbors().has(cell)

  // The same lemma gives each direction.
  if cell.neighbors().has(other) { a_neighbor_leads_back(cell, other) }
  if other.neighbors().has(cell) { a_neighbor_leads_back(other, cell) }
}

pub proof fn neighbors_differ(cell: Cell, side: Side, other_side: Side) {
  claim cell.neighbor(side) != cell
  claim if side != other_side { cell.neighbor(side) != cell.neighbor(other_side) }

  squares.steps_differ(cell.square(), side, other_side)
}

pub proof fn neighbors_share_an_edge(cell: Cell, side: Side) {
  claim cell.square().shares_side(side, cell.neighbor(side).square())

  squares.a_step_shares_its_side(cell.square(), side)
}

pub proof fn quarters_meet_at_the_center(cell: Cell, child: Cell) {
  require child.parent() == cell

  spec at = projection.inner_corner(child.square())

  claim if cell.center() returns center and child.corners() returns corners {
    identical(corners[at], center)
  }

  numbers_nest_as_squares_do(cell, child)
  projection.quarters_meet_at_the_center(cell.square(), child.square())
}

proof fn a_neighbor_leads_back(cell: Cell, other: Cell) {
  require cell.neighbors().has(other)

  claim other.neighbors().has(cell)

  squares.a_step_can_be_undone(cell.square(), :bottom)
  squares.a_step_can_be_undone(cell.square(), :right)
  squares.a_step_can_be_undone(cell.square(), :top)
  squares.a_step_can_be_undone(cell.square(), :left)
  a_square_has_one_number(cell, other.neighbor(:bottom))
  a_square_has_one_number(cell, other.neighbor(:right))
  a_square_has_one_number(cell, other.neighbor(:top))
  a_square_has_one_number(cell, other.neighbor(:left))
}

proof fn one_container_at_a_level(a: Cell, b: Cell, inner: Cell) {
  claim if a.level() == b.level() and a.contains(inner) and b.contains(inner) { a == b }
}

proof fn containing_carries_on(outer: Cell, middle: Cell, inner: Cell) {
  claim if outer.contains(middle) and middle.contains(inner) { outer.contains(inner) }
}

proof fn containing_by_rank(cell: Cell, other: Cell) {
  spec shift = 2 * (max_level - cell.level())

  claim cell.contains(other)
      == (other.face() == cell.face()
        and other.level() >= cell.level()
        and cell.rank() >> shift == other.rank() >> shift) by {
    cases cell.level()
  }
}

proof fn shifts_add(line: curve.Line, coarse: Level, fine: Level) {
  require coarse <= fine

  claim (line >> (max_level - fine)) >> (fine - coarse) == line >> (max_level - coarse)
}
