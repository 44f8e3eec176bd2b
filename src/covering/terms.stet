// The spec functions in which the public calls' claims are written. None of them ever runs.
part of covering

// Each cell ends before any later one begins, so no two overlap.
pub spec fn is_in_order(cells: [CoveredCell]) -> Bool {
  every later in 0..cells.size {
    every earlier in 0..later { cells[earlier].cell.last_id() < cells[later].cell.first_id() }
  }
}

// Says that no cell around this finest one is judged to be outside the shape.
pub spec fn is_reached(shape: any Shape, finest: Cell) -> Bool {
  finest.level() == max_level and every cell: Cell {
    if cell.contains(finest) { shape.relation_to(cell) != :outside }
  }
}

// A cell is only finer than the coarsest level if its parent is on the border.
spec fn Levels.allow(self, shape: any Shape, cell: Cell) -> Bool {
  @coarsest <= cell.level() <= @finest
    and (cell.level() == @coarsest
      or (cell.parent() is some(parent) and shape.relation_to(parent) == :partial))
}

// It's within the budget and the levels, leaves out nothing that's reached, and is rightly marked.
spec fn Covering.keeps_rules(self, shape: any Shape, budget: Budget, levels: Levels) -> Bool {
  @cells.size <= budget
    and (every finest: Cell {
      if is_reached(shape, finest) { @cells.any(covered => covered.cell.contains(finest)) }
    })
    and (every covered in @cells {
      levels.allow(shape, covered.cell)
        and shape.relation_to(covered.cell) == if covered.is_inside { :inside } else { :partial }
    })
}

// How many cells of a level aren't judged to be outside the shape.
spec fn touched_count(shape: any Shape, level: Level) -> Int {
  touched_below(shape, level, Int.max_value())
}

// The same, of the cells that are numbered below `end`.
spec fn touched_below(shape: any Shape, level: Level, end: Int) -> Int {
  claim result >= 0

  if end <= 0 {
    0
  } else {
    touched_below(shape, level, end - 1) + Int(is_touched(shape, level, end - 1))
  }
}

spec fn is_touched(shape: any Shape, level: Level, id: Int) -> Bool {
  any cell: Cell {
    cell.id == id and cell.level() == level and shape.relation_to(cell) != :outside
  }
}

// Says that a table's cell is at least as fine as each of the covering's.
pub spec fn Covering.suits(self, stored: Cell) -> Bool {
  every covered in @cells { covered.cell.level() <= stored.level() }
}

pub spec fn are_apart(ranges: [IdRange]) -> Bool {
  every later in 0..ranges.size {
    ranges[later].first <= ranges[later].last
      and every earlier in 0..later { ranges[earlier].last < ranges[later].first }
  }
}

pub spec fn is_in_ranges(ranges: [IdRange], cell: Cell, is_inside: Bool) -> Bool {
  ranges.count(range => range.is_inside == is_inside and range.first <= cell.id <= range.last) > 0
}

pub spec fn is_in_cells(cells: [CoveredCell], cell: Cell, is_inside: Bool) -> Bool {
  cells.count(covered => covered.is_inside == is_inside and covered.cell.contains(cell)) > 0
}
