// Turns a covering's cells into ranges of numbers to scan.
part of covering

// The cell numbers from `first` to `last`, both included.
pub data IdRange { first: Int, last: Int, is_inside: Bool }

// Returns the ranges to scan in a table that's sorted by cell number, in order. Cells that follow
// one another and are marked alike share a range. The table's cells have to be at least as fine as
// the covering's `finest_level`.
pub fn Covering.ranges(self) -> List<IdRange> {
  claim never panics
  claim are_apart(result)
  claim every stored: Cell, mark: Bool {
    if @suits(stored) {
      is_in_ranges(result, stored, mark) == is_in_cells(@cells, stored, mark)
    }
  }

  var ranges = List<IdRange>()
  for at, covered in @cells {
    invariant are_apart(ranges) and (at == 0) == ranges.is_empty()
    invariant if at > 0 {
      ranges[ranges.size - 1].last == @cells[at - 1].cell.last_id()
    }

    invariant every stored: Cell, mark: Bool {
      if @suits(stored) {
        is_in_ranges(ranges, stored, mark) == is_in_cells(@cells[..at], stored, mark)
      }
    }

    CoveredCell { cell, is_inside } = covered
    proof a_gap_is_coarser(cell)

    // A range begins and ends at the numbers of finest cells, and those are the odd ones. So a cell
    // that follows a range at once begins 2 after its end.
    if ranges.last() is some(range)
        and range.last + 2 == cell.first_id()
        and range.is_inside == is_inside {
      ranges[ranges.size - 1].last = cell.last_id()
    } else {
      ranges.push(IdRange { first: cell.first_id(), last: cell.last_id(), is_inside })
    }
  }

  ranges
}

// Joining two ranges takes in the one number between them, which can only be a coarser cell's.
proof fn a_gap_is_coarser(cell: Cell) {
  claim every other: Cell {
    if other.id + 1 == cell.first_id() { other.level() < cell.level() }
  }
}
