// Covers a shape with cells of mixed sizes. The calls that make a covering are here, and the rest
// is in covering/.
part covering/ranges, covering/search, covering/search_proof, covering/terms
part covering/place_laws, covering/scan_laws, covering/lookup_laws

must only panic explicitly

import ./cell as numbering { Cell, divides }
import ./circle { Circle }
import ./position { Position }
import ./shape as shapes { Relation, Shape, cells_agree }
import ./square { Face, Level, max_level }

// The most cells that a covering may have. A large shape can touch all six faces.
pub type Budget = Int where it >= 6

// If `is_inside` is true, every position in the cell is in the shape.
pub data CoveredCell { cell: Cell, is_inside: Bool }

// The cells are in the order of their numbers.
pub type Covering { pub readonly cells: List<CoveredCell> }
  claim is_in_order(@cells)

// Covers the whole shape with at most `budget` cells, none of them finer than `finest_level`.
// Pass the level at which the table is stored, or the coarsest if it mixes levels. There's no
// default, since a scan silently loses places if the level is finer than the table's.
pub fn Covering.of(shape: any Shape, budget: Budget, finest_level: Level) -> Covering {
  claim never panics
  claim terminates
  claim result.cells.size <= budget
  claim every finest: Cell {
    if is_reached(shape, finest) { result.cells.any(covered => covered.cell.contains(finest)) }
  }

  claim every covered in result.cells {
    covered.cell.level() <= finest_level
      and shape.relation_to(covered.cell) == if covered.is_inside { :inside } else { :partial }
  }

  levels = Levels { coarsest: 0, finest: finest_level }
  search(shape, budget, levels) else panic("any budget has room for the six faces")
}

// `Covering.of` for a circle. It stays apart since callers may write the label `circle:`.
pub fn Covering.new(circle: Circle, budget: Budget, finest_level: Level) -> Covering {
  claim never panics
  claim terminates
  claim identical(result, Covering.of(circle, budget, finest_level))

  Covering.of(circle, budget, finest_level)
}

pub type CoveringError =
  | levels_reversed(coarsest_level: Level, finest_level: Level)
  | over_budget(budget: Budget, coarsest_level: Level)

pub CoveringError is Shown {
  fn text(self) -> Text {
    match self {
      :levels_reversed(coarsest, finest) =>
        "a covering's coarsest level, {coarsest}, is finer than its finest, {finest}"
      :over_budget(budget, level) =>
        "the shape touches more cells of level {level} than the budget of {budget}"
    }
  }
}

// `Covering.of` with no cell coarser than `coarsest_level`, for an index that files each place at
// every level between the two. It fails if the shape touches more cells of that level than the
// budget allows. It's a call of its own so that callers of the others have no failure to handle.
pub fn Covering.between(
  shape: any Shape,
  budget: Budget,
  coarsest_level: Level,
  finest_level: Level,
) -> Covering fails CoveringError {
  claim never panics
  claim terminates
  claim (fails :levels_reversed(coarsest, finest)
      and coarsest == coarsest_level
      and finest == finest_level)
    == (coarsest_level > finest_level)
  claim if fails :over_budget(_, _) { touched_count(shape, coarsest_level) > budget }
  claim if succeeds {
    result.keeps_rules(shape, budget, Levels { coarsest: coarsest_level, finest: finest_level })
  }

  claim if coarsest_level == 0 {
    succeeds and identical(result, Covering.of(shape, budget, finest_level))
  }

  if coarsest_level > finest_level { fail :levels_reversed(coarsest_level, finest_level) }

  levels = Levels { coarsest: coarsest_level, finest: finest_level }
  search(shape, budget, levels) else fail :over_budget(budget, coarsest_level)
}
