// Covers a shape with cells of mixed sizes.
//
// The search starts from the cells of the coarsest level that the shape touches. It then takes
// whichever cell on the border is most worth splitting, and replaces it with the quarters that
// touch the shape, for as long as the budget allows.
part covering_laws, covering_proof

must only panic explicitly

import ./cell as numbering { Cell, divides }
import ./circle { Circle }
import ./position { Position }
import ./shape as shapes { Relation, Shape, cells_agree }
import ./square { Face, Level, max_level }

// The most cells that a covering may have. A large shape can touch all six faces.
pub type Budget = Int where it >= 6

// If `is_inside` is true, every position in the cell is in the shape.
pub data CoveredCell { cell: Cell, is_inside: Bool }

// The cells are in the order of their numbers.
pub type Covering { pub readonly cells: List<CoveredCell> }
  claim is_in_order(@cells)

// Each cell ends before any later one begins, so no two overlap.
pub spec fn is_in_order(cells: [CoveredCell]) -> Bool {
  every later in 0..cells.size {
    every earlier in 0..later { cells[earlier].cell.last_id() < cells[later].cell.first_id() }
  }
}

// Says that no cell around this finest one is judged to be outside the shape.
pub spec fn is_reached(shape: any Shape, finest: Cell) -> Bool {
  finest.level() == max_level and every cell: Cell {
    if cell.contains(finest) { shape.relation_to(cell) != :outside }
  }
}

// Covers the whole shape with at most `budget` cells, none of them finer than `finest_level`.
// Pass the level at which the table is stored, or the coarsest if it mixes levels. There's no
// default, since a scan silently loses places if the level is finer than the table's.
pub fn Covering.of(shape: any Shape, budget: Budget, finest_level: Level) -> Covering {
  claim never panics
  claim terminates
  claim result.cells.size <= budget
  claim every finest: Cell {
    if is_reached(shape, finest) { result.cells.any(covered => covered.cell.contains(finest)) }
  }

  claim every covered in result.cells {
    covered.cell.level() <= finest_level
      and shape.relation_to(covered.cell) == if covered.is_inside { :inside } else { :partial }
  }

  levels = Levels { coarsest: 0, finest: finest_level }
  search(shape, budget, levels) else panic("any budget has room for the six faces")
}

// `Covering.of` for a circle. It stays apart since callers may write the label `circle:`.
pub fn Covering.new(circle: Circle, budget: Budget, finest_level: Level) -> Covering {
  claim never panics
  claim terminates
  claim identical(result, Covering.of(circle, budget, finest_level))

  Covering.of(circle, budget, finest_level)
}

pub type CoveringError =
  | levels_reversed(coarsest_level: Level, finest_level: Level)
  | over_budget(budget: Budget, coarsest_level: Level)

pub CoveringError is Shown {
  fn text(self) -> Text {
    match self {
      :levels_reversed(coarsest, finest) =>
        "a covering's coarsest level, {coarsest}, is finer than its finest, {finest}"
      :over_budget(budget, level) =>
        "the shape touches more cells of level {level} than the budget of {budget}"
    }
  }
}

// `Covering.of` with no cell coarser than `coarsest_level`, for an index that files each place at
// every level between the two. It fails if the shape touches more cells of that level than the
// budget allows. It's a call of its own so that callers of the others have no failure to handle.
pub fn Covering.between(
  shape: any Shape,
  budget: Budget,
  coarsest_level: Level,
  finest_level: Level,
) -> Covering fails CoveringError {
  claim never panics
  claim terminates
  claim (fails :levels_reversed(coarsest, finest)
      and coarsest == coarsest_level
      and finest == finest_level)
    == (coarsest_level > finest_level)
  claim if fails :over_budget(_, _) { touched_count(shape, coarsest_level) > budget }
  claim if succeeds {
    result.keeps_rules(shape, budget, Levels { coarsest: coarsest_level, finest: finest_level })
  }

  claim if coarsest_level == 0 {
    succeeds and identical(result, Covering.of(shape, budget, finest_level))
  }

  if coarsest_level > finest_level { fail :levels_reversed(coarsest_level, finest_level) }

  levels = Levels { coarsest: coarsest_level, finest: finest_level }
  search(shape, budget, levels) else fail :over_budget(budget, coarsest_level)
}

// The cell numbers from `first` to `last`, both included.
pub data IdRange { first: Int, last: Int, is_inside: Bool }

// Returns the ranges to scan in a table that's sorted by cell number, in order. Cells that follow
// one another and are marked alike share a range. The table's cells have to be at least as fine as
// the covering's `finest_level`.
pub fn Covering.ranges(self) -> List<IdRange> {
  claim never panics
  claim are_apart(result)
  claim every stored: Cell, mark: Bool {
    if @suits(stored) {
      is_in_ranges(result, stored, mark) == is_in_cells(@cells, stored, mark)
    }
  }

  var ranges = List<IdRange>()
  for at, covered in @cells {
    invariant are_apart(ranges) and (at == 0) == ranges.is_empty()
    invariant if at > 0 {
      ranges[ranges.size - 1].last == @cells[at - 1].cell.last_id()
    }

    invariant every stored: Cell, mark: Bool {
      if @suits(stored) {
        is_in_ranges(ranges, stored, mark) == is_in_cells(@cells[..at], stored, mark)
      }
    }

    CoveredCell { cell, is_inside } = covered
    proof a_gap_is_coarser(cell)
    if ranges.last() is some(range)
        and range.last + 2 == cell.first_id()
        and range.is_inside == is_inside {
      ranges[ranges.size - 1].last = cell.last_id()
    } else {
      ranges.push(IdRange { first: cell.first_id(), last: cell.last_id(), is_inside })
    }
  }

  ranges
}

// Says that a table's cell is at least as fine as each of the covering's.
pub spec fn Covering.suits(self, stored: Cell) -> Bool {
  every covered in @cells { covered.cell.level() <= stored.level() }
}

pub spec fn are_apart(ranges: [IdRange]) -> Bool {
  every later in 0..ranges.size {
    ranges[later].first <= ranges[later].last
      and every earlier in 0..later { ranges[earlier].last < ranges[later].first }
  }
}

pub spec fn is_in_ranges(ranges: [IdRange], cell: Cell, is_inside: Bool) -> Bool {
  ranges.count(range => range.is_inside == is_inside and range.first <= cell.id <= range.last) > 0
}

pub spec fn is_in_cells(cells: [CoveredCell], cell: Cell, is_inside: Bool) -> Bool {
  cells.count(covered => covered.is_inside == is_inside and covered.cell.contains(cell)) > 0
}

data Levels { coarsest: Level, finest: Level } where coarsest <= finest

// A cell is only finer than the coarsest level if its parent is on the border.
spec fn Levels.allow(self, shape: any Shape, cell: Cell) -> Bool {
  @coarsest <= cell.level() <= @finest
    and (cell.level() == @coarsest
      or (cell.parent() is some(parent) and shape.relation_to(parent) == :partial))
}

// It's within the budget and the levels, leaves out nothing that's reached, and is rightly marked.
spec fn Covering.keeps_rules(self, shape: any Shape, budget: Budget, levels: Levels) -> Bool {
  @cells.size <= budget
    and (every finest: Cell {
      if is_reached(shape, finest) { @cells.any(covered => covered.cell.contains(finest)) }
    })
    and (every covered in @cells {
      levels.allow(shape, covered.cell)
        and shape.relation_to(covered.cell) == if covered.is_inside { :inside } else { :partial }
    })
}

// Returns none if the cells of the coarsest level alone are over the budget.
fn search(shape: any Shape, budget: Budget, levels: Levels) -> Covering? {
  claim if result is some(covering) { covering.keeps_rules(shape, budget, levels) }
  claim if result is none {
    levels.coarsest > 0 and touched_count(shape, levels.coarsest) > budget
  }

  var draft = try Draft.of_coarsest(shape, budget, levels)
  while not draft.open.is_empty() {
    invariant draft.levels == levels
    invariant draft.is_sound(shape) and draft.is_cover(shape) and draft.size() <= budget
    decreases draft.undecided()

    draft.decide_next(shape, budget)
  }

  var cells = take draft.settled
  cells.sort_by_int(covered => covered.cell.id)
  proof lone_holders_are_in_order(cells)
  Covering { cells }
}

data Judged { cell: Cell, relation: Relation }

fn judge(shape: any Shape, cell: Cell) -> Judged {
  Judged { cell, relation: shape.relation_to(cell) }
}

fn is_needed(judged: Judged) -> Bool { judged.relation != :outside }

// A cell on the border that may yet be split.
data Candidate { cell: Cell, quarters: [Judged; 4], worth: F64 }

// Between them, the settled and the open cells cover the shape.
data Draft { levels: Levels, settled: List<CoveredCell> = [], open: Heap<Candidate> = Heap() }

fn Draft.size(self) -> Int { @settled.size + @open.size }

// Walks the cells in the order of their numbers, and goes down only into those that the shape
// touches. It gives up as soon as it's over the budget, since a level can have 10^18 cells.
fn Draft.of_coarsest(shape: any Shape, budget: Budget, levels: Levels) -> Draft? {
  claim if result is some(draft) {
    draft.levels == levels
      and draft.is_sound(shape)
      and draft.is_cover(shape)
      and draft.size() <= budget
  }

  claim if result is none {
    levels.coarsest > 0 and touched_count(shape, levels.coarsest) > budget
  }

  var draft = Draft { levels }, cell = Cell.of_face(0)
  loop {
    invariant draft.levels == levels and cell.level() <= levels.coarsest
    invariant draft.is_sound(shape) and draft.size() <= budget
    invariant draft.is_cover_below(shape, cell.first_id())
    invariant draft.size() <= touched_below(shape, levels.coarsest, cell.first_id())
    invariant if levels.coarsest == 0 { draft.size() <= cell.face() }
    decreases (Cell.of_face(5).last_id() - cell.first_id(), max_level - cell.level())

    judged = judge(shape, cell)
    if is_needed(judged) and cell.level() < levels.coarsest and cell.children() is some(children) {
      cell = children[0]
    } else {
      draft.add(shape, judged)
      proof ends_are_odd()
      prove draft.is_cover_below(shape, cell.last_id() + 2)
      proof a_touched_cell_counts(shape, levels.coarsest, cell)
      if draft.size() > budget { return none }

      proof the_walk_ends_with_a_cover(draft, shape)
      next = cell.following() else return draft
      proof faces_follow_in_order(cell, next)
      cell = next
    }
  }
}

// Splits the open cell that's most worth it, or settles it if its quarters wouldn't fit.
fn Draft.decide_next(edit self, shape: any Shape, budget: Budget) {
  proved require @open.size > 0
  proved require @is_sound(shape) and @is_cover(shape) and @size() <= budget

  claim @levels == old @levels
  claim @is_sound(shape) and @is_cover(shape) and @size() <= budget
  claim @undecided() < (old self).undecided()

  candidate = @open.pop(goes_first) else panic("a cell is open")
  prove every probe: Cell {
    @holders(probe) + Int(candidate.cell.contains(probe)) == (old self).holders(probe)
  }

  if @size() + candidate.quarters.count(is_needed) <= budget {
    proof quarters_share_out(candidate)
    proof needed_quarters_add_up(candidate.quarters)  // This keeps the budget's proof quick.
    @add(shape, candidate.quarters[0])
    @add(shape, candidate.quarters[1])
    @add(shape, candidate.quarters[2])
    @add(shape, candidate.quarters[3])
  } else {
    @settled.push(CoveredCell { cell: candidate.cell, is_inside: false })
  }
}

fn Draft.add(edit self, shape: any Shape, judged: Judged) {
  proved require @is_sound(shape) and @accepts(shape, judged)

  claim @levels == old @levels
  claim @is_sound(shape) and @size() == (old self).size() + Int(is_needed(judged))
  claim @undecided() <= (old self).undecided() + id_count(judged.cell)
  claim every probe: Cell {
    @holders(probe)
      == (old self).holders(probe) + Int(is_needed(judged) and judged.cell.contains(probe))
  }

  Judged { cell, relation } = judged
  if relation == :outside { return }

  if relation == :partial and cell.level() < @levels.finest and cell.children() is some(children) {
    prove every at in 0..4 { children[at].parent() == cell } by {
      numbering.a_cell_is_the_parent_of_its_children(cell, at)
    }

    [a, b, c, d] = children
    quarters = [judge(shape, a), judge(shape, b), judge(shape, c), judge(shape, d)]
    @open.push(Candidate { cell, quarters, worth: worth_of_splitting(cell, quarters) }, goes_first)
  } else {
    @settled.push(CoveredCell { cell, is_inside: relation == :inside })
  }
}

// Estimates the cell's area outside the shape, for each cell that a split adds to the covering.
// Counting only the quarters that are dropped at once would never split a cell that keeps all four.
fn worth_of_splitting(cell: Cell, quarters: [Judged; 4]) -> F64 {
  added = quarters.count(is_needed) - 1
  if added <= 0 { return F64.infinity() }

  area = F64(cell.last_id() - cell.first_id())
  area * quarters.sum(quarter => share_outside(quarter.relation)) / F64(added)
}

table share_outside(relation: Relation) -> F64 {
  :outside => 1.0
  :partial => 0.5
  :inside  => 0.0
}

// Ties go by number, so that a shape's covering doesn't depend on how the heap breaks them.
fn goes_first(a: Candidate, b: Candidate) -> Bool {
  a.worth > b.worth or (a.worth == b.worth and a.cell.id < b.cell.id)
}
