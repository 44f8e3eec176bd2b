// Finds a covering's cells.
//
// The search starts from the cells of the coarsest level that the shape touches. It then takes
// whichever cell on the border is most worth splitting, and replaces it with the quarters that
// touch the shape, for as long as the budget allows.
part of covering

data Levels { coarsest: Level, finest: Level } where coarsest <= finest

// Returns none if the cells of the coarsest level alone are over the budget.
fn search(shape: any Shape, budget: Budget, levels: Levels) -> Covering? {
  claim if result is some(covering) { covering.keeps_rules(shape, budget, levels) }
  claim if result is none {
    levels.coarsest > 0 and touched_count(shape, levels.coarsest) > budget
  }

  var draft = try Draft.of_coarsest(shape, budget, levels)
  while not draft.open.is_empty() {
    invariant draft.levels == levels
    invariant draft.is_sound(shape) and draft.is_cover(shape) and draft.size() <= budget
    decreases draft.undecided()

    draft.decide_next(shape, budget)
  }

  var cells = take draft.settled
  cells.sort_by_int(covered => covered.cell.id)
  proof lone_holders_are_in_order(cells)
  Covering { cells }
}

data Judged { cell: Cell, relation: Relation }

fn judge(shape: any Shape, cell: Cell) -> Judged {
  Judged { cell, relation: shape.relation_to(cell) }
}

fn is_needed(judged: Judged) -> Bool { judged.relation != :outside }

// A cell on the border that may yet be split.
data Candidate { cell: Cell, quarters: [Judged; 4], worth: F64 }

// Between them, the settled and the open cells cover the shape.
data Draft { levels: Levels, settled: List<CoveredCell> = [], open: Heap<Candidate> = Heap() }

fn Draft.size(self) -> Int { @settled.size + @open.size }

// Walks the cells in the order of their numbers, and goes down only into those that the shape
// touches. It gives up as soon as it's over the budget, since a level can have 10^18 cells.
fn Draft.of_coarsest(shape: any Shape, budget: Budget, levels: Levels) -> Draft? {
  claim if result is some(draft) {
    draft.levels == levels
      and draft.is_sound(shape)
      and draft.is_cover(shape)
      and draft.size() <= budget
  }

  claim if result is none {
    levels.coarsest > 0 and touched_count(shape, levels.coarsest) > budget
  }

  var draft = Draft { levels }, cell = Cell.of_face(0)
  loop {
    invariant draft.levels == levels and cell.level() <= levels.coarsest

    // What the walk has passed is rightly judged, within the budget, and covered.
    invariant draft.is_sound(shape) and draft.size() <= budget
    invariant draft.is_cover_below(shape, cell.first_id())
    invariant draft.size() <= touched_below(shape, levels.coarsest, cell.first_id())
    invariant if levels.coarsest == 0 { draft.size() <= cell.face() }
    decreases (Cell.of_face(5).last_id() - cell.first_id(), max_level - cell.level())

    judged = judge(shape, cell)
    if is_needed(judged) and cell.level() < levels.coarsest and cell.children() is some(children) {
      cell = children[0]
    } else {
      draft.add(shape, judged)
      proof ends_are_odd()
      prove draft.is_cover_below(shape, cell.last_id() + 2)
      proof a_touched_cell_counts(shape, levels.coarsest, cell)
      if draft.size() > budget { return none }

      proof the_walk_ends_with_a_cover(draft, shape)
      next = cell.following() else return draft
      proof faces_follow_in_order(cell, next)
      cell = next
    }
  }
}

// Splits the open cell that's most worth it, or settles it if its quarters wouldn't fit.
fn Draft.decide_next(edit self, shape: any Shape, budget: Budget) {
  proved require @open.size > 0
  proved require @is_sound(shape) and @is_cover(shape) and @size() <= budget

  claim @levels == old @levels
  claim @is_sound(shape) and @is_cover(shape) and @size() <= budget
  claim @undecided() < (old self).undecided()

  candidate = @open.pop(goes_first) else panic("a cell is open")
  prove every probe: Cell {
    @holders(probe) + Int(candidate.cell.contains(probe)) == (old self).holders(probe)
  }

  if @size() + candidate.quarters.count(is_needed) <= budget {
    proof quarters_share_out(candidate)
    proof needed_quarters_add_up(candidate.quarters)  // This keeps the budget's proof quick.
    @add(shape, candidate.quarters[0])
    @add(shape, candidate.quarters[1])
    @add(shape, candidate.quarters[2])
    @add(shape, candidate.quarters[3])
  } else {
    @settled.push(CoveredCell { cell: candidate.cell, is_inside: false })
  }
}

fn Draft.add(edit self, shape: any Shape, judged: Judged) {
  proved require @is_sound(shape) and @accepts(shape, judged)

  claim @levels == old @levels
  claim @is_sound(shape) and @size() == (old self).size() + Int(is_needed(judged))
  claim @undecided() <= (old self).undecided() + id_count(judged.cell)
  claim every probe: Cell {
    @holders(probe)
      == (old self).holders(probe) + Int(is_needed(judged) and judged.cell.contains(probe))
  }

  Judged { cell, relation } = judged
  if relation == :outside { return }

  if relation == :partial and cell.level() < @levels.finest and cell.children() is some(children) {
    prove every at in 0..4 { children[at].parent() == cell } by {
      numbering.a_cell_is_the_parent_of_its_children(cell, at)
    }

    [a, b, c, d] = children
    quarters = [judge(shape, a), judge(shape, b), judge(shape, c), judge(shape, d)]
    @open.push(Candidate { cell, quarters, worth: worth_of_splitting(cell, quarters) }, goes_first)
  } else {
    @settled.push(CoveredCell { cell, is_inside: relation == :inside })
  }
}

// Estimates the cell's area outside the shape, for each cell that a split adds to the covering.
// Counting only the quarters that are dropped at once would never split a cell that keeps all four.
fn worth_of_splitting(cell: Cell, quarters: [Judged; 4]) -> F64 {
  added = quarters.count(is_needed) - 1
  if added <= 0 { return F64.infinity() }

  area = F64(cell.last_id() - cell.first_id())
  area * quarters.sum(quarter => share_outside(quarter.relation)) / F64(added)
}

table share_outside(relation: Relation) -> F64 {
  :outside => 1.0
  :partial => 0.5
  :inside  => 0.0
}

// Ties go by number, so that a shape's covering doesn't depend on how the heap breaks them.
fn goes_first(a: Candidate, b: Candidate) -> Bool {
  a.worth > b.worth or (a.worth == b.worth and a.cell.id < b.cell.id)
}
