// What holds of a draft at each step of the search, and the lemmas that show it.
part of covering

// How many of the draft's cells contain `probe`.
spec fn Draft.holders(self, probe: Cell) -> Int {
  @settled.count(covered => covered.cell.contains(probe))
    + @open.items().count(candidate => candidate.cell.contains(probe))
}

// Every step lessens this, since a cell's quarters have fewer numbers between them than it has.
spec fn Draft.undecided(self) -> Int {
  claim result >= 0

  @open.items().sum(candidate => id_count(candidate.cell))
}

spec fn id_count(cell: Cell) -> Int {
  claim result >= 1

  cell.last_id() - cell.first_id() + 1
}

// Nothing is covered twice, and nothing that the shape reaches is left out.
spec fn Draft.is_cover(self, shape: any Shape) -> Bool {
  every finest: Cell {
    @holders(finest) <= 1 and (if is_reached(shape, finest) { @holders(finest) == 1 })
  }
}

// The same of the numbers below `end`, and nothing from there on is covered yet.
spec fn Draft.is_cover_below(self, shape: any Shape, end: Int) -> Bool {
  every finest: Cell {
    @holders(finest) <= Int(finest.id < end)
      and (if is_reached(shape, finest) and finest.id < end { @holders(finest) == 1 })
  }
}

// All that the draft records about its cells is true.
spec fn Draft.is_sound(self, shape: any Shape) -> Bool {
  (every covered in @settled {
    is_judged(shape, @levels, covered.cell, if covered.is_inside { :inside } else { :partial })
  }) and (every candidate in @open.items() { is_prepared(shape, @levels, candidate) })
}

spec fn Draft.accepts(self, shape: any Shape, judged: Judged) -> Bool {
  is_judged(shape, @levels, judged.cell, judged.relation)
}

spec fn is_judged(shape: any Shape, levels: Levels, cell: Cell, relation: Relation) -> Bool {
  shape.relation_to(cell) == relation and (relation == :outside or levels.allow(shape, cell))
}

spec fn is_prepared(shape: any Shape, levels: Levels, candidate: Candidate) -> Bool {
  is_judged(shape, levels, candidate.cell, :partial)
    and is_quartered(candidate)
    and every at in 0..4 {
      is_judged(shape, levels, candidate.quarters[at].cell, candidate.quarters[at].relation)
    }
}

spec fn is_quartered(candidate: Candidate) -> Bool {
  quarters = candidate.quarters
  divides(candidate.cell, [quarters[0].cell, quarters[1].cell, quarters[2].cell, quarters[3].cell])
}

proof fn touched_cells_add_up(shape: any Shape, level: Level, low: Int, high: Int) {
  require low <= high
  decreases high - low

  claim touched_below(shape, level, low) <= touched_below(shape, level, high)

  if low < high { touched_cells_add_up(shape, level, low, high - 1) }
}

proof fn a_touched_cell_counts(shape: any Shape, level: Level, cell: Cell) {
  spec own = Int(cell.level() == level and shape.relation_to(cell) != :outside)

  claim touched_below(shape, level, cell.first_id()) + own
    <= touched_below(shape, level, cell.last_id() + 2)
    <= touched_count(shape, level)

  touched_cells_add_up(shape, level, cell.first_id(), cell.id)
  touched_cells_add_up(shape, level, cell.id + 1, cell.last_id() + 2)

  // The cells after this one can only add to the count.
  touched_cells_add_up(shape, level, cell.last_id() + 2, Int.max_value())
}

proof fn the_walk_ends_with_a_cover(draft: Draft, shape: any Shape) {
  claim if draft.is_cover_below(shape, Cell.of_face(5).last_id() + 2) { draft.is_cover(shape) }
}

proof fn faces_follow_in_order(cell: Cell, next: Cell) {
  claim if cell.level() == 0 and next.first_id() > cell.last_id() { next.face() > cell.face() }
}

proof fn quarters_share_out(candidate: Candidate) {
  require is_quartered(candidate)

  spec q = candidate.quarters

  claim every probe: Cell {
    spec holders = Int(q[0].cell.contains(probe))
      + Int(q[1].cell.contains(probe))
      + Int(q[2].cell.contains(probe))
      + Int(q[3].cell.contains(probe))
    holders <= Int(candidate.cell.contains(probe))
      and (if probe.level() == max_level { holders == Int(candidate.cell.contains(probe)) })
  }

  ends_are_odd()
}

proof fn needed_quarters_add_up(quarters: [Judged; 4]) {
  claim quarters.count(is_needed)
    == Int(is_needed(quarters[0]))
      + Int(is_needed(quarters[1]))
      + Int(is_needed(quarters[2]))
      + Int(is_needed(quarters[3]))
}

// So the one number between two cells that follow one another is never a finest cell's.
proof fn ends_are_odd() {
  claim every cell: Cell { cell.first_id() % 2 == 1 and cell.last_id() % 2 == 1 }
  claim every cell: Cell {
    if cell.level() == max_level { cell.id % 2 == 1 }
  }
}

proof fn lone_holders_are_in_order(cells: [CoveredCell]) {
  require cells.sorted((a, b) => a.cell.id < b.cell.id)
  require every probe: Cell { cells.count(covered => covered.cell.contains(probe)) <= 1 }

  claim is_in_order(cells)
}
