// Cells and their numbers.
//
// From the top, a number's bits are three for the face, two for each quartering, and then a single
// 1 followed by zeros. That puts a cell's number in the middle of the numbers of the cells inside
// it.
part cell_laws

must only panic explicitly

import vectors { Vec3 }

import ./curve
import ./position { Position }
import ./projection
import ./square as squares { Face, Level, Side, Square, max_level }

type Quarter = Int where 0 <= it <= 3

const face_shift = 2 * max_level + 1

// The places where a number's last 1 can be, one for each level.
const level_marks = 0x0555_5555_5555_5555

pub type Cell { pub readonly id: Int } where is_cell_id(id)

pub Cell is Equal, Ordered

// Writes the face, and then which child was taken at each level, as in "2/0313".
pub Cell is Shown {
  fn text(self) -> Text {
    var path = "{@face()}/"
    for level in 1..=@level() { path.add_int((@id >> (face_shift - 2 * level)) & 3) }
    path
  }
}

fn is_cell_id(id: Int) -> Bool { 0 < id < (6 << face_shift) and (id & -id & level_marks) != 0 }

// The last 1 in the number of a cell at this level.
fn level_mark(level: Level) -> Int { 1 << (2 * (max_level - level)) }

// Returns none if no cell has this number.
pub fn Cell.from_id(id: Int) -> Cell? {
  claim never panics
  claim if result is some(cell) { cell.id == id }

  if is_cell_id(id) { Cell { id } } else { none }
}

// Returns the cell at level 0 that is this whole face.
pub fn Cell.of_face(face: Face) -> Cell {
  claim result.face() == face and result.level() == 0

  Cell { id: (face << face_shift) + level_mark(0) }
}

// Returns the cell at `level` that a position is in. A position on an edge is in just one of the
// cells that meet there.
pub fn Cell.at(position: Position, level: Level = max_level) -> Cell {
  claim never panics
  claim result.level() == level

  // Only the finest level uses floats, so rounding can't make two levels disagree.
  Cell.of_square(projection.finest_square(position.direction())).widened(level)
}

pub fn Cell.face(self) -> Face { @id >> face_shift }

pub fn Cell.level(self) -> Level { max_level - u64(@id).trailing_zeros() / 2 }

// This cell and the cells inside it are exactly those numbered from `first_id` to `last_id`.
pub fn Cell.first_id(self) -> Int { @id - (@id & -@id) + 1 }

pub fn Cell.last_id(self) -> Int { @id + (@id & -@id) - 1 }

// Says whether `other` is this cell or is inside it.
pub fn Cell.contains(self, other: Cell) -> Bool { @first_id() <= other.id <= @last_id() }

// Two cells overlap only if one contains the other. Sharing an edge doesn't count.
pub fn Cell.overlaps(self, other: Cell) -> Bool {
  claim result == (@contains(other) or other.contains(self))

  @first_id() <= other.last_id() and other.first_id() <= @last_id()
}

// Returns the cell at `level` that contains this one, which is itself at its own level. Returns
// none if `level` is finer than that.
pub fn Cell.ancestor(self, level: Level) -> Cell? {
  claim never panics
  claim (result is none) == (level > @level())
  claim if result is some(above) { above.level() == level and above.contains(self) }

  if level > @level() { none } else { @widened(level) }
}

fn Cell.widened(self, level: Level) -> Cell {
  require level <= @level()

  claim result.level() == level and result.contains(self)

  mark = level_mark(level)
  Cell { id: (@id & -mark) | mark }
}

// Returns none for a whole face.
pub fn Cell.parent(self) -> Cell? {
  claim never panics
  claim (result is none) == (@level() == 0)
  claim if result is some(parent) { parent.level() == @level() - 1 and parent.contains(self) }

  @ancestor(try Level.of(@level() - 1))
}

// Returns the four quarters in the order of their numbers, or none at the finest level.
pub fn Cell.children(self) -> [Cell; 4]? {
  claim never panics
  claim (result is none) == (@level() == max_level)
  claim if result is some(children) {
    every child in children { child.level() == @level() + 1 and @contains(child) }
  }

  claim if result is some(children) { divides(self, children) }

  if @level() == max_level { return none }
  [@child(0), @child(1), @child(2), @child(3)]
}

fn Cell.child(self, quarter: Quarter) -> Cell {
  require @level() < max_level

  claim result.level() == @level() + 1 and @contains(result)
  claim result.first_id() == @first_id() + quarter * @quarter_span()
  claim result.last_id() == result.first_id() + @quarter_span() - 2
  claim @last_id() == @first_id() + 4 * @quarter_span() - 2

  mark = (@id & -@id) >> 2
  Cell { id: @id + (2 * quarter - 3) * mark }
}

spec fn Cell.quarter_span(self) -> Int { (@id & -@id) >> 1 }

// The quarters' ranges follow one another from one end of the whole's to the other. The finest
// cells have the odd numbers, so a step of 2 leaves none of them out.
pub spec fn divides(whole: Cell, quarters: [Cell; 4]) -> Bool {
  quarters[0].first_id() == whole.first_id()
    and quarters[1].first_id() == quarters[0].last_id() + 2
    and quarters[2].first_id() == quarters[1].last_id() + 2
    and quarters[3].first_id() == quarters[2].last_id() + 2
    and quarters[3].last_id() == whole.last_id()
}

// Returns the coarsest cell that begins where this one ends, or none at the end of the last face.
internal fn Cell.following(self) -> Cell? {
  claim (result is none) == (@last_id() == Cell.of_face(5).last_id())
  claim if result is some(next) {
    next.first_id() == @last_id() + 2 and next.level() <= @level()
  }

  // A cell can begin here if the numbers before it are a whole number of cells of its size.
  before = @last_id() + 1
  height = min((u64(before).trailing_zeros() - 1) / 2, max_level)
  Cell.from_id(before + level_mark(max_level - height))
}

// Returns the cell at the same level across one side, which may be on another face.
pub fn Cell.neighbor(self, side: Side) -> Cell {
  claim result.level() == @level()
  claim result.square() == @square().beside(side)

  Cell.of_square(@square().beside(side))
}

// Returns the cells across the bottom, right, top and left sides.
pub fn Cell.neighbors(self) -> [Cell; 4] {
  claim never panics
  claim every side: Side { result.has(@neighbor(side)) }

  [@neighbor(:bottom), @neighbor(:right), @neighbor(:top), @neighbor(:left)]
}

// Returns the point where the cell's quarters meet.
pub fn Cell.center(self) -> Position {
  claim identical(result, Position.toward(projection.center(@square())))

  Position.toward(projection.center(@square()))
}

// Returns the corners counterclockwise, from where the left and bottom sides meet. The edges
// between them are arcs of great circles.
pub fn Cell.corners(self) -> [Position; 4] {
  claim every at in 0..4 {
    spec on_face = projection.bounds(@square()).corners()[at]
    identical(result[at], Position.toward(projection.from_face(@face(), on_face)))
  }

  [a, b, c, d] = projection.bounds(@square()).corners()
  [@on_ground(a), @on_ground(b), @on_ground(c), @on_ground(d)]
}

fn Cell.on_ground(self, on_face: Vec3<F64>) -> Position {
  Position.toward(projection.from_face(@face(), on_face))
}

// The curve starts swapped on every other face, so that it runs on from each face to the next.
fn starts_swapped(face: Face) -> Bool { face % 2 == 1 }

internal fn Cell.square(self) -> Square {
  claim result.face == @face() and result.level == @level()

  face = @face()
  level = @level()
  (column, row) = curve.place_of(@rank(), starts_swapped(face))
  Square { face, level, column: column >> (max_level - level), row: row >> (max_level - level) }
}

internal fn Cell.of_square(square: Square) -> Cell {
  claim result.square() == square

  height = max_level - square.level
  (column, row) = (square.column << height, square.row << height)
  is_swapped = starts_swapped(square.face)
  rank = curve.rank_of(column, row, is_swapped)
  cell = Cell.of_rank(square.face, square.level, rank)
  proof curve.a_place_reads_back(column, row, is_swapped)
  proof curve.a_square_is_one_run(cell.rank(), rank, is_swapped, height)
  prove column >> height == square.column and row >> height == square.row
  cell
}

// The rank along the curve of one of the finest cells inside this one.
fn Cell.rank(self) -> curve.Rank { (@id >> 1) & ((1 << (2 * max_level)) - 1) }

// Returns the cell at `level` that contains the finest cell with this rank.
fn Cell.of_rank(face: Face, level: Level, rank: curve.Rank) -> Cell {
  claim result.face() == face and result.level() == level
  claim result.rank() >> (2 * (max_level - level)) == rank >> (2 * (max_level - level))

  mark = level_mark(level)
  Cell { id: (((face << face_shift) | (rank << 1)) & -mark) | mark }
}
