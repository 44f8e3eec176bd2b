// The cube's faces as grids of squares.

must only panic explicitly

import ./curve

pub const max_level = curve.depth

// Level 0 is a whole face, and each level after it quarters the one before.
pub type Level = Int where 0 <= it <= max_level
pub type Face = Int where 0 <= it <= 5

// A cell, by its place in the grid that its level makes of its face.
pub data Square { face: Face, level: Level, column: curve.Line, row: curve.Line }
  where column < 1 << level and row < 1 << level

// Says whether `other` is this square or is inside it.
pub spec fn Square.contains(self, other: Square) -> Bool {
  other.face == @face
    and other.level >= @level
    and other.column >> (other.level - @level) == @column
    and other.row >> (other.level - @level) == @row
}

// Columns count from the left of a face, and rows from the bottom.
pub type Side = bottom | right | top | left

// Where a step over one of a face's sides leads: how many faces further on, through which side of
// that face, and whether that side is numbered from the other end.
data Fold { faces_on: Face, arrives_by: Side, is_reversed: Bool }

// The faces' axes are chosen so that all the even faces fold alike, as do all the odd ones.
table fold(is_even_face: Bool, side: Side) -> Fold {
  true  | :bottom => Fold { faces_on: 5, arrives_by: :top, is_reversed: false }
  true  | :right  => Fold { faces_on: 1, arrives_by: :left, is_reversed: false }
  true  | :top    => Fold { faces_on: 2, arrives_by: :left, is_reversed: true }
  true  | :left   => Fold { faces_on: 4, arrives_by: :top, is_reversed: true }
  false | :bottom => Fold { faces_on: 4, arrives_by: :right, is_reversed: true }
  false | :right  => Fold { faces_on: 2, arrives_by: :bottom, is_reversed: true }
  false | :top    => Fold { faces_on: 1, arrives_by: :bottom, is_reversed: false }
  false | :left   => Fold { faces_on: 5, arrives_by: :right, is_reversed: false }
}

// Returns the square across one side of this one, which may be on another face.
pub fn Square.beside(self, side: Side) -> Square {
  claim result.level == @level

  last = (1 << @level) - 1
  match side {
    :bottom if @row > 0 => Square { ..self, row: @row - 1 }
    :right if @column < last => Square { ..self, column: @column + 1 }
    :top if @row < last => Square { ..self, row: @row + 1 }
    :left if @column > 0 => Square { ..self, column: @column - 1 }
    else => @across_fold(side)
  }
}

// Returns the square that this one meets on the next face, if it's at that side of its own.
fn Square.across_fold(self, side: Side) -> Square {
  Fold { faces_on, arrives_by, is_reversed } = fold(@face % 2 == 0, side)
  last = (1 << @level) - 1
  leaves_at = if side is :bottom | :top { @column } else { @row }
  arrives_at = if is_reversed { last - leaves_at } else { leaves_at }
  (column, row) = match arrives_by {
    :bottom => (arrives_at, 0)
    :right => (last, arrives_at)
    :top => (arrives_at, last)
    :left => (0, arrives_at)
  }

  Square { face: (@face + faces_on) % 6, level: @level, column, row }
}

// A corner's place in space, on a cube that reaches 2 to the power of the level from its center.
// This says where the faces are without using the table of folds.
pub spec fn Square.cube_corner(self, right: Int, up: Int) -> (Int, Int, Int) {
  w = 1 << @level
  u = 2 * (@column + right) - w
  v = 2 * (@row + up) - w
  match @face {
    0 => (w, u, v)
    1 => (-u, w, v)
    2 => (-u, -v, w)
    3 => (-w, -v, -u)
    4 => (v, -w, -u)
    else => (v, u, -w)
  }
}

pub spec fn Square.has_corner(self, point: (Int, Int, Int)) -> Bool {
  point == @cube_corner(0, 0)
    or point == @cube_corner(1, 0)
    or point == @cube_corner(1, 1)
    or point == @cube_corner(0, 1)
}

// Says whether both ends of this side are corners of `other`.
pub spec fn Square.shares_side(self, side: Side, other: Square) -> Bool {
  (one_end, other_end) = match side {
    :bottom => (@cube_corner(0, 0), @cube_corner(1, 0))
    :right => (@cube_corner(1, 0), @cube_corner(1, 1))
    :top => (@cube_corner(1, 1), @cube_corner(0, 1))
    :left => (@cube_corner(0, 1), @cube_corner(0, 0))
  }

  other.has_corner(one_end) and other.has_corner(other_end)
}

pub proof fn a_step_shares_its_side(square: Square, side: Side) {
  claim square.shares_side(side, square.beside(side))
}

pub proof fn a_step_can_be_undone(square: Square, side: Side) {
  spec next = square.beside(side)

  claim square == next.beside(:bottom)
    or square == next.beside(:right)
    or square == next.beside(:top)
    or square == next.beside(:left)
}

pub proof fn steps_differ(square: Square, side: Side, other_side: Side) {
  claim square.beside(side) != square
  claim if side != other_side { square.beside(side) != square.beside(other_side) }
}
