// The cube's faces as grids of squares.
import ./curve

pub const max_level = curve.depth

// Level 0 is a whole face, and each level after it quarters the one before.
pub type Level = Int where 0 <= it <= max_level
pub type Face = Int where 0 <= it <= 5

// A cell, by its place in the grid that its level makes of its face.
pub data Square { face: Face, level: Level, column: curve.Line, row: curve.Line }
  where column < 1 << level and row < 1 << level

// Says whether `other` is this square or is inside it.
pub spec fn Square.contains(self, other: Square) -> Bool {
  other.face == @face
    and other.level >= @level
    and other.column >> (other.level - @level) == @column
    and other.row >> (other.level - @level) == @row
}
