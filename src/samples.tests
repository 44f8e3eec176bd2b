// Makes test inputs from plain numbers, since few random numbers are those of cells.
import ./cell { Cell }
import ./square { Face, Level }

// The way down to a cell. Each two bits of `turns` choose a child.
pub data Descent { face: Face, level: Level, turns: u64 }

pub fn Descent.cell(self) -> Cell {
  var cell = Cell.of_face(@face)
  for level in 0..@level { cell = children_of(cell)[(@turns >> (2 * level)) & 3] }
  cell
}

pub fn children_of(cell: Cell) -> [Cell; 4] { cell.children() else panic("{cell} is finest") }

// Returns every cell at a level, in the order of their numbers.
pub fn all_cells(level: Level) -> List<Cell> {
  var cells = List.filled_by(6, face => Cell.of_face(face))
  for _ in 0..level { cells = cells.flat_map(cell => copy children_of(cell)[..]) }
  cells
}
