// Makes test inputs from plain numbers, since few random numbers are those of cells.
import ./cell { Cell }
import ./position { Position }
import ./square { Face, Level }

// The way down to a cell. Each two bits of `turns` choose a child.
pub data Descent { face: Face, level: Level, turns: u64 }

pub fn Descent.cell(self) -> Cell {
  var cell = Cell.of_face(@face)
  for level in 0..@level { cell = children_of(cell)[(@turns >> (2 * level)) & 3] }
  cell
}

pub fn children_of(cell: Cell) -> [Cell; 4] { cell.children() else panic("{cell} is finest") }

// Returns every cell at a level, in the order of their numbers.
pub fn all_cells(level: Level) -> List<Cell> {
  var cells = List.filled_by(6, face => Cell.of_face(face))
  for _ in 0..level { cells = cells.flat_map(cell => copy children_of(cell)[..]) }
  cells
}

// A position near a point of a grid that takes in the poles, the date line, and the middles, edges
// and corners of the faces. `closeness` halves its distance from there that many times.
pub data Spot { parallel: Parallel, meridian: Meridian, north: i32, east: i32, closeness: Halvings }

pub type Parallel = Int where 0 <= it <= 6
pub type Meridian = Int where -4 <= it <= 4
pub type Halvings = Int where 0 <= it <= 55

pub const corner_latitude = 35.264_389_682_754_654
const parallels = [-90.0, -45.0, -corner_latitude, 0.0, corner_latitude, 45.0, 90.0]

pub fn Spot.position(self) -> Position {
  step = F64(45.0).ldexp(-31 - @closeness)
  latitude = parallels[@parallel] + F64(@north) * step
  over_the_pole = max(latitude.abs() - 90.0, 0.0).copysign(latitude)
  position_of(latitude - 2.0 * over_the_pole, F64(@meridian) * 45.0 + F64(@east) * step)
}

pub fn position_of(latitude: F64, longitude: F64) -> Position {
  Position(latitude, longitude) catch e { panic("{e}") }
}

// Returns a place and the floats around it, some of which are in other cells if it's on an edge.
pub fn jittered(place: Position) -> List<Position> {
  Position { latitude, longitude } = place
  [
    place,
    position_of(latitude.nextafter(90.0), longitude),
    position_of(latitude.nextafter(-90.0), longitude),
    position_of(latitude, longitude.nextafter(360.0)),
    position_of(latitude, longitude.nextafter(-360.0)),
  ]
}
