// Numbers the cells of six quadtrees on a cube that's wrapped around the globe.

pub module

import ./src/cell

pub const max_level = cell.max_level

pub type Cell = cell.Cell
pub type Face = cell.Face
pub type Level = cell.Level
