// Numbers the cells of six quadtrees on a cube that's wrapped around the globe.

pub module

import ./src/bounding_box
import ./src/cell
import ./src/circle
import ./src/covering
import ./src/polygon
import ./src/polygon_error
import ./src/position
import ./src/shape
import ./src/square

pub const earth_radius = position.earth_radius
pub const max_level = square.max_level

pub type BadRadius = circle.BadRadius
pub type BoundingBox = bounding_box.BoundingBox
pub type BoxError = bounding_box.BoxError
pub type Budget = covering.Budget
pub type Cell = cell.Cell
pub type Circle = circle.Circle
pub type Corner = polygon_error.Corner
pub type CoveredCell = covering.CoveredCell
pub type Covering = covering.Covering
pub type CoveringError = covering.CoveringError
pub type Edge = polygon_error.Edge
pub type Face = square.Face
pub type IdRange = covering.IdRange
pub type Level = square.Level
pub type Polygon = polygon.Polygon
pub type PolygonError = polygon_error.PolygonError
pub type Position = position.Position
pub type PositionError = position.PositionError
pub type Relation = shape.Relation
pub type Side = square.Side

pub trait Shape = shape.Shape
