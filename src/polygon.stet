// Polygons on the globe, with holes and islands.
import ./arc_tree { ArcTree }
import ./border { checked_border }
import ./cell { Cell }
import ./interior { Interior }
import ./outline { Outline }
import ./point { Point }
import ./polygon_error { PolygonError }
import ./position { Position }
import ./ring { Ring }
import ./shape { Relation, Shape, cells_agree }

// The places that an odd number of rings enclose.
pub type Polygon { border: ArcTree }

// An edge is the shorter arc of a great circle, and a ring's last corner joins its first. A ring
// encloses the smaller of its two sides, whichever way it runs.
pub fn Polygon.new(rings: [List<Position>]) -> Polygon fails PolygonError {
  if rings.is_empty() { fail :no_rings }

  var checked = List<Ring>()
  for number, positions in rings { checked.push(Ring(number, positions)) }

  var border = checked_border(checked)

  // A ring only has two sides once it's known not to cross itself.
  interiors = checked.map(ring => Interior(ring))
  border.mark_inside(place => interiors.count(interior => interior.has(place)) % 2 == 1)
  Polygon { border }
}

// A place right on the border may be in or out. Where polygons share that border, corner for
// corner, it's in just one of them.
pub fn Polygon.contains(self, position: Position) -> Bool {
  claim never panics

  @border.is_inside(Point.toward(position.direction()))
}

// `inside` and `outside` can be relied on for every position in the cell. A cell that's within a
// micrometer of an edge may be `partial` without crossing it.
pub fn Polygon.relation_to(self, cell: Cell) -> Relation {
  outline = Outline(cell)
  if @border.any(fence => fence.may_meet_cell(outline), arc => outline.meets(arc)) {
    return :partial
  }

  if @border.is_inside(Point.toward(outline.center)) { :inside } else { :outside }
}

pub Polygon is Shape {
  fn contains(self, position: Position) -> Bool { @contains(position) }
  fn relation_to(self, cell: Cell) -> Relation { @relation_to(cell) }
}

// The assumption in shape.stet, for a polygon. Few generated rings make one, so polygon.tests draws
// its own, and tries it at their borders.
pub proof fn cells_always_agree(rings: List<List<Position>>, place: Position) {
  tested claim if Polygon(rings) returns polygon { cells_agree(polygon, place) }
}
