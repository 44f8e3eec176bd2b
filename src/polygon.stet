// Polygons on the globe, with holes and islands.
//
// A place is judged by how many edges lie between it and an anchor, which is a place whose answer
// is known. That count is exact, so it doesn't matter which anchor is used.
import ./arc_tree { ArcTree }
import ./border { checked_border }
import ./cell { Cell }
import ./interior { Interior }
import ./outline { Outline }
import ./point { Point }
import ./polygon_error { PolygonError }
import ./position { Position }
import ./ring { Ring }
import ./shape { Relation, Shape }

// The places that an odd number of rings enclose.
pub type Polygon { border: ArcTree, anchors: Anchors }

// There's one in each of the border's leaves, so the way from a place to its anchor stays in one
// leaf, and has only a few edges to count.
type Anchors = List<Anchor> where not it.is_empty()

data Anchor { point: Point, is_inside: Bool }

// An edge is the shorter arc of a great circle, and a ring's last corner joins its first. A ring
// encloses the smaller of its two sides, whichever way it runs.
pub fn Polygon.new(rings: [List<Position>]) -> Polygon fails PolygonError {
  if rings.is_empty() { fail :no_rings }

  var checked = List<Ring>()
  for number, positions in rings { checked.push(Ring(number, positions)) }

  border = checked_border(checked)

  // A ring only has two sides once it's known not to cross itself.
  interiors = checked.map(ring => Interior(ring))

  var anchors = List<Anchor>()
  for point in border.middles {
    is_inside = match anchors.last() {
      some(previous) => previous.tells_inside(border, point)
      none => interiors.count(interior => interior.has(point)) % 2 == 1
    }

    anchors.push(Anchor { point, is_inside })
  }

  Polygon { border, anchors }
}

// A place right on the border may be in or out. Where polygons share that border, corner for
// corner, it's in just one of them.
pub fn Polygon.contains(self, position: Position) -> Bool {
  claim never panics

  @has(Point.toward(position.direction()))
}

// `inside` and `outside` can be relied on for every position in the cell. A cell that's within a
// micrometer of an edge may be `partial` without crossing it.
pub fn Polygon.relation_to(self, cell: Cell) -> Relation {
  outline = Outline(cell)
  if @border.any(fence => fence.may_meet_cell(outline), arc => outline.meets(arc)) {
    return :partial
  }

  if @has(Point.toward(outline.center)) { :inside } else { :outside }
}

pub Polygon is Shape {
  fn contains(self, position: Position) -> Bool { @contains(position) }
  fn relation_to(self, cell: Cell) -> Relation { @relation_to(cell) }
}

// Any anchor would give the same answer, only more slowly.
fn Polygon.has(self, place: Point) -> Bool {
  anchor = @anchors.get(@border.leaf_of(place)) else @anchors[0]
  anchor.tells_inside(@border, place)
}

fn Anchor.tells_inside(self, border: ArcTree, place: Point) -> Bool {
  @is_inside != (border.count_between(@point, place) % 2 == 1)
}
