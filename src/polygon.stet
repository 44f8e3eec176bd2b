// Polygons on the globe, with holes and islands.
//
// A place is judged by how many edges lie between it and an anchor, which is a place whose answer
// is known. That count is exact, so it doesn't matter which anchor is used.
import ./arc { Arc }
import ./arc_tree { ArcTree }
import ./cell { Cell }
import ./interior { Interior }
import ./joint { whole_arc }
import ./link { Link }
import ./outline { Outline }
import ./point { Point }
import ./polygon_error { PolygonError }
import ./position { Position }
import ./ring { Ring }
import ./shape { Relation, Shape }

// The places that an odd number of rings enclose.
pub type Polygon { border: ArcTree, anchors: Anchors }

// There's one in each of the border's leaves, so the way from a place to its anchor stays in one
// leaf, and has only a few edges to count.
type Anchors = List<Anchor> where not it.is_empty()

data Anchor { point: Point, is_inside: Bool }

// An edge is the shorter arc of a great circle, and a ring's last corner joins its first. A ring
// encloses the smaller of its two sides, whichever way it runs.
pub fn Polygon.new(rings: [List<Position>]) -> Polygon fails PolygonError {
  if rings.is_empty() { fail :no_rings }

  var checked = List<Ring>()
  for number, positions in rings { checked.push(Ring(number, positions)) }

  links = checked.flat_map(ring => ring.links)
  arcs = links.map(link => link.arc) + checked.flat_map(ring => ring.bridges())
  border = checked_border(links, arcs)

  // A ring only has two sides once it's known not to cross itself.
  interiors = checked.map(ring => Interior(ring))

  var anchors = List<Anchor>()
  for point in border.middles {
    is_inside = match anchors.last() {
      some(previous) => previous.tells_inside(border, point)
      none => interiors.count(interior => interior.has(point)) % 2 == 1
    }

    anchors.push(Anchor { point, is_inside })
  }

  Polygon { border, anchors }
}

// The arcs are those of the links, and then the bridges. A bridge needs no check, since it's so
// short that whatever meets it is within the margin of a link's end.
fn checked_border(links: [Link], arcs: [Arc]) -> ArcTree fails PolygonError {
  border = ArcTree(arcs, (number, later) => {
    if do_clash(links, number, later) { fail fault_between(links[number], links[later]) }
  })

  for number, link in links {
    clash = border.search(
      fence => fence.may_meet_path(link.arc.start, link.arc.end),
      (later, _) => do_clash(links, number, later),
    )
    if clash is some(later) { fail fault_between(link, links[later]) }
  }

  border
}

// Edges that only touch are refused too, since rounding could have made them cross. Then a ring's
// sides, or two polygons' shares of an area, wouldn't be what they seem.
fn do_clash(links: [Link], number: Int, later: Int) -> Bool {
  if not (number < later < links.size) { return false }

  (one, other) = (links[number], links[later])
  one.edge != other.edge and (one.touches(other) or one.crosses(other))
}

fn fault_between(one: Link, other: Link) -> PolygonError {
  a = Link { ..one, arc: whole_arc(one.edge) }
  b = Link { ..other, arc: whole_arc(other.edge) }
  if a.crosses(b) and not a.touches(b) {
    :edges_cross(one.edge, other.edge)
  } else {
    :edges_touch(one.edge, other.edge)
  }
}

// A place right on the border may be in or out. Where polygons share that border, corner for
// corner, it's in just one of them.
pub fn Polygon.contains(self, position: Position) -> Bool {
  claim never panics

  @has(Point.toward(position.direction()))
}

// `inside` and `outside` can be relied on for every position in the cell. A cell that's within a
// micrometer of an edge may be `partial` without crossing it.
pub fn Polygon.relation_to(self, cell: Cell) -> Relation {
  outline = Outline(cell)
  met = @border.search(fence => fence.may_meet_cell(outline), (_, arc) => outline.meets(arc))
  if met is not none { return :partial }

  if @has(Point.toward(outline.center)) { :inside } else { :outside }
}

pub Polygon is Shape {
  fn contains(self, position: Position) -> Bool { @contains(position) }
  fn relation_to(self, cell: Cell) -> Relation { @relation_to(cell) }
}

// Any anchor would give the same answer, only more slowly.
fn Polygon.has(self, place: Point) -> Bool {
  anchor = @anchors.get(@border.leaf_of(place)) else @anchors[0]
  anchor.tells_inside(@border, place)
}

fn Anchor.tells_inside(self, border: ArcTree, place: Point) -> Bool {
  @is_inside != (border.count_between(@point, place) % 2 == 1)
}
