import ./cell { Cell }
import ./outline { Outline }
import ./samples { Spot }
import ./square { Level }

fn arc_between(a: Spot, b: Spot) -> Arc {
  Arc(Point.toward(a.position().direction()), Point.toward(b.position().direction()))
}

// Spots crowd around a few places, so many of these arcs are tiny, or nearly half a turn, or touch.
fn arcs_among(ends: [(Spot, Spot)]) -> List<Arc> {
  var arcs = List<Arc>()
  for (a, _) in ends.first_items(8) { arcs.extend(ends.map(((_, b)) => arc_between(a, b))) }
  arcs.retain(arc => arc.normal.length() > 0.0)
  arcs
}

fn ArcTree.visited(self, may_meet: fn(Fence) -> Bool) -> Set<Int> {
  var visited = Set<Int>()
  @visit(may_meet, (number, _) => visited.add(number))
  expect not @any(may_meet, _ => false)
  visited
}

test "a search misses no arc that's on a path" (ends: List<(Spot, Spot)>, from: Spot, to: Spot) {
  (arcs, path) = (arcs_among(ends), arc_between(from, to))
  tree = ArcTree(arcs, _ => {})
  visited = tree.visited(fence => fence.may_meet_path(path.start, path.end))
  for number, arc in arcs {
    is_near = arc.is_near(path.start)
      or arc.is_near(path.end)
      or path.is_near(arc.start)
      or path.is_near(arc.end)
    if is_near or arc.separates(path.from, path.to) { expect visited.has(number) }
  }

  expect tree.count_between(path.from, path.to)
    == arcs.count(arc => arc.separates(path.from, path.to))
}

test "nor one that meets a cell" (ends: List<(Spot, Spot)>, spot: Spot, level: Level) {
  arcs = arcs_among(ends)
  tree = ArcTree(arcs, _ => {})
  for place in ends.first_items(4).map(pair => pair.1) + [spot] {
    outline = Outline(Cell.at(place.position(), level))
    visited = tree.visited(fence => fence.may_meet_cell(outline))
    for number, arc in arcs {
      if outline.meets(arc) { expect visited.has(number) }
    }

    expect tree.any(fence => fence.may_meet_cell(outline), arc => outline.meets(arc))
      == arcs.any(arc => outline.meets(arc))
  }
}
