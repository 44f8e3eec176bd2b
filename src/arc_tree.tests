import ./point { Point }
import ./samples { Spot }

fn arc_between(a: Spot, b: Spot) -> Arc {
  Arc(Point.toward(a.position().direction()), Point.toward(b.position().direction()))
}

// Spots crowd around a few places, so many of these arcs are tiny, or nearly half a turn, or touch.
test "a search misses no arc that's on a path" (ends: List<(Spot, Spot)>, from: Spot, to: Spot) {
  var arcs = List<Arc>()
  for (a, _) in ends.first_items(8) { arcs.extend(ends.map(((_, b)) => arc_between(a, b))) }
  arcs.retain(arc => arc.normal.length() > 0.0)

  (tree, path) = (ArcTree(arcs), arc_between(from, to))
  var visits = List.filled(arcs.size, 0)
  stopped_at = tree.search(Block.around([path], path), (number, _) => {
    visits[number] += 1
    false
  })

  expect stopped_at is none and visits.all(count => count <= 1)
  for number, arc in arcs {
    if arc.separates(path.from, path.to) or arc.is_near(path.start) or arc.is_near(path.end) {
      expect visits[number] == 1
    }
  }
}
