// Checks polygons of every size, anywhere on the globe, against drawings on a flat sheet.
import random
import spherecells { Edge, Polygon }

import ../src/samples { jittered }
import ./helpers/drawings { Dot, Sheet, do_cross, do_touch, scribble, tidy_scribble }
import ./helpers/plain
import ./helpers/rings { shuffled }

fn line_of(drawing: [List<Dot>], edge: Edge) -> (Dot, Dot) {
  (drawing[edge.from.ring][edge.from.index], drawing[edge.to.ring][edge.to.index])
}

test "a drawing is refused just if its lines meet, and the failure names two that do" (
  sheet: Sheet,
  seed: u64,
) {
  var rng = random.new(seed)
  for _ in 0..20 { expect_right_verdict(sheet, scribble(edit rng)) }
}

fn expect_right_verdict(sheet: Sheet, drawing: [List<Dot>]) {
  _ = Polygon(sheet.rings(drawing)) catch e {
    match e {
      :edges_cross(a, b) => expect a != b and do_cross(line_of(drawing, a), line_of(drawing, b))
      :edges_touch(a, b) => expect a != b and do_touch(line_of(drawing, a), line_of(drawing, b))
      else => panic("{e}")
    }

    return
  }

  expect drawings.is_tidy(drawing)
}

// Only the newest ring can be at fault, and the others make the tree deep.
test "so it is if just one of many rings is out of place" (sheet: Sheet, seed: u64) {
  var rng = random.new(seed), drawing = List<List<Dot>>()
  for _ in 0..40 {
    (x, y) = (rng.below(10) - 6, rng.below(10) - 6)
    var dots = List<Dot>()
    while dots.size < 3 { dots.push_unique((x + rng.below(4), y + rng.below(4))) }
    drawing.push(dots)
    expect_right_verdict(sheet, drawing)
    if not drawings.is_tidy(drawing) { _ = drawing.pop() }
  }
}

test "a polygon contains what its drawing does, and nothing on the far side" (
  sheet: Sheet,
  seed: u64,
) {
  var rng = random.new(seed)
  drawing = tidy_scribble(edit rng)
  polygon = Polygon(sheet.rings(drawing))
  for column in -4..4 {
    for row in -4..4 {
      // No line of the grid passes through these.
      (x, y) = (F64(column) + 0.31, F64(row) + 0.573)
      expect polygon.contains(sheet.place(x, y)) == drawings.encloses(drawing, x, y)
      expect not polygon.contains(plain.antipode(sheet.place(x, y)))
    }
  }
}

test "how a polygon is written changes no answer, even on its border" (sheet: Sheet, seed: u64) {
  var rng = random.new(seed)
  rings = sheet.rings(tidy_scribble(edit rng))
  (one, other) = (Polygon(rings), Polygon(shuffled(rings, edit rng)))
  for place in sheet.half_steps(6) { expect one.contains(place) == other.contains(place) }
}

test "a place is in just one of the polygons that divide an area" (sheet: Sheet, seed: u64) {
  var rng = random.new(seed), tiles = List<Polygon>()
  for x in -2..2 {
    for y in -2..2 {
      [a, b, c, d] = [(x, y), (x + 1, y), (x + 1, y + 1), (x, y + 1)]
      pieces: List<List<Dot>> = match rng.below(3) {
        0 => [[a, b, c, d]]
        1 => [[a, b, c], [a, d, c]]
        else => [[b, a, d], [b, c, d]]
      }

      for piece in pieces { tiles.push(Polygon(sheet.rings([piece]))) }
    }
  }

  for place in sheet.half_steps(3).flat_map(jittered) {
    expect tiles.count(tile => tile.contains(place)) == 1
  }
}

test "so it is if one fills the hole in another" (sheet: Sheet, seed: u64) {
  var rng = random.new(seed)
  holes = sheet.rings(tidy_scribble(edit rng))
  frame = sheet.rings([[(-4, -4), (4, -4), (4, 4), (-4, 4)]])
  (outer, inner) = (Polygon(frame + holes), Polygon(holes))
  for place in sheet.half_steps(7) { expect outer.contains(place) != inner.contains(place) }
}

// It has enough edges for a deep tree and many anchors.
test "a checkerboard in four frames contains what its drawing does" (sheet: Sheet, seed: u64) {
  var rng = random.new(seed), drawing = List<List<Dot>>()
  for x in -4..4 {
    for y in -4..4 {
      if (x + y) % 2 == 0 and rng.below(4) > 0 {
        drawing.push([(x, y), (x + 1, y), (x + 1, y + 1), (x, y + 1)])
      }
    }
  }

  for reach in 5..9 {
    drawing.push([(-reach, -reach), (reach, -reach), (reach, reach), (-reach, reach)])
  }

  polygon = Polygon(sheet.rings(drawing))
  for column in -9..9 {
    for row in -9..9 {
      (x, y) = (F64(column) + 0.31, F64(row) + 0.573)
      expect polygon.contains(sheet.place(x, y)) == drawings.encloses(drawing, x, y)
    }
  }
}
