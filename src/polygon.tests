// Tries what the proofs assume of a polygon, with places that are on its border and on a cell's
// edge at once.
import random

import ../tests/helpers/drawings { Sheet, blurred, tidy_scribble }
import ./samples { Descent, jittered }

test "cells agree with a polygon that has a cell's own corners" (descent: Descent) {
  cell = descent.cell()
  corners = cell.corners()
  for polygon in [Polygon([corners[..].list()]), Polygon([corners[..3].list()])] {
    for place in jittered(corners[0]) + jittered(corners[3]) + jittered(cell.center()) {
      expect cells_agree(polygon, place)
    }
  }
}

test "so they do at the corners and along the edges of any polygon" (sheet: Sheet, seed: u64) {
  var rng = random.new(seed)
  drawing = tidy_scribble(edit rng)
  polygon = Polygon(sheet.rings(drawing))
  for (a, b) in drawings.lines(drawing).first_items(4) {
    for share in [0.0, rng.float()] {
      place = sheet.place(F64(a.0) + share * F64(b.0 - a.0), F64(a.1) + share * F64(b.1 - a.1))
      for near in jittered(place) { expect cells_agree(polygon, near) }
    }
  }
}

test "and where corners are a rounding error apart" (descent: Descent, seed: u64) {
  var rng = random.new(seed)
  rings = blurred([descent.cell().corners()[..3].list()], edit rng)
  polygon = Polygon(rings)
  for place in rings[0].flat_map(jittered) { expect cells_agree(polygon, place) }
}
