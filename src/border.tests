import math { tau }
import random

import ../tests/helpers/drawings { Sheet, blurred, scribble }
import ../tests/helpers/plain
import ./position { Position }
import ./samples { Spot }

fn expect_no_clash_is_skipped(rings: [List<Position>]) {
  links = rings.flat_map(corners => Ring(0, corners).links)
  for one in links {
    for other in links {
      if one.touches(other) or one.crosses(other) { expect one.arc.may_meet(other.arc) }
    }
  }
}

// Moving its corners by about the margin leaves many of a drawing's links only just touching.
test "links that clash have arcs that may meet" (sheet: Sheet, seed: u64) {
  var rng = random.new(seed)
  for _ in 0..10 {
    rings = sheet.rings(scribble(edit rng))
    moved = rings.map(corners => corners.map(corner => {
      plain.travel(corner, tau * rng.float(), 1e-6 * rng.float())
    }))

    expect_no_clash_is_skipped(moved + blurred(rings, edit rng))
  }
}

// Their halves clash for sharing both joints, though their middles may be millimeters apart.
test "so do edges of nearly half a turn that join the same close corners" (spot: Spot, seed: u64) {
  var rng = random.new(seed)
  (from, heading) = (spot.position(), tau * rng.float())
  to = plain.travel(from, heading, plain.half_way_around - each(2.0, 1e3, 1e6))
  triangle = [from, to, plain.travel(from, heading + 1.0, 1e7)].list()
  expect_no_clash_is_skipped(blurred([triangle, triangle], edit rng))
}
