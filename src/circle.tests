// Tries what the proofs assume of the geometry, with places that are on a circle's rim and on a
// cell's edge at once. Only the margin for rounding keeps it true there.
import random

import ../tests/helpers/plain { half_way_around }
import ./samples { Descent, Spot, jittered }
import ./square { Level }

// Puts the rim through `place`, and then the least that it can be short of there or past it.
fn expect_agreement(center: Position, place: Position) {
  reach = center.distance_to(place)
  for radius in [reach, reach.nextafter(0.0), reach.nextafter(1e9)] {
    expect cells_agree(Circle(center, radius), place)
  }
}

test "cells agree with a rim that passes through a corner" (center: Spot, descent: Descent) {
  for corner in descent.cell().corners() {
    for place in jittered(corner) { expect_agreement(center.position(), place) }
  }
}

test "so they do if the corner is at the center, or at the far side" (descent: Descent) {
  corner = descent.cell().corners()[0]
  for center in jittered(corner) + jittered(plain.antipode(corner)) {
    for place in jittered(corner) { expect_agreement(center, place) }
  }
}

// The rim touches the edge between its ends, so none of the corners settles it.
test "so they do if the rim just grazes an edge" (spot: Spot, level: Level, seed: u64) {
  var rng = random.new(seed)
  corners = Cell.at(spot.position(), level).corners()
  for side, start in corners {
    end = corners[(side + 1) % 4]
    place = plain.travel(start, plain.bearing(start, end), start.distance_to(end) * rng.float())
    outward = plain.bearing(place, start) - pi / 2.0
    quarter = half_way_around / 2.0
    offset = quarter.ldexp(-rng.below(50))
    for meters in [offset, quarter - offset, quarter + offset, half_way_around - offset] {
      center = plain.travel(place, outward, meters)
      for near in jittered(place) { expect_agreement(center, near) }
    }
  }
}
