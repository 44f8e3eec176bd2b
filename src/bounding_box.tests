// Tries what the proofs assume of a box, with places that are on its sides and on a cell's edge at
// once.
import ../tests/helpers/scenes { box_between }
import ./samples { Descent, Spot, jittered }

test "cells agree with a box that has a corner at one of theirs" (spot: Spot, descent: Descent) {
  (corner, other) = (descent.cell().corners()[0], spot.position())
  for box in [box_between(corner, other), box_between(other, corner), box_between(corner, corner)] {
    for place in jittered(corner) { expect cells_agree(box, place) }
  }
}

test "so they do along the sides of any box" (a: Spot, b: Spot, along: Spot) {
  (box, spot) = (box_between(a.position(), b.position()), along.position())
  for latitude in [box.south, spot.latitude, box.north] {
    for longitude in [box.west, spot.longitude, box.east] {
      for place in jittered(Position(latitude, longitude)) { expect cells_agree(box, place) }
    }
  }
}
