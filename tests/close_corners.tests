// Checks rings in which two corners that follow one another are only a rounding error apart.
import math { tau }
import spherecells { Polygon, Position }

import ./zones { positions }

test "a ring that's drawn with sines and cosines closes, wherever it starts" {
  corners = List.filled_by(65, k => {
    t = tau * F64(k) / 64.0
    Position(-1.83 + 5.0 * t.sin(), 102.63 + 5.0 * t.cos())
  })

  expect corners[0] == Position(-1.83, 107.63)
  expect corners[64] == Position(-1.830_000_000_000_001_4, 107.63)
  for start in 0..65 {
    turned = corners[start..] + corners[..start]
    for polygon in [Polygon([turned]), Polygon([turned.reversed()])] {
      expect polygon.contains(Position(-1.83, 102.63)) and polygon.contains(Position(-1.83, 107.62))
      expect not polygon.contains(Position(-1.83, 107.64))
    }
  }
}

test "so does one whose last longitude is a turn more than its first" {
  polygon = Polygon([positions([(10.0, -9.9), (10.0, -8.0), (12.0, -9.0), (10.0, 350.1)])])
  expect polygon.contains(Position(11.0, -9.0)) and not polygon.contains(Position(11.0, -9.9))
}

test "such a ring is still refused for any other fault" {
  line = positions([(10.0, -9.9), (10.0, -8.0), (10.0, 350.1)])
  expect Polygon([line]) fails :too_few_corners(0)

  bow = positions([(0.0, 0.0), (1.0, 1.0), (1.0, 0.0), (0.0, 1.0), (0.0, 1e-13)])
  expect Polygon([bow]) fails :edges_cross(_, _)
}
