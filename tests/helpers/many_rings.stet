// Polygons of any number of rings, which tests ask about and benches time.
import math { tau }
import spherecells { Position }

import ./rings { positions }

// Triangles that all meet at (46, 2), with a gap as wide as each.
pub fn fan(count: Size) -> List<List<Position>> {
  rim = List.filled_by(2 * count, j => {
    t = tau * F64(j) / F64(2 * count)
    (46.0 + 4.0 * t.sin(), 2.0 + 4.0 * t.cos())
  })

  List.filled_by(count, k => positions([(46.0, 2.0), rim[2 * k], rim[2 * k + 1]]))
}

// Small squares that don't meet, in rows that start at (45, 0).
pub fn squares(count: Size) -> List<List<Position>> {
  List.filled_by(count, k => {
    (south, west) = (45.0 + 0.01 * F64(k / 160), 0.01 * F64(k % 160))
    (north, east) = (south + 0.005, west + 0.005)
    positions([(south, west), (south, east), (north, east), (north, west)])
  })
}
