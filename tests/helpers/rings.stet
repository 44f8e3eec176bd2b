// Writes a polygon's rings, and tells whether they make one.
import random
import spherecells { Polygon, Position }

pub fn positions(corners: [(F64, F64)]) -> List<Position> {
  corners.map(((latitude, longitude)) => Position(latitude, longitude))
}

// The same, from whole degrees.
pub fn ring(corners: [(Int, Int)]) -> List<Position> {
  corners.map(((latitude, longitude)) => Position(F64(latitude), F64(longitude)))
}

// The same rings in the opposite order, each reversed and with its first corner again at its end.
pub fn rewritten(rings: [List<Position>]) -> List<List<Position>> {
  rings.reversed().map(corners => [corners[0]].list() + corners.reversed())
}

// The same rings in any order, each starting at any corner and running either way.
pub fn shuffled(rings: [List<Position>], edit rng: random.Rng) -> List<List<Position>> {
  var written = rings.map(corners => {
    start = rng.below(corners.size)
    turned = corners[start..] + corners[..start]
    if rng.below(2) == 0 { turned } else { turned.reversed() }
  })

  rng.shuffle(edit written)
  written
}

// Returns what the failure says, or none if the rings make a polygon.
pub fn refusal(rings: [List<Position>]) -> Text? {
  _ = Polygon(rings) catch e { return "{e}" }
  none
}
