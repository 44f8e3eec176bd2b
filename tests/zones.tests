// The polygons that several files of tests share.
import random
import spherecells { Polygon, Position }

import ../src/samples { position_of }

pub fn ring(corners: [(Int, Int)]) -> List<Position> {
  corners.map(((latitude, longitude)) => position_of(F64(latitude), F64(longitude)))
}

// An outline, a park that's left out, and an island.
pub fn manhattan() -> List<List<Position>> {
  outline = [
    (40.7, -74.017),
    (40.71, -73.977),
    (40.742, -73.97),
    (40.797, -73.928),
    (40.835, -73.934),
    (40.872, -73.91),
    (40.878, -73.927),
    (40.757, -74.008),
  ]
  park = [(40.768, -73.982), (40.764, -73.973), (40.797, -73.949), (40.801, -73.958)]
  island = [(40.693, -74.019), (40.691, -74.012), (40.684, -74.023), (40.686, -74.026)]
  [positions(outline), positions(park), positions(island)]
}

pub fn positions(corners: [(F64, F64)]) -> List<Position> {
  corners.map(((latitude, longitude)) => position_of(latitude, longitude))
}

// The same rings in the opposite order, each reversed and with its first corner again at its end.
pub fn rewritten(rings: [List<Position>]) -> List<List<Position>> {
  rings.reversed().map(corners => [corners[0]].list() + corners.reversed())
}

// The same rings in any order, each starting at any corner and running either way.
pub fn shuffled(rings: [List<Position>], edit rng: random.Rng) -> List<List<Position>> {
  var written = rings.map(corners => {
    start = rng.below(corners.size)
    turned = corners[start..] + corners[..start]
    if rng.below(2) == 0 { turned } else { turned.reversed() }
  })

  rng.shuffle(edit written)
  written
}

// Eight triangles that divide the globe.
pub fn octants() -> List<Polygon> {
  var triangles = List<Polygon>()
  for pole in [90, -90] {
    for west in [0, 90, 180, -90] {
      triangles.push(Polygon([ring([(pole, 0), (0, west), (0, west + 90)])]))
    }
  }

  triangles
}
