// The real places and the fixed shapes that several files of tests share.
import spherecells { Circle, Polygon, Position }

import ./rings { positions, ring }

pub fn louvre() -> Position { Position(48.8606, 2.3376) }

// The Louvre is 1,157 m from here.
pub fn center_of_paris() -> Position { Position(48.8566, 2.3522) }

pub fn around_paris(meters: F64) -> Circle { Circle(center_of_paris(), meters) }

// Every place at whole degrees, row by row from the south, with the date line written both ways.
pub fn whole_degrees() -> List<Position> {
  var places = List<Position>()
  for latitude in -90..=90 {
    for longitude in -180..=180 { places.push(Position(F64(latitude), F64(longitude))) }
  }

  places
}

// An outline, a park that's left out, and an island.
pub fn manhattan() -> List<List<Position>> {
  outline = [
    (40.7, -74.017),
    (40.71, -73.977),
    (40.742, -73.97),
    (40.797, -73.928),
    (40.835, -73.934),
    (40.872, -73.91),
    (40.878, -73.927),
    (40.757, -74.008),
  ]
  park = [(40.768, -73.982), (40.764, -73.973), (40.797, -73.949), (40.801, -73.958)]
  island = [(40.693, -74.019), (40.691, -74.012), (40.684, -74.023), (40.686, -74.026)]
  [positions(outline), positions(park), positions(island)]
}

// Eight triangles that divide the globe.
pub fn octants() -> List<Polygon> {
  var triangles = List<Polygon>()
  for pole in [90, -90] {
    for west in [0, 90, 180, -90] {
      triangles.push(Polygon([ring([(pole, 0), (0, west), (0, west + 90)])]))
    }
  }

  triangles
}
