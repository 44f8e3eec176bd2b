// Pins the numbers that places get, since users have stored them. If a test here fails, a change
// has moved some places to other cells, and their rows would no longer be found by number. Undo
// that change, and leave the numbers alone.
import crc
import spherecells { Cell, Position }

import ../src/samples { corner_latitude, position_of }
import ./helpers/places { whole_degrees }

// A separate program gave these numbers too, and the checksum for whole degrees. It had S2's
// formulas, except that a tie between faces goes to the first axis, and not the last.
const places_on_edges: [(F64, F64, Int)] = [
  // The middles of the faces, where four cells meet at every level after the first.
  (0.0, 0.0, 0x0400_0000_0000_0001),
  (0.0, 90.0, 0x0c00_0000_0000_0001),
  (90.0, 0.0, 0x1400_0000_0000_0001),
  (0.0, 180.0, 0x1bff_ffff_ffff_ffff),
  (0.0, -90.0, 0x2400_0000_0000_0001),
  (-90.0, 0.0, 0x2c00_0000_0000_0001),
  // The lines through those middles, such as the equator and the date line.
  (0.0, 20.0, 0x042a_0820_0a82_801d),
  (0.0, 110.0, 0x0c7f_5875_5f87_8009),
  (0.0, -160.0, 0x1c2a_0820_0a82_801d),
  (0.0, -70.0, 0x247f_5875_5f87_8009),
  (20.0, 0.0, 0x047f_5875_5f87_8009),
  (20.0, 90.0, 0x0c2a_0820_0a82_801d),
  (20.0, 180.0, 0x192b_4d35_4ad2_d54d),
  (20.0, -90.0, 0x23d5_f7df_f57d_7fe3),
  (70.0, 0.0, 0x13d5_f7df_f57d_7fe3),
  (70.0, 90.0, 0x16d4_b2ca_b52d_2ab3),
  (-70.0, 180.0, 0x2bd5_f7df_f57d_7fe3),
  (-70.0, -90.0, 0x2ed4_b2ca_b52d_2ab3),
  // The folds between two faces.
  (0.0, 45.0, 0x05ff_ffff_ffff_ffff),
  (0.0, 135.0, 0x0caa_aaaa_aaaa_aaab),
  (0.0, -135.0, 0x2755_5555_5555_5555),
  (0.0, -45.0, 0x0200_0000_0000_0001),
  (45.0, 0.0, 0x04aa_aaaa_aaaa_aaab),
  (45.0, 90.0, 0x0dff_ffff_ffff_ffff),
  (45.0, 180.0, 0x18aa_aaaa_aaaa_aaab),
  (45.0, -90.0, 0x2200_0000_0000_0001),
  (-45.0, 0.0, 0x0755_5555_5555_5555),
  (-45.0, 90.0, 0x0a00_0000_0000_0001),
  (-45.0, 180.0, 0x1b55_5555_5555_5555),
  (-45.0, -90.0, 0x25ff_ffff_ffff_ffff),
  // The corners of three.
  (corner_latitude, 45.0, 0x0555_5555_5555_5555),
  (corner_latitude, 135.0, 0x0d55_5555_5555_5555),
  (corner_latitude, -135.0, 0x2000_0000_0000_0001),
  (corner_latitude, -45.0, 0x02aa_aaaa_aaaa_aaab),
  (-corner_latitude, 45.0, 0x07ff_ffff_ffff_ffff),
  (-corner_latitude, 135.0, 0x0aaa_aaaa_aaaa_aaab),
  (-corner_latitude, -135.0, 0x27ff_ffff_ffff_ffff),
  (-corner_latitude, -45.0, 0x0000_0000_0000_0001),
]

test "a place on an edge keeps its number" {
  (latitude, longitude, id) = each(places_on_edges)
  expect Cell.at(Position(latitude, longitude)).id == id
}

test "every place at whole degrees keeps its number" {
  var ids = List<u8>()
  for place in whole_degrees() { ids.put_be64(u64(Cell.at(place).id)) }
  expect crc.crc32(0, ids) == 0x0be4_d410
}

// Returns the last float before `place` leaves its cell, on the way up from `start`.
fn next_edge(start: F64, place: fn(F64) -> Position) -> F64 {
  cell = Cell.at(place(start))
  var within = start, beyond = start + 1e-3
  while within.nextafter(beyond) < beyond {
    middle = (within + beyond) / 2.0
    if Cell.at(place(middle)) == cell { within = middle } else { beyond = middle }
  }

  within
}

// A formula that only rounds differently moves about one place in ten million, which no list of
// ordinary places would show.
test "the edges between cells stay put, to the last bit of a float" {
  var edges = List<u8>()
  for row in 0..18 {
    for column in 0..36 {
      (latitude, longitude) = (F64(10 * row - 87), F64(10 * column - 177))
      edges.put_be64(next_edge(latitude, north => position_of(north, longitude)).bits())
      edges.put_be64(next_edge(longitude, east => position_of(latitude, east)).bits())
    }
  }

  expect crc.crc32(0, edges) == 0xe4e6_31ae
}
