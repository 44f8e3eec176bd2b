// Checks where cells lie on the globe, as a user of the package would see it.
import spherecells { Cell, Level, Position, earth_radius, max_level }

import ../src/samples { Descent, Spot, all_cells, position_of }
import ./helpers/plain

// These are from the tests of the S2 library, which has the same projection and curve, and one more
// level.
const s2_ids: [(F64, F64, u64)] = [
  (49.703498679, 11.770681595, 0x47a1_cbd5_9552_2b39),
  (55.685376759, 12.588490937, 0x4652_5318_b63b_e0f9),
  (45.486546517, -93.449700022, 0x52b3_0b71_698e_729d),
  (34.364439040, 108.330699969, 0x3663_f18a_24cb_e857),
  (-30.694551352, -30.048758753, 0x010a_06c0_a948_cf5d),
  (-25.285264027, 133.823116966, 0x2b2b_fd07_6787_c5df),
  (-75.000000031, 0.000000133, 0xb09d_ff88_2a78_09e1),
  (-24.694439215, -47.537363213, 0x94da_a3d0_0000_0001),
  (38.899730392, -99.901813021, 0x87a1_0000_0000_0001),
]

test "a cell's number is a quarter of its number in S2" {
  for (latitude, longitude, s2_id) in s2_ids {
    expect Cell.at(Position(latitude, longitude)).id == Int((s2_id >> 2) | 1)
  }
}

test "the faces are centered on the axes" {
  centers = [(0.0, 0.0), (0.0, 90.0), (90.0, 0.0), (0.0, 180.0), (0.0, -90.0), (-90.0, 0.0)]
  for face, (latitude, longitude) in centers {
    expect Cell.of_face(face).center() == Position(latitude, longitude)
  }
}

test "a pole, or a place on the date line, has one cell however it's written" {
  pole = each(90.0, -90.0)
  expect Cell.at(Position(pole, each(-180.0, -45.0, 45.0, 135.0))) == Cell.at(Position(pole, 0.0))
  expect Cell.at(Position(pole / 3.0, -180.0)) == Cell.at(Position(pole / 3.0, 180.0))
}

test "a position is within the edges of its cell at every level" (spot: Spot) {
  position = spot.position()
  for level in 0..=max_level {
    cell = Cell.at(position, level)
    expect plain.nearest(position, cell) < 1e-7
    if level > 0 { expect cell.parent() == Cell.at(position, level - 1) }
  }
}

test "a cell is found at its own center" (descent: Descent) {
  cell = descent.cell()
  expect Cell.at(cell.center(), cell.level()) == cell
}

test "a cell's center is a corner of each of its children" (descent: Descent) {
  cell = descent.cell()
  children = cell.children() else return
  for child in children { expect child.corners().has(cell.center()) }
}

// A finest cell has no children to compare with, but it's too small to be noticeably warped.
test "a finest cell's center is half way between its opposite corners" (spot: Spot) {
  cell = Cell.at(spot.position())
  meters = cell.corners().map(corner => corner.distance_to(cell.center()))
  expect (meters[0] - meters[2]).abs() < 1e-7 and (meters[1] - meters[3]).abs() < 1e-7
}

fn expect_shared_edges(cell: Cell) {
  corners = cell.corners()
  for side, neighbor in cell.neighbors() {
    expect neighbor.corners().has(corners[side])
    expect neighbor.corners().has(corners[(side + 1) % 4])
  }
}

test "neighbors meet on the ground, with no gap" (descent: Descent) {
  expect_shared_edges(descent.cell())
}

test "they do so all along the cube's folds" {
  for cell in all_cells(each(0..=4)) { expect_shared_edges(cell) }
}

test "the finest cells are 1 to 3 cm across, even at the poles" (spot: Spot) {
  corners = Cell.at(spot.position()).corners()
  for side in 0..4 {
    expect 0.01 < corners[side].distance_to(corners[(side + 1) % 4]) < 0.03
  }
}
