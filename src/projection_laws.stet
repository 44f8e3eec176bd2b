// Where squares lie on their faces, and the lemmas that show it.
part of projection

// A u or v this far off is less than a tenth of a micrometer on the ground.
const rounding_room = 1e-14

// This is true of any unit vector, with room to spare for how it was rounded.
pub spec fn is_about_a_unit(direction: Vec3<F64>) -> Bool {
  (x, y, z) = (direction.x.abs(), direction.y.abs(), direction.z.abs())
  x <= 2.0 and y <= 2.0 and z <= 2.0 and (x >= 0.5 or y >= 0.5 or z >= 0.5)
}

// Says that a direction points at a square's face, and meets it within the square's edges.
pub spec fn passes_within_edges(direction: Vec3<F64>, square: Square) -> Bool {
  seen = to_face(square.face, direction)
  Bounds { left, right, bottom, top } = bounds(square)
  seen.z > 0.0
    and left - rounding_room <= seen.x / seen.z <= right + rounding_room
    and bottom - rounding_room <= seen.y / seen.z <= top + rounding_room
}

spec fn faces_forward(seen: Vec3<F64>) -> Bool {
  0.5 <= seen.z <= 2.0 and -seen.z <= seen.x <= seen.z and -seen.z <= seen.y <= seen.z
}

// The prover allows for a quotient that rounds to just past 1.
spec fn is_on_the_face(coordinate: F64) -> Bool { -1.0 - 5e-16 <= coordinate <= 1.0 + 5e-16 }

spec fn is_in_line(coordinate: F64, line: curve.Line) -> Bool {
  low = coordinate_of(line, max_level)
  high = coordinate_of(line + 1, max_level)
  low - rounding_room <= coordinate <= high + rounding_room
}

// So a square's corners are put on the ground by the same turn that found the square.
pub proof fn turning_to_a_face_can_be_undone(face: Face, vector: Vec3<F64>) {
  require is_about_a_unit(vector)

  claim from_face(face, to_face(face, vector)) == vector
}

// Which of a square's corners touches the three other quarters of the square above it.
pub spec fn inner_corner(quarter: Square) -> Int {
  claim 0 <= result < 4

  is_right = quarter.column % 2 == 1
  if quarter.row % 2 == 1 {
    if is_right { 0 } else { 1 }
  } else {
    if is_right { 3 } else { 2 }
  }
}

pub proof fn quarters_meet_at_the_center(whole: Square, quarter: Square) {
  require whole.contains(quarter), quarter.level == whole.level + 1

  spec corner = bounds(quarter).corners()[inner_corner(quarter)]

  claim identical(from_face(quarter.face, corner), center(whole))
}

proof fn warping_keeps_order(a: F64, b: F64) {
  require -1.001 <= a <= 1.001, -1.001 <= b <= 1.001, a <= b + 3e-15

  claim warped(a) <= warped(b) + 6e-15
}

proof fn a_ratio_is_on_the_face(across: F64, out: F64) {
  require 0.5 <= out <= 2.0, -out <= across <= out

  claim is_on_the_face(across / out)
}
