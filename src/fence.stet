// Great circles around some pieces of arcs, to tell quickly what can't be near them.
import vectors { Vec3 }

import ./outline { Outline }
import ./piece { Piece, overhang }
import ./shape { margin }

// Whatever is within the margin of an arc is within this of its fences. Half a margin is left for
// rounding.
const leeway = 1.5 * margin + 2.0 * overhang

// The cut that parted the pieces from the rest, and four sides that fit them closely. Each is the
// unit vector that points in from it, or zero if it's open.
pub type Fence { cut: Vec3<F64>, sides: [Vec3<F64>; 4] }

// The pieces are to the left of `cut`. The sides are turned to lie along the longest piece, so that
// they fit long edges that run side by side.
pub fn Fence.around(pieces: [Piece], cut: Vec3<F64>) -> Fence {
  open = Fence { cut, sides: [Vec3.zero(); 4] }
  guide = pieces.max_by(piece => (piece.end - piece.start).length_squared()) else return open
  up = (guide.start + guide.end).normalize_or_zero()
  (left, right) = fit(pieces, up, guide.normal) else return open
  (front, back) = fit(pieces, up, guide.normal.cross(up)) else return open
  Fence { cut, sides: [left, right, front, back] }
}

// Returns two sides, which lean from `up` along the axis as little and as much as any piece does.
// Returns none unless the pieces are all in the half of the globe that's around `up`.
fn fit(pieces: [Piece], up: Vec3<F64>, axis: Vec3<F64>) -> (Vec3<F64>, Vec3<F64>)? {
  var low = F64.infinity(), high = -F64.infinity()
  for piece in pieces {
    for end in [piece.start, piece.end] {
      height = up.dot(end)
      if height <= margin { return none }

      lean = axis.dot(end) / height
      (low, high) = (min(low, lean), max(high, lean))
    }
  }

  ((axis - up.scale(low)).normalize_or_zero(), (up.scale(high) - axis).normalize_or_zero())
}

// Says whether a direction is on the far side of the cut.
pub fn Fence.cuts_off(self, direction: Vec3<F64>) -> Bool { @cut.dot(direction) < 0.0 }

fn Fence.bounds(self) -> [Vec3<F64>; 5] { [@cut, @sides[0], @sides[1], @sides[2], @sides[3]] }

// It's never false of a cell that comes within the margin of a piece, though it may be true of some
// that don't.
pub fn Fence.may_meet_cell(self, outline: Outline) -> Bool {
  @bounds().all(bound => outline.edges.any(edge => bound.dot(edge.start) + leeway >= 0.0))
}

// The same, of the path between two unit vectors.
pub fn Fence.may_meet_path(self, start: Vec3<F64>, end: Vec3<F64>) -> Bool {
  // These are shares of the way along.
  var enters = 0.0, leaves = 1.0
  for bound in @bounds() {
    (before, after) = (bound.dot(start) + leeway, bound.dot(end) + leeway)
    if before < 0.0 and after < 0.0 { return false }
    if before < 0.0 { enters = max(enters, before / (before - after)) }
    if after < 0.0 { leaves = min(leaves, before / (before - after)) }
  }

  enters <= leaves
}
