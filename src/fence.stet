// Great circles around some pieces of arcs, to tell quickly what can't be near them.
import vectors { Vec3 }

import ./outline { Outline }
import ./piece { Piece, overhang }
import ./shape { margin }

// Whatever is within the margin of an arc is within this of its fences. Half a margin is left for
// rounding.
const leeway = 1.5 * margin + 2.0 * overhang

// Each side is the unit vector that points in from it, or zero if that side is open.
pub type Fence { sides: [Vec3<F64>; 5] }

// The first side is `cut`, which the pieces are to the left of. The others are turned to lie along
// the longest piece, so that they fit long edges that run side by side.
pub fn Fence.around(pieces: [Piece], cut: Vec3<F64>) -> Fence {
  open = Fence { sides: [cut, Vec3.zero(), Vec3.zero(), Vec3.zero(), Vec3.zero()] }
  guide = pieces.max_by(piece => (piece.end - piece.start).length_squared()) else return open
  up = (guide.start + guide.end).normalize_or_zero()
  (left, right) = fit(pieces, up, guide.normal) else return open
  (front, back) = fit(pieces, up, guide.normal.cross(up)) else return open
  Fence { sides: [cut, left, right, front, back] }
}

// Returns two sides, which lean from `up` along the axis as little and as much as any piece does.
// Returns none unless the pieces are all in the half of the globe that's around `up`.
fn fit(pieces: [Piece], up: Vec3<F64>, axis: Vec3<F64>) -> (Vec3<F64>, Vec3<F64>)? {
  var low = F64.infinity(), high = -F64.infinity()
  for piece in pieces {
    for end in [piece.start, piece.end] {
      height = up.dot(end)
      if height <= margin { return none }

      lean = axis.dot(end) / height
      (low, high) = (min(low, lean), max(high, lean))
    }
  }

  ((axis - up.scale(low)).normalize_or_zero(), (up.scale(high) - axis).normalize_or_zero())
}

// Says whether a direction is on the far side of the cut.
pub fn Fence.cuts_off(self, direction: Vec3<F64>) -> Bool { @sides[0].dot(direction) < 0.0 }

// It's never false of a cell that comes within the margin of a piece, though it may be true of some
// that don't.
pub fn Fence.may_meet_cell(self, outline: Outline) -> Bool {
  @sides.all(side => outline.edges.any(edge => side.dot(edge.start) + leeway >= 0.0))
}

// The same, of the path between two unit vectors.
pub fn Fence.may_meet_path(self, start: Vec3<F64>, end: Vec3<F64>) -> Bool {
  // These are shares of the way along.
  var enters = 0.0, leaves = 1.0
  for side in @sides {
    (before, after) = (side.dot(start) + leeway, side.dot(end) + leeway)
    if before < 0.0 and after < 0.0 { return false }
    if before < 0.0 { enters = max(enters, before / (before - after)) }
    if after < 0.0 { leaves = min(leaves, before / (before - after)) }
  }

  enters <= leaves
}
