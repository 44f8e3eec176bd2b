// Pieces of arcs, and how to cut a heap of them in two along a great circle.
//
// A piece is a straight line through the globe, which hides its part of the arc from the center. A
// great circle is a plane through the center, and is given by the unit vector to its left.
import random { Rng }
import vectors { Vec3, vec3 }

import ./arc { Arc }
import ./point { Point }
import ./shape { margin }

// A piece may stick out this far past a cut. Otherwise a cut through a corner would shave a speck
// off each edge that ends there.
pub const overhang = margin / 4.0

// A cut is judged by this many pieces.
const sample_size = 48

// `number` and `normal` are the whole arc's.
pub data Piece { number: Int, normal: Vec3<F64>, start: Vec3<F64>, end: Vec3<F64> }

// An arc of over a quarter turn is halved. Its piece would pass near the center, where a small
// overhang hides much of the globe.
pub fn pieces_of(arcs: [Arc]) -> List<Piece> {
  var pieces = List<Piece>()
  pieces.reserve(arcs.size)
  for number, arc in arcs {
    whole = Piece { number, normal: arc.normal, start: arc.start, end: arc.end }
    if arc.start.dot(arc.end) >= 0.0 {
      pieces.push(whole)
    } else {
      pieces.extend(whole.split_at((arc.end - arc.start).cross(arc.normal).normalize_or_zero()))
    }
  }

  pieces
}

fn Piece.split_at(self, place: Vec3<F64>) -> [Piece; 2] {
  [Piece { ..self, end: place }, Piece { ..self, start: place }]
}

// Returns a place amid the pieces, which is on their side of any cut. They can only balance out if
// they go around the globe, and then any place will do.
pub fn middle_of(pieces: [Piece]) -> Point {
  var total = vec3(0.0, 0.0, 0.0)
  for piece in pieces { total += piece.start + piece.end }
  Point.toward(total.normalize() else vec3(1.0, 0.0, 0.0))
}

type Lie = left | right | across

fn Piece.lie(self, cut: Vec3<F64>) -> Lie {
  (start, end) = (cut.dot(@start), cut.dot(@end))
  if start >= -overhang and end >= -overhang { return :left }
  if start <= overhang and end <= overhang { :right } else { :across }
}

// Returns what's to the left of the cut, and what's to the right.
pub fn divide(take pieces: List<Piece>, cut: Vec3<F64>) -> (List<Piece>, List<Piece>) {
  var left = List<Piece>(), right = List<Piece>()
  for piece in pieces {
    match piece.lie(cut) {
      :left => left.push(piece)
      :right => right.push(piece)
      :across => {
        (start, end) = (cut.dot(piece.start), cut.dot(piece.end))
        [first, second] = piece.split_at(piece.start.mix(piece.end, start / (start - end)))
        left.push(if start > 0.0 { first } else { second })
        right.push(if start > 0.0 { second } else { first })
      }
    }
  }

  (left, right)
}

// Looks for a cut that has many whole pieces on each side, and goes through few. It tries them at
// random, since any even step can fall in with a border's own pattern.
pub fn choose_cut(pieces: [Piece], edit rng: Rng) -> Vec3<F64>? {
  var best: Vec3<F64>? = none, best_merit = 0.0
  sample = if pieces.size <= sample_size {
    copy pieces
  } else {
    List.filled_by(sample_size, _ => pieces[rng.below(pieces.size)])
  }

  for round in 0..pieces.size {
    if round >= sample.size / 4 and best is not none { break }

    for cut in some_cuts(pieces, edit rng) {
      merit = merit_of(cut, sample)
      if merit > best_merit { (best, best_merit) = (cut, merit) }
    }
  }

  best
}

// Long edges that run side by side are parted along one of them, edges that spiral out from a hub
// by a line through two ends, and edges in a row by a line across that.
fn some_cuts(pieces: [Piece], edit rng: Rng) -> [Vec3<F64>; 3] {
  (one, other) = (pieces[rng.below(pieces.size)], pieces[rng.below(pieces.size)])
  from = if rng.chance(0.5) { one.start } else { one.end }
  to = if rng.chance(0.5) { other.start } else { other.end }
  through = from.cross(to - from)
  [one.normal, through.normalize_or_zero(), through.cross(from).normalize_or_zero()]
}

// It's how many pairs of pieces the cut parts, for what it costs. Every cut costs a little, or one
// that parts hardly any would win by going through none.
fn merit_of(cut: Vec3<F64>, pieces: [Piece]) -> F64 {
  var counts = [0; 3]
  for piece in pieces { counts[Int(piece.lie(cut))] += 1 }
  [left, right, across] = counts
  F64(left * right) / F64(8 * across + pieces.size)
}
