// A plain model of a polygon. It's drawn with whole numbers on a flat sheet that touches the globe.
// Seen from the globe's center, the sheet's straight lines are great circles, so flat geometry has
// the exact answers.
import math { tau }
import random
import spherecells { Position, earth_radius }

import ../../src/samples { Spot }
import ./plain

// The sheet's unit is from 4 times the globe's radius down to 2 cm.
pub data Sheet { spot: Spot, halvings: Halvings }

pub type Halvings = Int where 0 <= it <= 30
pub type Dot = (Int, Int)

pub fn Sheet.place(self, x: F64, y: F64) -> Position {
  angle = x.hypot(y).ldexp(2 - @halvings).atan()
  plain.travel(@spot.position(), x.atan2(y), angle * earth_radius)
}

pub fn Sheet.rings(self, drawing: [List<Dot>]) -> List<List<Position>> {
  drawing.map(dots => dots.map(((x, y)) => @place(F64(x), F64(y))))
}

// Returns a square grid of places, `reach` half units each way from the middle. They take in the
// corners of a drawing, and many places on its lines.
pub fn Sheet.half_steps(self, reach: Int) -> List<Position> {
  var places = List<Position>()
  for x in -reach..=reach {
    for y in -reach..=reach { places.push(@place(F64(x) / 2.0, F64(y) / 2.0)) }
  }

  places
}

// Draws a few short rings on a grid so small that they often share corners, touch or cross. No
// corner is repeated at once.
pub fn scribble(edit rng: random.Rng) -> List<List<Dot>> {
  var drawing = List<List<Dot>>()
  for _ in 0..=rng.below(3) {
    var dots = List<Dot>()
    size = 3 + rng.below(3)
    while dots.size < size { dots.push_unique((rng.below(7) - 3, rng.below(7) - 3)) }
    drawing.push(dots)
  }

  drawing
}

// Scribbles until the drawing is a polygon.
pub fn tidy_scribble(edit rng: random.Rng) -> List<List<Dot>> {
  loop {
    drawing = scribble(edit rng)
    if is_tidy(drawing) { return drawing }
  }
}

// Gives most corners a second one, in any direction and up to a tenth of a micrometer away. A ring
// may go back and forth between the two.
pub fn blurred(rings: [List<Position>], edit rng: random.Rng) -> List<List<Position>> {
  rings.map(corners => corners.flat_map(corner => {
    meters = F64(1e-7).ldexp(-rng.below(8))
    pair = [corner, plain.travel(corner, tau * rng.float(), meters)]
    first = rng.below(2)
    count = [1, 2, 2, 2, 3, 4][rng.below(6)]
    if count == 1 { [corner].list() } else { List.filled_by(count, at => pair[(first + at) % 2]) }
  }))
}

pub fn lines(drawing: [List<Dot>]) -> List<(Dot, Dot)> {
  drawing.flat_map(dots => List.filled_by(dots.size, at => (dots[at], dots[(at + 1) % dots.size])))
}

pub fn is_tidy(drawing: [List<Dot>]) -> Bool {
  all = lines(drawing)
  every later in 0..all.size {
    all[..later].all(line => not do_cross(line, all[later]) and not do_touch(line, all[later]))
  }
}

fn turn(a: Dot, b: Dot, c: Dot) -> Int { (b.0 - a.0) * (c.1 - a.1) - (b.1 - a.1) * (c.0 - a.0) }

pub fn do_cross(one: (Dot, Dot), other: (Dot, Dot)) -> Bool {
  ((a, b), (c, d)) = (one, other)
  turn(a, b, c) * turn(a, b, d) < 0 and turn(c, d, a) * turn(c, d, b) < 0
}

pub fn do_touch(one: (Dot, Dot), other: (Dot, Dot)) -> Bool {
  ((a, b), (c, d)) = (one, other)
  (a, b) == (c, d)
    or (a, b) == (d, c)
    or is_between(a, c, b)
    or is_between(a, d, b)
    or is_between(c, a, d)
    or is_between(c, b, d)
}

fn is_between(a: Dot, middle: Dot, b: Dot) -> Bool {
  turn(a, middle, b) == 0 and (min(a, b) < middle < max(a, b))
}

// Counts the lines that are due right of a place. It has to be clear of them all.
pub fn encloses(drawing: [List<Dot>], x: F64, y: F64) -> Bool {
  crossings = lines(drawing).count(((a, b)) => {
    (F64(a.1) > y) != (F64(b.1) > y)
      and x < F64(a.0) + (y - F64(a.1)) * F64(b.0 - a.0) / F64(b.1 - a.1)
  })

  crossings % 2 == 1
}
