// Draws awkward borders at any size and anywhere on the globe, and checks them against the drawing.
import math { tau }
import random { Rng }
import spherecells { Covering, Polygon, Position, max_level }

import ../helpers/checks { Wrong, check_time }

const corner_count = 100_000
const places_of_each_kind = 40_000

// A place on a flat sheet. A drawing is within about 1 of the sheet's middle.
type Dot = (F64, F64)
type Drawing = List<List<Dot>>

pub type Pattern = star | rays | strips | nest | spiral | turbine | islands | fans

fn draw(pattern: Pattern, edit rng: Rng) -> Drawing {
  match pattern {
    :star => {
      inner = scattered(1e-3, edit rng)
      [round(corner_count, k => if k % 2 == 0 { inner } else { 1.0 })]
    }
    :rays => [round(corner_count, _ => scattered(1e-2, edit rng))]
    :strips => List.filled_by(corner_count / 4, k => {
      (left, right) = (share_of(4 * k), share_of(4 * k + 2))
      bottom = rng.float() - 1.0
      top = bottom + 0.01 + rng.float()
      [(left, bottom), (right, bottom), (right, top), (left, top)].list()
    })
    :nest => {
      sides = 3 + rng.below(6)
      List.filled_by(corner_count / sides, k => round(sides, _ => share_of(sides * (k + 1))))
    }
    :spiral => {
      step = 1.0 / F64(5 + rng.below(100))
      outward = List.filled_by(corner_count / 2, k => (0.1 + share_of(k), step * F64(k)))
      back = outward.reversed().map(((radius, turns)) => (radius + share_of(2), turns))
      [(outward + back).map(((radius, turns)) => polar(radius, turns))]
    }
    :turbine => {
      hub = scattered(1e-2, edit rng) / 5.0
      List.filled_by(corner_count / 3, k => {
        (turns, next) = (share_of(3 * k), share_of(3 * k + 1))
        [polar(hub, turns - 0.2), polar(1.0, turns), polar(1.0, next)].list()
      })
    }
    :islands => List.filled_by(corner_count / 10, k => {
      moved(round(10, _ => 0.009 * scattered(0.1, edit rng)), k, 100)
    })
    // Each fan is 100 rings that meet at one corner.
    :fans => List.filled_by(corner_count / 3, k => {
      turns = F64(k % 100) / 100.0
      moved([(0.0, 0.0), polar(0.04, turns), polar(0.04, turns + 0.005)], k / 100, 20)
    })
  }
}

fn share_of(corners: Int) -> F64 { F64(corners) / F64(corner_count) }

// Returns a number from `least` to 1, evenly in its logarithm.
fn scattered(least: F64, edit rng: Rng) -> F64 { least.pow(rng.float()) }

fn polar(radius: F64, turns: F64) -> Dot {
  (radius * (tau * turns).cos(), radius * (tau * turns).sin())
}

fn round(corners: Int, radius: fn(Int) -> F64) -> List<Dot> {
  List.filled_by(corners, k => polar(radius(k), F64(k) / F64(corners)))
}

// Moves a ring to one of the squares of a grid.
fn moved(dots: [Dot], square: Int, columns: Int) -> List<Dot> {
  step = 2.0 / F64(columns)
  (right, up) = (step * F64(square % columns) - 1.0, step * F64(square / columns) - 1.0)
  dots.map(((x, y)) => (x + right, y + up))
}

// Counts the lines that are due right of a dot.
fn encloses(drawing: Drawing, dot: Dot) -> Bool {
  var crossings = 0
  for dots in drawing {
    for at, a in dots {
      b = dots[(at + 1) % dots.size]
      if (a.1 > dot.1) == (b.1 > dot.1) { continue }
      crossings += Int(dot.0 < a.0 + (dot.1 - a.1) * (b.0 - a.0) / (b.1 - a.1))
    }
  }

  crossings % 2 == 1
}

// The sheet touches the globe at `middle`. Seen from the globe's center, its straight lines are
// great circles. Its width and height are in the globe's radii.
data Sheet { middle: Position, width: F64, height: F64 }

fn any_sheet(edit rng: Rng) -> Sheet {
  middle = if rng.below(4) == 0 { Position(90.0, 0.0) } else { anywhere(edit rng) }
  height = 3.0 * scattered(1e-2, edit rng)
  Sheet { middle, width: height * scattered(3e-2, edit rng), height }
}

fn Sheet.place(self, dot: Dot) -> Position {
  (east, north, tilt) = (dot.0 * @width, dot.1 * @height, @middle.latitude.to_radians())
  outward = tilt.cos() - tilt.sin() * north
  latitude = (tilt.sin() + tilt.cos() * north).atan2(outward.hypot(east))
  Position(latitude.to_degrees(), @middle.longitude + east.atan2(outward).to_degrees())
}

fn anywhere(edit rng: Rng) -> Position { Position(180.0 * rng.float() - 90.0, 360.0 * rng.float()) }

// Returns one border of a pattern, for a bench to time.
pub fn any_border(pattern: Pattern, edit rng: Rng) -> List<List<Position>> {
  (drawing, sheet) = (draw(pattern, edit rng), any_sheet(edit rng))
  drawing.map(dots => dots.map(dot => sheet.place(dot)))
}

fn try_border(pattern: Pattern, edit rng: Rng) {
  (drawing, sheet) = (draw(pattern, edit rng), any_sheet(edit rng))
  first = rng.below(corner_count)
  rings = drawing.map(
    dots => List.filled_by(dots.size, at => sheet.place(dots[(first + at) % dots.size]))
  )

  start = Clock.monotonic()
  polygon = Polygon(rings)
  made = Clock.monotonic()

  // The places are all over the globe, on its far side, around the border, amid it and on it.
  var count = 0
  for _ in 0..places_of_each_kind {
    around = sheet.place(polar(3.0 * rng.float(), rng.float()))
    amid = sheet.place(polar(scattered(1e-5, edit rng), rng.float()))
    opposite = Position(-amid.latitude, amid.longitude + 180.0)
    ring = rings[rng.below(rings.size)]
    places = [anywhere(edit rng), opposite, around, amid, ring[rng.below(ring.size)]]
    count += places.count(place => polygon.contains(place))
  }

  asked = Clock.monotonic()
  cells = Covering.of(polygon, 1000, max_level).cells.size
  end = Clock.monotonic()
  Console.print(
    "{pattern}: made in {made - start}, {count} places in {asked - made}, {cells} cells in {end - asked}"
  )
  check_time(pattern.name, end - start)

  for _ in 0..300 {
    dot = polar(rng.float(), rng.float())
    if polygon.contains(sheet.place(dot)) != encloses(drawing, dot) {
      fail Wrong { problem: "{pattern} is wrong about {sheet.place(dot)}" }
    }
  }
}

pub fn try_borders(seed: u64) {
  var rng = random.new(seed)
  for pattern in Pattern.all { try_border(pattern, edit rng) }
}
