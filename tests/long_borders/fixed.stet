// Long borders whose answers are known.
import math { tau }
import spherecells { Covering, Polygon, Position, max_level }

import ../helpers/checks { Wrong, check_time, checked_scan }
import ../helpers/many_rings { fan, squares }
import ../helpers/rings { positions, refusal }
import ../helpers/sorted_table { numbers_within }

const corner_count = 100_000

// `radius` takes a corner's number and its angle, and gives degrees.
fn ring(radius: fn(Int, F64) -> F64) -> List<Position> {
  List.filled_by(corner_count, k => {
    t = tau * F64(k) / F64(corner_count)
    r = radius(k, t)
    Position(46.0 + r * t.sin(), 2.0 + r * t.cos())
  })
}

// Its long edges run side by side.
fn cog(inner_radius: F64) -> List<Position> {
  ring((k, _) => if k % 2 == 0 { inner_radius } else { 4.0 })
}

fn even_strips(first_corner: Int) -> List<List<Position>> {
  List.filled_by(14_285, k => {
    (x, d) = (F64(k) / 14_285.0, 0.5 / 14_285.0)
    bottom = positions([(45.0, x), (45.0, x + d / 2.0), (45.0, x + d)])
    top = positions([(46.0, x + d), (46.0, x + 2.0 * d / 3.0), (46.0, x + d / 3.0), (46.0, x)])
    corners = bottom + top
    corners[first_corner..] + corners[..first_corner]
  })
}

fn ragged_strips() -> List<List<Position>> {
  List.filled_by(25_000, k => {
    (x, d) = (4e-7 * F64(k), 2e-7)
    (s, h) = (F64(k * k % 1009) / 1000.0, 0.01 + F64(k * k * k % 991) / 1000.0)
    positions([(s, x), (s, x + d), (s + h, x + d), (s + h, x)])
  })
}

// Half of its strips cross the other half.
pub fn plaid() -> List<List<Position>> {
  List.filled_by(25_000, k => {
    (x, d) = (4e-5 * F64(k), 1e-5)
    strip = [(0.0, x), (0.0, x + d), (1.0, x + d), (1.0, x)]
    positions(strip.map(((a, b)) => if k % 2 == 0 { (a, b) } else { (b, a) }))
  })
}

data Grid { south: F64, west: F64, step: F64, rows: Int, columns: Int }

const world = Grid { south: -89.875, west: -179.875, step: 0.25, rows: 720, columns: 1440 }
const over_rings = Grid { south: 41.5, west: -2.5, step: 0.03, rows: 301, columns: 301 }
const over_strips = Grid { south: 45.05, west: 0.0501, step: 0.003, rows: 301, columns: 301 }

fn Grid.places(self) -> List<Position> {
  List.filled_by(@rows * @columns, at => {
    Position(@south + @step * F64(at / @columns), @west + @step * F64(at % @columns))
  })
}

// Returns how many of the grid's places are in the polygon.
fn Grid.count_within(self, rings: [List<Position>]) -> Int {
  numbers_within(Polygon(rings), @places()).size
}

// Returns how many of them a scan finds, and fails unless those are just the ones in the polygon.
fn Grid.count_scanned(self, rings: [List<Position>]) -> Int {
  polygon = Polygon(rings)
  checked_scan(Covering.of(polygon, 1000, max_level), polygon, @places())
}

fn answers(rings: [List<Position>], places: [(F64, F64)]) -> List<Bool> {
  polygon = Polygon(rings)
  positions(places).map(place => polygon.contains(place))
}

fn check(name: Str, is_right: Bool) {
  if not is_right { fail Wrong { problem: "{name} gave a wrong answer" } }
}

fn time<E>(name: Str, is_right: fn() -> Bool fails E) {
  start = Clock.monotonic()
  check(name, is_right())

  took = Clock.monotonic() - start
  Console.print("{name} took {took}")
  check_time(name, took)
}

pub fn try_borders() {
  wavy = ring((_, t) => 4.0 + 0.2 * (50.0 * t).sin())
  time("a wavy ring", () => over_rings.count_scanned([wavy]) == 55_907)

  // Its area is pi times its two radii, which is 41,888 of the grid's squares, and which places
  // fall in its thin teeth is much like chance.
  time("a cog", () => 41_400 <= over_rings.count_scanned([cog(3.0)]) <= 42_400)

  island = positions([(-44.0, -177.0), (-44.0, -176.0), (-43.0, -176.0), (-43.0, -177.0)])
  time("the world and a wavy ring", () => world.count_within([wavy]) == 806)
  time("the world and a cog", () => world.count_within([cog(3.0)]) == 612)
  time("the world, a cog and an island", () => world.count_within([cog(3.0), island]) == 628)
  for first in 0..7 {
    time("strips from corner {first}", () => over_strips.count_within(even_strips(first)) == 45_451)
  }

  near_star = [(46.0, 2.0), (46.005, 2.0), (51.0, 2.0)]
  time("a star", () => answers([cog(0.01)], near_star) == [true, true, false])

  near_strip = [(0.005, 1e-7), (0.005, 3e-7)]
  time("ragged strips", () => answers(ragged_strips(), near_strip) == [true, false])
  time("refusing a plaid", () => refusal(plaid()) is not none)
}

// These have no time limit, since a fan takes time by the square of its number of rings.
pub fn try_many_rings() {
  near_large = [(46.0008, 5.99), (46.002, 5.99), (51.0, 2.0)]
  check("a large fan", answers(fan(10_000), near_large) == [true, false, false])

  small = fan(3333)
  near_small = [(46.002, 5.99), (46.006, 5.99), (51.0, 2.0)]
  check("a small fan", answers(small, near_small) == [true, false, false])

  spoke = "edge from corner 0 (46, 2) to corner 1 (46, 6)"
  touch = "ring 0's {spoke} touches ring 3333's {spoke}"
  check("a fan with a ring twice", refusal(small + [small[0]]) == touch)

  thorn = positions([(46.002, 5.99), (46.0, 7.0), (46.004, 7.0)])
  crossing = "ring 0's edge from corner 1 (46, 6) to corner 2 {small[0][2]} crosses "
    + "ring 3333's edge from corner 0 (46.002, 5.99) to corner 1 (46, 7)"
  check("a fan with a ring across its rim", refusal(small + [thorn]) == crossing)

  near_square = [(45.002, 0.002), (45.007, 0.007)]
  check("squares", answers(squares(25_000), near_square) == [true, false])
}
