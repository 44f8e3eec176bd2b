// Makes, asks and covers polygons with 100,000 corners. It fails if an answer is wrong, or if the
// plain border takes 10 seconds.
import math { tau }
import spherecells { Cell, Covering, Polygon, Position, max_level }

const corner_count = 100_000

data Wrong { problem: Text }

// `radius` takes a corner's number and its angle, and gives degrees.
fn ring(radius: fn(Int, F64) -> F64) -> List<Position> {
  List.filled_by(corner_count, k => {
    t = tau * F64(k) / F64(corner_count)
    r = radius(k, t)
    Position(46.0 + r * t.sin(), 2.0 + r * t.cos())
  })
}

// Returns how many places of a grid are in the polygon, and checks that a scan would agree.
fn count_within(corners: List<Position>) -> Int {
  polygon = Polygon([corners])
  ranges = Covering.of(polygon, 1000, max_level).ranges()
  var count = 0
  for i in 0..=300 {
    for j in 0..=300 {
      place = Position(41.5 + 0.03 * F64(i), -2.5 + 0.03 * F64(j))
      (id, is_inside) = (Cell.at(place).id, polygon.contains(place))
      is_right = match ranges.get(ranges.partition_point(range => range.last < id)) {
        some(range) if range.first <= id => not range.is_inside or is_inside
        else => not is_inside
      }

      if not is_right { fail Wrong { problem: "a scan is wrong about {place}" } }
      count += Int(is_inside)
    }
  }

  count
}

fn check_ring(name: Str, corners: List<Position>, fewest: Int, most: Int) -> Duration {
  start = Clock.monotonic()
  count = count_within(corners)
  took = Clock.monotonic() - start
  if not (fewest <= count <= most) { fail Wrong { problem: "{name} contains {count} places" } }
  Console.print("{name} took {took}")
  took
}

fn main() {
  wavy = ring((_, t) => 4.0 + 0.2 * (50.0 * t).sin())
  if check_ring("a wavy ring", wavy, 55_907, 55_907) >= 10s { fail Wrong { problem: "too slow" } }

  // Its long edges run side by side. Its area is pi times its two radii, which is 41,888 of the
  // grid's squares, and which places fall in its thin teeth is much like chance.
  _ = check_ring("a cog", ring((k, _) => if k % 2 == 0 { 3.0 } else { 4.0 }), 41_400, 42_400)
}
