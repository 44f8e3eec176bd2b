// Pins the sizes and limits that README.md gives. They're written out here, since the other tests
// take them from the package, and would follow a change.
import spherecells { Budget, Cell, Circle, Face, Level, Position, earth_radius, max_level }

expect earth_radius == 6_371_008.8
expect max_level == 29

test "distances are in meters on a sphere of the Earth's mean radius" {
  (latitude, longitude, meters) = each(
    (0.0, 1.0, 111_195.080_234),
    (90.0, 0.0, 10_007_557.221_018),
    (0.0, 180.0, 20_015_114.442_036),
  )
  expect (Position(0.0, 0.0).distance_to(Position(latitude, longitude)) - meters).abs() < 1e-6
}

test "so is a circle's radius" {
  (center, one_degree_off) = (Position(0.0, 0.0), Position(0.0, 1.0))
  (short, long) = (Circle(center, 111_195.0), Circle(center, 111_195.2))
  expect not short.contains(one_degree_off) and long.contains(one_degree_off)
  expect short.relation_to(Cell.at(one_degree_off)) == :outside
  expect long.relation_to(Cell.at(one_degree_off)) == :inside
}

test "levels are from 0 to 29, faces are from 0 to 5, and a budget is 6 or more" {
  for n in -2..=40 {
    expect (Level.of(n) is not none) == (0 <= n <= 29)
    expect (Face.of(n) is not none) == (0 <= n <= 5)
    expect (Budget.of(n) is not none) == (n >= 6)
  }
}
