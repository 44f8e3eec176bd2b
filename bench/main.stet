// Times the package's calls, and one very large covering.
import random
import spherecells { Cell, Circle, Covering, Position, max_level }
import extra/timing

fn main() {
  var rng = random.new(1), positions = List<Position>(), circles = List<Circle>()
  for _ in 0..1000 {
    position = Position(180.0 * rng.float() - 90.0, 360.0 * rng.float())
    positions.push(position)
    circles.push(Circle(position, F64(10.0).pow(7.0 * rng.float())))
  }

  some_positions = timing.inputs(positions)
  some_cells = timing.inputs(positions.map(position => Cell.at(position)))
  some_circles = timing.inputs(circles)
  report = timing.run((edit bench) => {
    bench.time("a position's cell", some_positions, position => Cell.at(position))
    bench.time("four neighbors", some_cells, cell => cell.neighbors())
    bench.time("a covering of 8", some_circles, circle => Covering(circle, 8, max_level))
    bench.time("a covering of 100", some_circles, circle => Covering(circle, 100, max_level))
  })

  Console.print(report.text())

  start = Clock.monotonic()
  large = Covering(Circle(Position(35.0, 45.0), 5e6), 1_000_000, max_level)
  Console.print("a covering of {large.cells.size} in {Clock.monotonic() - start}")
}
