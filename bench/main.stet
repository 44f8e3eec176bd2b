// Times the package's calls, and one very large covering.
import random
import spherecells { BoundingBox, Cell, Circle, Covering, Polygon, Position, max_level }
import extra/timing

fn main() {
  var rng = random.new(1), positions = List<Position>(), circles = List<Circle>()
  for _ in 0..1000 {
    position = Position(180.0 * rng.float() - 90.0, 360.0 * rng.float())
    positions.push(position)
    circles.push(Circle(position, F64(10.0).pow(7.0 * rng.float())))
  }

  // These are about 10 km across.
  var boxes = List<BoundingBox>(), polygons = List<Polygon>()
  for position in positions {
    (south, west) = (0.9 * position.latitude, position.longitude)
    (north, east) = (south + 0.1, west + 0.1)
    boxes.push(BoundingBox(south, west, north, east))
    polygons.push(Polygon([[Position(south, west), Position(south, east), Position(north, east)]]))
  }

  some_positions = timing.inputs(positions)
  some_cells = timing.inputs(positions.map(position => Cell.at(position)))
  some_circles = timing.inputs(circles)
  (some_boxes, some_polygons) = (timing.inputs(boxes), timing.inputs(polygons))
  report = timing.run((edit bench) => {
    bench.time("a position's cell", some_positions, position => Cell.at(position))
    bench.time("four neighbors", some_cells, cell => cell.neighbors())
    bench.time("a covering of 8", some_circles, circle => Covering(circle, 8, max_level))
    bench.time("a covering of 100", some_circles, circle => Covering(circle, 100, max_level))
    bench.time("a box's 8", some_boxes, box => Covering.of(box, 8, max_level))
    bench.time("a triangle's 8", some_polygons, polygon => Covering.of(polygon, 8, max_level))
  })

  Console.print(report.text())

  start = Clock.monotonic()
  large = Covering(Circle(Position(35.0, 45.0), 5e6), 1_000_000, max_level)
  Console.print("a covering of {large.cells.size} in {Clock.monotonic() - start}")
}
