// Keeps some towns in a table that's sorted by cell number, and finds those in a shape. The
// searches cross the date line and the North Pole with no special case.
import spherecells { BoundingBox, Cell, Circle, Covering, Polygon, Position, Shape }

// Storing and searching both go by this. A search at a finer level than the table's loses towns.
const table_level = 29

const towns: [(Str, F64, F64)] = [
  ("Alert", 82.50, -62.35),
  ("Amsterdam", 52.37, 4.90),
  ("Apia", -13.83, -171.76),
  ("Auckland", -36.85, 174.76),
  ("Berlin", 52.52, 13.40),
  ("Brussels", 50.85, 4.35),
  ("London", 51.51, -0.13),
  ("Longyearbyen", 78.22, 15.65),
  ("Nuku'alofa", -21.14, -175.20),
  ("Paris", 48.86, 2.35),
  ("Suva", -18.14, 178.44),
  ("Utqiagvik", 71.29, -156.79),
]

data Row { cell_id: Int, name: Text, position: Position }

fn sorted_rows() -> List<Row> {
  var rows = List<Row>()
  for (name, latitude, longitude) in towns {
    position = Position(latitude, longitude)
    rows.push(Row { cell_id: Cell.at(position, table_level).id, name, position })
  }

  rows.sort_by_int(row => row.cell_id)
  rows
}

fn names_within(rows: [Row], shape: any Shape) -> List<Text> {
  var names = List<Text>()
  for range in Covering.of(shape, budget: 12, finest_level: table_level).ranges() {
    // In SQL, this is WHERE cell_id BETWEEN first AND last.
    start = rows.partition_point(row => row.cell_id < range.first)
    end = rows.partition_point(row => row.cell_id <= range.last)
    for row in rows[start..end] {
      // Only a cell on the border can hold a town that's outside.
      if range.is_inside or shape.contains(row.position) { names.push(row.name) }
    }
  }

  names.sorted()
}

fn print_search(rows: [Row], label: Str, center: Position, kilometers: F64) {
  names = names_within(rows, Circle(center, kilometers * 1000.0))
  Console.print("Within {kilometers} km of {label}: {names.join(", ")}")
}

fn main() {
  rows = sorted_rows()
  print_search(rows, "Paris", Position(48.86, 2.35), 400.0)
  print_search(rows, "Suva", Position(-18.14, 178.44), 1200.0)
  print_search(rows, "the North Pole", Position(90.0, 0.0), 1500.0)

  view = BoundingBox(south: -25.0, west: 175.0, north: -15.0, east: -170.0)
  Console.print("On a map of Fiji and Tonga: {names_within(rows, view).join(", ")}")

  zone = Polygon([[Position(53.5, 4.0), Position(49.5, 3.0), Position(52.5, 15.0)]])
  Console.print("In a delivery zone: {names_within(rows, zone).join(", ")}")
}
