// A table that's sorted by cell number, and scanned as README.md says to. A place's number is its
// index in the list that the table was made from.
import spherecells { Cell, IdRange, Level, Position, Shape }

pub type SortedTable { rows: List<Row> }

data Row { id: Int, number: Int, place: Position }

pub fn SortedTable.new(places: [Position], level: Level) -> SortedTable {
  var rows = List<Row>()
  for number, place in places {
    rows.push(Row { id: Cell.at(place, level).id, number, place })
  }

  rows.sort_by_int(row => row.id)
  SortedTable { rows }
}

// Returns the numbers of the places that are found, in order, and each as often as it's found.
pub fn SortedTable.scan(self, ranges: [IdRange], shape: any Shape) -> List<Int> {
  if not ranges.map(range => range.last).is_sorted() { panic("the ranges are out of order") }

  var found = List<Int>()
  for range in ranges {
    start = @rows.partition_point(row => row.id < range.first)
    for row in @rows[start..@rows.partition_point(row => row.id <= range.last)] {
      if range.is_inside or shape.contains(row.place) { found.push(row.number) }
    }
  }

  found.sorted()
}

// What a search should find, by looking at every place.
pub fn numbers_within(shape: any Shape, places: [Position]) -> List<Int> {
  List.filled_by(places.size, number => number).filter(number => shape.contains(places[number]))
}

// How often a scan finds one place that's stored at `level`.
pub fn times_found(ranges: [IdRange], shape: any Shape, place: Position, level: Level) -> Int {
  SortedTable([place], level).scan(ranges, shape).size
}
