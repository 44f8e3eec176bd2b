// The plain version, which goes down a level at a time and turns the square as it goes.
fn plain_rank(column: Line, row: Line, starts_swapped: Bool) -> Int {
  var x: Int = column, y: Int = row, rank = 0
  if starts_swapped { (x, y) = (y, x) }
  for level in reverse 0..depth {
    half = 1 << level
    quarter = match (x >= half, y >= half) {
      (false, false) => 0
      (false, true) => 1
      (true, true) => 2
      (true, false) => 3
    }

    rank = 4 * rank + quarter
    (x, y) = (x % half, y % half)
    if quarter == 0 { (x, y) = (y, x) }
    if quarter == 3 { (x, y) = (half - 1 - y, half - 1 - x) }
  }

  rank
}

test "the curve matches its plain version" (column: Line, row: Line, starts_swapped: Bool) {
  rank = rank_of(column, row, starts_swapped)
  expect rank == plain_rank(column, row, starts_swapped)
  expect place_of(rank, starts_swapped) == (column, row)
}

test "each cell is beside the one before it" (rank: Rank, starts_swapped: Bool) {
  if rank == 0 { return }
  (column, row) = place_of(rank, starts_swapped)
  (last_column, last_row) = place_of(rank - 1, starts_swapped)
  expect (column - last_column).abs() + (row - last_row).abs() == 1
}
