// Covers circles with a large budget, and looks up many places in each covering.
import spherecells { Circle, Covering, Position, max_level }

import ../tests/helpers/checks { Wrong, checked_scan }

const budget = 200_000

fn check_circle(circle: Circle) { check_covering(circle, Covering(circle, budget, max_level)) }

// About half of the budget goes to the cells of the coarsest level.
fn check_coarsest_level() {
  (circle, coarsest_level) = (Circle(Position(35.26, 45.0), 7e6), 8)
  covering = Covering.between(circle, budget, coarsest_level, max_level)
  if covering.cells.any(covered => covered.cell.level() < coarsest_level) {
    fail Wrong { problem: "a cell is coarser than level {coarsest_level}" }
  }

  check_covering(circle, covering)
}

fn check_covering(circle: Circle, covering: Covering) {
  if not (budget - 3 <= covering.cells.size <= budget) {
    fail Wrong { problem: "a budget of {budget} gave {covering.cells.size} cells" }
  }

  // The corners of the covering's cells crowd around the rim, on both sides of it.
  corners = covering.cells.flat_map(covered => covered.cell.corners().list())
  _ = checked_scan(covering, circle, corners)
}

fn main() {
  check_circle(Circle(Position(90.0, 0.0), 5e3))
  check_circle(Circle(Position(35.26, 45.0), 5e6))
  check_circle(Circle(Position(-10.0, 180.0), 1.9e7))
  check_coarsest_level()
}
