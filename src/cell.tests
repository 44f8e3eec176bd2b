import ./samples { Descent, all_cells, children_of }

expect Cell.of_face(0).id == 0x0400_0000_0000_0000
expect Cell.of_face(0).first_id() == 1
expect Cell.of_face(5).last_id() == 0x2fff_ffff_ffff_ffff
expect Cell.of_face(3).parent() is none
expect "{Cell.of_face(3)}" == "3/"
expect "{Descent { face: 2, level: 4, turns: 0b11_01_11_00 }.cell()}" == "2/0313"

test "a number that no cell has is refused" {
  id = each(0, -1, 2, 8, 1 << 59, 1 << 60, 1 << 61, (6 << 59) + 1, Int.min_value(), Int.max_value())
  expect Cell.from_id(id) is none
}

test "a number is a cell's only if its last 1 marks a level, on one of the six faces" {
  for face in 0..8 {
    for zeros in 0..=59 {
      id = (face << 59) | (1 << zeros)
      expect (Cell.from_id(id) is not none) == (face < 6 and zeros % 2 == 0)
    }
  }
}

test "a cell reads back from its number" (descent: Descent) {
  cell = descent.cell()
  expect Cell.from_id(cell.id) == cell
  expect cell.face() == descent.face and cell.level() == descent.level
}

test "a cell is the parent of its children" (descent: Descent) {
  cell = descent.cell()
  if cell.level() == max_level {
    expect cell.children() is none
    return
  }

  for child in children_of(cell) {
    expect child.parent() == cell
    expect child.ancestor(cell.level()) == cell and cell.ancestor(child.level()) is none
  }
}

test "a cell contains those whose way down passes through it" {
  cells = all_cells(0) + all_cells(1) + all_cells(2)
  for a in cells {
    for b in cells {
      expect a.contains(b) == "{b}".starts_with("{a}")
      expect a.overlaps(b) == ("{b}".starts_with("{a}") or "{a}".starts_with("{b}"))
    }
  }
}

test "cells sort by their numbers, and can be keys" {
  cells = all_cells(3)
  expect cells.reversed().sorted() == cells
  expect Set.of(cells).size == 6 * 64
}

test "a cell reads back from its square" (descent: Descent) {
  cell = descent.cell()
  expect Cell.of_square(cell.square()) == cell
}

test "a cell's children are the quarters of its square" (descent: Descent) {
  whole = descent.cell().square()
  children = descent.cell().children() else return
  places = children.map(child => (child.square().column, child.square().row)).sorted()
  (x, y) = (2 * whole.column, 2 * whole.row)
  expect places == [(x, y), (x, y + 1), (x + 1, y), (x + 1, y + 1)]
}

test "a face's neighbors are the faces other than itself and its opposite" {
  face = each(0..6)
  expected = [0, 1, 2, 3, 4, 5].filter(other => other % 3 != face % 3)
  expect Cell.of_face(face).neighbors().map(cell => Int(cell.face())).sorted() == expected
}

fn expect_mutual_neighbors(cell: Cell) {
  neighbors = cell.neighbors()
  expect Set.of(neighbors).size == 4 and not neighbors.has(cell)
  for neighbor in neighbors {
    expect neighbor.level() == cell.level() and neighbor.neighbors().has(cell)
  }
}

test "a cell has four neighbors that have it as theirs" (descent: Descent) {
  expect_mutual_neighbors(descent.cell())
}

test "so do the cells at the cube's edges and corners, at every level" {
  for level in 0..=max_level {
    last = (1 << level) - 1
    for face in 0..6 {
      for column in [0, last / 3, last] {
        for row in [0, last / 3, last] {
          expect_mutual_neighbors(Cell.of_square(Square { face, level, column, row }))
        }
      }
    }
  }
}

test "cells that follow one another are neighbors, even from one face to the next" {
  cells = all_cells(each(0..=4))
  for at, cell in cells { expect cell.neighbors().has(cells[(at + 1) % cells.size]) }
}

test "a child is followed by the next child, and the last by whatever follows its parent" (
  descent: Descent,
) {
  cell = descent.cell()
  [a, b, c, d] = cell.children() else return
  expect a.following() == b and b.following() == c and c.following() == d
  expect d.following() == cell.following()
}

test "a face is followed by the next face, and the last by nothing" {
  for face in 0..5 {
    expect Cell.of_face(face).following() == Cell.of_face(face + 1)
  }

  expect Cell.of_face(5).following() is none
}
