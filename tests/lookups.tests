// Searches indexes that can only look up an exact number.
import random
import spherecells {
  Cell, CoveredCell, Covering, Level, Polygon, Position, Relation, Shape, max_level,
}

import ../src/samples { all_cells, children_of }
import ./helpers/drawings { Sheet }
import ./helpers/places { manhattan }
import ./helpers/scenes { Scene, draw_scene }
import ./helpers/sorted_table { numbers_within }

data Levels { coarsest: Level, finest: Level } where coarsest <= finest

// Files each place at every level, and returns the indexes in `places` of those that a search
// finds.
fn look_up(places: [Position], levels: Levels, shape: any Shape, covering: Covering) -> List<Int> {
  var index = Map<Int, List<Int>>(), found = List<Int>()
  for number, place in places {
    for level in levels.coarsest..=levels.finest {
      index.get_or_insert(Cell.at(place, level).id, []).push(number)
    }
  }

  for covered in covering.cells {
    numbers = index.get(covered.cell.id) else continue
    found.extend(numbers.filter(number => covered.is_inside or shape.contains(places[number])))
  }

  found.sorted()
}

// A plain model of the part of a covering that's within `cell`, if there's no budget.
fn plain_cells(shape: any Shape, levels: Levels, cell: Cell) -> List<CoveredCell> {
  match shape.relation_to(cell) {
    :outside => []
    :inside if cell.level() >= levels.coarsest => [CoveredCell { cell, is_inside: true }]
    :partial if cell.level() == levels.finest => [CoveredCell { cell, is_inside: false }]
    else => children_of(cell).flat_map(child => plain_cells(shape, levels, child))
  }
}

fn plain_covering(shape: any Shape, levels: Levels) -> List<CoveredCell> {
  all_cells(0).flat_map(face => plain_cells(shape, levels, face))
}

// Goes by the shape's size, so that the model has at most a few hundred cells to list.
fn levels_for(shape: any Shape, edit rng: random.Rng) -> Levels {
  rough = Covering.of(shape, 6, max_level).cells.map(covered => covered.cell.level())
  finest = min((rough.min() else panic("no shape is empty")) + rng.below(4), max_level)
  Levels { coarsest: max(finest - rng.below(4), 0), finest }
}

// Tries budgets from one that's just too small to one with no limit.
fn expect_just_the_shape(shape: any Shape, places: [Position], edit rng: random.Rng) {
  levels = levels_for(shape, edit rng)
  Levels { coarsest, finest } = levels
  expect Covering.between(shape, Int.max_value(), coarsest, finest).cells
    == plain_covering(shape, levels)
  expect Covering.between(shape, 20, 0, finest).cells == Covering.of(shape, 20, finest).cells

  needed = plain_covering(shape, Levels { coarsest, finest: coarsest }).size
  if needed > 6 {
    expect Covering.between(shape, needed - 1, coarsest, finest) fails :over_budget(_, _)
  }

  inside = numbers_within(shape, places)
  for spare in [0, 2, 40] {
    budget = max(needed, 6) + spare
    covering = Covering.between(shape, budget, coarsest, finest)
    expect covering.cells.size <= budget
    expect covering.cells.all(covered => coarsest <= covered.cell.level() <= finest)
    expect look_up(places, levels, shape, covering) == inside
  }
}

test "lookups find each place in a shape once, and no other" (sheet: Sheet, seed: u64) {
  var rng = random.new(seed)
  Scene { places, circle, box, rings } = draw_scene(sheet, edit rng)
  expect_just_the_shape(circle, places, edit rng)
  expect_just_the_shape(box, places, edit rng)
  expect_just_the_shape(Polygon(rings), places, edit rng)
}

test "an index of one level finds what's in a zone and on its island, and not what's in its park" {
  places = [
    Position(40.758, -73.9855),
    Position(40.689, -74.019),
    Position(40.781, -73.966),
    Position(40.744, -74.032),
  ]
  zone = Polygon(manhattan())
  covering = Covering.between(zone, 500, 14, 14)
  expect look_up(places, Levels { coarsest: 14, finest: 14 }, zone, covering) == [0, 1]
}

// Face 0, with the other faces too close to tell until they're split.
data BlurredFace {}

BlurredFace is Shape {
  fn contains(self, position: Position) -> Bool { Cell.at(position).face() == 0 }

  fn relation_to(self, cell: Cell) -> Relation {
    if cell.face() == 0 { :inside } else if cell.level() == 0 { :partial } else { :outside }
  }
}

test "a coarser cell that turns out to be outside takes none of the budget" {
  covering = Covering.between(BlurredFace {}, 16, 2, 5)
  expect covering.cells.map(covered => covered.cell) == all_cells(2)[..16]
}
