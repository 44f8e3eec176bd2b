# spherecells
Cell numbers for keeping places in an ordinary sorted table. They work as well at the poles and the date line as anywhere else.

The globe is projected onto the six faces of a cube, and each face is quartered again and again, from level 0 (a whole face) to level 29 (about 2 cm across). Store each place under its cell's number. To find the places in a circle, cover the circle with a few cells and scan their ranges of numbers.

Add the package with `stet add DIR geo/spherecells`, where DIR is this folder.

```stet
import geo/spherecells { Cell, Circle, Covering, Position }

const table_level = 29  // Use the same level to store and to search.

fn main() {
  louvre = Position(48.8606, 2.3376)  // Latitude and longitude, in degrees.
  id = Cell.at(louvre, table_level).id  // This is the key to store.

  circle = Circle(Position(48.8566, 2.3522), 5000.0)  // The radius is in meters.
  for range in Covering(circle, budget: 20, finest_level: table_level).ranges() {
    // A covering is larger than its circle, so check what you find unless it's marked as inside.
    if range.first <= id <= range.last and (range.is_inside or circle.contains(louvre)) {
      Console.print("The Louvre is within 5 km, under the key {id}")
    }
  }
}
```

`finest_level` is the level at which your table is stored. For a table of mixed levels, pass the coarsest. **A level finer than the table's still loses places,** and can take some outside the circle for inside. The package never sees your table, so it can't tell. A coarser level is safe, but can leave more rows to check.

`finest_level` has no default, so a program that leaves it out doesn't build. If the compiler says that `Covering` "takes 3 arguments, but this call passes 2", add your table's level. Calls that used to leave it out got 29.

demo/main.stet stores and searches a table of towns. Build it with `stet build demo/main.stet -o tmp/demo`, and run tmp/demo.

## Calls
| Call | What it gives |
|-|-|
| `Position(latitude, longitude)` | A place. It fails for a latitude beyond 90 degrees or a number that isn't finite. Longitudes wrap around. |
| `position.distance_to(other)` | Meters along the ground |
| `Cell.at(position, level)` | The position's cell, by default at the finest level |
| `cell.id`, `Cell.from_id(id)` | A cell's number, which is a positive Int, and the cell back again, or none |
| `Cell.of_face(face)`, `cell.face()`, `cell.level()` | Faces 0 to 5 are centered on longitude 0, 90° east, the North Pole, 180°, 90° west and the South Pole |
| `cell.parent()`, `cell.ancestor(level)`, `cell.children()` | The cells above and below, or none if there aren't any |
| `cell.neighbors()`, `cell.neighbor(side)` | The cells at the same level across each edge, on whatever face. A side is named as its face sees it, and not by the compass. |
| `cell.first_id()`, `cell.last_id()` | The range of the numbers of the cell and all the cells inside it |
| `cell.contains(other)`, `cell.overlaps(other)` | How two cells nest |
| `cell.center()`, `cell.corners()` | Where the cell is. Its edges are arcs of great circles. |
| `Circle(center, radius)` | A circle of any size from a point to the whole globe. It fails for a radius that's negative or NaN. |
| `circle.contains(position)` | Whether a place is in the circle or on its rim |
| `circle.relation_to(cell)` | `:inside`, `:outside` or `:partial` |
| `Covering(circle, budget, finest_level)` | At most `budget` cells that cover the circle. None is finer than `finest_level`, which is your table's level. |
| `covering.cells` | Each `cell` in the order of their numbers, with its mark `is_inside` |
| `covering.ranges()` | The same as ranges of numbers, joined where they follow one another and are marked alike |

A `Level` is from 0 to 29, a `Face` is from 0 to 5, and a `Budget` is 6 or more. Passing anything else panics, so check a number from outside with `Level.of(n)` or `Budget.of(n)`.

The globe is a sphere of the Earth's mean radius (`earth_radius`, 6,371,008.8 m), so distances can differ from the real Earth's by about half a percent. The projection and the Hilbert curve are those of Google's S2, and a cell's number is a quarter of its number there. A position that's right on an edge may get the cell on the other side of it from S2's.

At level 29, and for a radius of a meter or more, a covering has on average under 2.5 times its circle's area with a budget of 6, about 1.4 times with 20, and 1.1 times with 100. In bench/main.stet on one machine, a position's cell took 70 ns, a covering of 8 cells 9 µs, and one of a million cells 0.9 s and 45 MB.

## What's proved
- `Position` and `Circle` refuse just the numbers that the table above says. A position keeps its latitude, and away from the poles it keeps a longitude that needn't wrap. A pole's longitude is 0, and equal positions are the same to the bit, so they have the same cells.
- The shape that `relation_to` judges by is always the one worked out from the circle's own center and radius. That it's worked out correctly is only tested.
- A position has exactly one cell at each level, and its parent is the position's cell at the level above.
- A position's unit vector passes within the edges of the level 29 cell that `Cell.at` gives it, give or take a tenth of a micrometer on the ground. Turning degrees into a unit vector, and corners back into degrees, is only tested.
- Each square of each face's grid has one number. A cell's range holds the numbers of just the squares inside it, and its four children divide it between them.
- A cell's center is a corner of each of its children. The center of a level 29 cell, which has none, is only tested.
- A cell has four different neighbors at its level. Each shares an edge with it on the cube, and has it as a neighbor. That their corners meet on the ground is only tested.
- The search for a covering ends. The covering keeps to its budget and its finest level, and no two of its cells overlap.
- A covering leaves out only what's in a cell that `relation_to` calls outside, and marks just those of its cells that `relation_to` calls inside.
- A covering's ranges are in order and don't overlap. Of the cells at its finest level or any finer one, they hold just those that the covering does, with the same marks.
- `Cell.at`, `Cell.from_id`, `parent`, `ancestor`, `children`, `neighbors`, `Circle`, `Covering` and `ranges` never panic on arguments of the right types. That leaves out running out of memory, which a huge budget can do.

### Proved from one assumption
The assumption is that `relation_to` never calls one of a place's cells outside if `circle.contains` the place, or inside if it doesn't. That's `Circle.cells_agree` in src/circle.stet, and **it's only tested.** For any circle and place that it's true of, with the place stored at the covering's `finest_level` or a finer one, src/covering_laws.stet proves these:
- If `circle.contains` the place, its cell is in one of the covering's cells.
- If its cell is in one that's marked as inside, `circle.contains` it.
- A scan like the example's finds it exactly once if it's in the circle, and otherwise doesn't find it.

## What's only tested
The prover can't follow sines and cosines. So that part of the geometry is tested against separate, plain formulas, most of all at the poles, the date line, the cube's folds and the circle's rim.
- The assumption above, with places that are on a rim and a cell's edge at once, and with rims that are one float nearer or farther.
- That `relation_to` errs only toward `:partial`, and only within a micrometer of the rim.
- That distances are right, and so is `circle.contains`. That a longitude wraps without rounding, so that a place on the date line has one cell however it's written.
- That stored numbers keep matching. tests/stored_keys.tests pins those of 38 places on edges and of every place at whole degrees, and pins 1,296 crossings of edges to the last bit. The numbers match S2's at nine other places.
- How closely a covering fits, and that it never splits a cell that's inside the circle.

The compiler is what refuses a call to `Covering` with no level. test/level_is_required.sh tries one, and fails if it builds.

## What's checked at run time
A position's degrees are checked to be in range once they've been wrapped or worked out, in `Position`, `center` and `corners`. What's proved of those three calls is about the ones that return. Only a bug could make the check fail, and tests try the inputs at their limits. Even so, a program that says `must not panic` can't be released if it makes those calls.
