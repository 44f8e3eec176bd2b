# spherecells
Cell numbers for keeping places in an ordinary sorted table. They work as well at the poles and the date line as anywhere else.

The globe is projected onto the six faces of a cube, and each face is quartered again and again, from level 0 (a whole face) to level 29 (about 2 cm across). Store each place under its cell's number. To find the places in a circle, a box or a polygon, cover that shape with a few cells and scan their ranges of numbers. If your store can't scan, see [Stores that can't scan a range](#stores-that-cant-scan-a-range).

Add the package with `stet add DIR geo/spherecells`, where DIR is this folder.

```stet
import geo/spherecells { BoundingBox, Cell, Circle, Covering, Polygon, Position, Shape }

const table_level = 29  // Use the same level to store and to search.

data Row { id: Int, name: Text, position: Position }

// One scan serves all three shapes.
fn search(rows: [Row], shape: any Shape) -> List<Text> {
  var names = List<Text>()
  for range in Covering.of(shape, budget: 20, finest_level: table_level).ranges() {
    // In SQL, this is WHERE id BETWEEN first AND last.
    for row in rows.filter(row => range.first <= row.id <= range.last) {
      // A covering is larger than its shape, so check what you find unless it's marked as inside.
      if range.is_inside or shape.contains(row.position) { names.push(row.name) }
    }
  }

  names
}

fn main() {
  louvre = Position(48.8606, 2.3376)  // Latitude and longitude, in degrees.
  rows = [Row { id: Cell.at(louvre, table_level).id, name: "Louvre", position: louvre }]

  circle = Circle(Position(48.8566, 2.3522), 5000.0)  // The radius is in meters.
  Console.print("Within 5 km: {search(rows, circle)}")

  view = BoundingBox(south: 48.85, west: 2.33, north: 48.87, east: 2.36)
  Console.print("On the map: {search(rows, view)}")

  zone = Polygon([[Position(48.85, 2.32), Position(48.85, 2.36), Position(48.88, 2.34)]])
  Console.print("In the zone: {search(rows, zone)}")
}
```

`finest_level` is the level at which your table is stored. For a table of mixed levels, pass the coarsest. **A level finer than the table's still loses places,** and can take some outside the shape for inside. The package never sees your table, so it can't tell. A coarser level is safe, but can leave more rows to check.

`finest_level` has no default, so a program that leaves it out doesn't build. If the compiler says that `Covering` or `Covering.of` "takes 3 arguments, but this call passes 2", add your table's level. Calls that used to leave it out got 29.

demo/main.stet stores and searches a table of towns. Build it with `stet build demo/main.stet -o tmp/demo`, and run tmp/demo.

## Calls
| Call | What it gives |
|-|-|
| `Position(latitude, longitude)` | A place. It fails for a latitude beyond 90 degrees or a number that isn't finite. Longitudes wrap around. |
| `position.distance_to(other)` | Meters along the ground |
| `Cell.at(position, level)` | The position's cell, by default at the finest level |
| `cell.id`, `Cell.from_id(id)` | A cell's number, which is a positive Int, and the cell back again, or none |
| `Cell.of_face(face)`, `cell.face()`, `cell.level()` | Faces 0 to 5 are centered on longitude 0, 90° east, the North Pole, 180°, 90° west and the South Pole |
| `cell.parent()`, `cell.ancestor(level)`, `cell.children()` | The cells above and below, or none if there aren't any |
| `cell.neighbors()`, `cell.neighbor(side)` | The cells at the same level across each edge, on whatever face. A side is named as its face sees it, and not by the compass. |
| `cell.first_id()`, `cell.last_id()` | The range of the numbers of the cell and all the cells inside it |
| `cell.contains(other)`, `cell.overlaps(other)` | How two cells nest |
| `cell.center()`, `cell.corners()` | Where the cell is. Its edges are arcs of great circles. |
| `Circle(center, radius)` | A circle of any size from a point to the whole globe. It fails for a radius that's negative or NaN. |
| `BoundingBox(south, west, north, east)` | A box, in degrees. It fails with a `BoxError` if south is above north, a latitude is beyond 90, or a number isn't finite. |
| `Polygon(rings)` | A polygon, from one or more lists of positions. It fails with a `PolygonError`, as below. |
| `shape.contains(position)` | Whether a place is in a circle, a box or a polygon. A circle's rim and a box's sides count. |
| `shape.relation_to(cell)` | `:inside`, `:outside` or `:partial`. It errs only toward `:partial`, and only within a micrometer of the border. |
| `Covering.of(shape, budget, finest_level)` | At most `budget` cells that cover the shape. None is finer than `finest_level`, which is your table's level. |
| `Covering(circle, budget, finest_level)` | The same, for a circle only |
| `Covering.between(shape, budget, coarsest_level, finest_level)` | A covering with no cell coarser than `coarsest_level`. It fails with a `CoveringError`, as below. |
| `covering.cells` | Each `cell` in the order of their numbers, with its mark `is_inside` |
| `covering.ranges()` | The same as ranges of numbers, joined where they follow one another and are marked alike |

A `Level` is from 0 to 29, a `Face` is from 0 to 5, and a `Budget` is 6 or more. Passing anything else panics, so check a number from outside with `Level.of(n)` or `Budget.of(n)`.

The globe is a sphere of the Earth's mean radius (`earth_radius`, 6,371,008.8 m), so distances can differ from the real Earth's by about half a percent. The projection and the Hilbert curve are those of Google's S2, and a cell's number is a quarter of its number there. A position that's right on an edge may get the cell on the other side of it from S2's.

At level 29, and for a radius of a meter or more, a circle's covering has on average under 2.5 times its area with a budget of 6, about 1.4 times with 20, and 1.1 times with 100. In bench/main.stet on one machine, a position's cell took 70 ns, a circle's covering of 8 cells 9 µs, and one of a million cells 0.9 s and 45 MB. A covering of 8 cells took 200 µs for a box, and 80 µs for a triangle.

## Stores that can't scan a range
In a cache or a search index, file each place under its cells at a few levels. Then cover the shape with `Covering.between`, which keeps to those levels, and look up each cell by its exact number.

```stet
import geo/spherecells { Cell, Circle, Covering, Position, Shape }

// Use the same levels to file and to search.
const coarsest_level = 13
const finest_level = 16

data Place { name: Text, position: Position }

type Index = Map<Int, List<Place>>

fn file(edit index: Index, place: Place) {
  for level in coarsest_level..=finest_level {
    index.get_or_insert(Cell.at(place.position, level).id, []).push(place)
  }
}

fn search(index: Index, shape: any Shape) -> List<Text> {
  // This fails with `:over_budget` if the shape touches more than 500 cells of level 13.
  covering = Covering.between(shape, budget: 500, coarsest_level, finest_level)

  var names = List<Text>()
  for covered in covering.cells {
    places = index.get(covered.cell.id) else continue
    for place in places {
      if covered.is_inside or shape.contains(place.position) { names.push(place.name) }
    }
  }

  names
}

fn main() {
  var index: Index = Map()
  file(edit index, Place { name: "Louvre", position: Position(48.8606, 2.3376) })

  circle = Circle(Position(48.8566, 2.3522), 5000.0)
  Console.print("Within 5 km: {search(index, circle)}")
}
```

**File each place at every level from the coarsest to the finest.** A covering can have cells at any of them, so skipping one loses places, and the package can't tell. Both levels are from 0 to 29, and they may be equal, for an index that has only one.

In place of a coarser cell come the cells within it, less any that are outside the shape. A cell that's inside the shape is split down to the coarsest level, and no further. Marks, order and ranges mean what they do in any covering. To leave the coarsest level out, call `Covering.of`, which gives the same covering as a level of 0 does, and can't fail.

| `CoveringError` | When |
|-|-|
| `:levels_reversed(coarsest_level, finest_level)` | The coarsest level is finer than the finest |
| `:over_budget(budget, coarsest_level)` | The shape touches more cells of the coarsest level than the budget |

**The budget and the coarsest level limit how large a shape you can search.** The circle above touches 109 cells of level 13, 381 of level 14 and 5,644 of level 16, and twice the radius takes about four times as many. If asking fails with `:over_budget`, raise the budget, search a smaller shape, or file at coarser levels too.

The search gives up as soon as it's over the budget, so a refusal's time and memory go by the budget, and not by the shape's size. A budget of `Int.max_value()` never refuses, so a large shape at a fine level can run out of memory. At level 23, that circle has 90 million cells, which took 4.5 s and 770 MB.

## Boxes
A box's sides follow parallels and meridians, and it may be as thin as a line or a point. It runs eastward from its west side, so `BoundingBox(-20.0, 177.0, -16.0, -178.0)` crosses the date line. Longitudes wrap, but if east minus west is 360 or more, the box has every longitude, and its sides read back as -180 and 180. If it comes to -360, as from 350.1 to -9.9, the box is just that meridian, and contains the places on it that are written with either longitude. A box that reaches a pole contains that pole.

## Polygons
An edge is the shorter arc of a great circle, and a ring's last corner joins its first. A corner that's repeated at once, or a last one that repeats the first, counts once. A ring encloses the smaller of its two sides, whichever way it runs, and may cross the date line or go around or through a pole. A place is in the polygon if an odd number of rings enclose it, so a ring inside another is a hole, and one beside it is an island.

Two corners that follow one another may be **within a tenth of a micrometer,** so a ring needn't close exactly. They count as one of the three corners that a ring needs, and another ring may meet it at either. Each edge still runs between the corners that you gave. So more than a micrometer from the border, the answers are those of the ring with either one, except beside an edge of over about 168 degrees, whose middle moves much further than its ends. Three different corners that close in a row are refused, and so are two that are from 0.12 to 0.64 micrometers apart.

**A long edge bends away from a parallel,** toward the nearer pole. The edge from (40, -60) to (40, 60) reaches latitude 59. So the polygon with the corners of the box (40, -60, 60, 60) contains (65, 0) and not (45, 0), which is the opposite of the box. Use a box for a map's view, and add corners along a border that should follow a parallel.

**A mask of the world turns inside out,** and doesn't fail. Edges take the shorter way, so the ring (-85, -179.9), (85, -179.9), (85, 179.9), (-85, 179.9) is a sliver at the date line. Add a zone's ring as a hole, and you get that zone and the sliver, and not everywhere else. No ring can enclose more than half the globe. To tell whether a place is outside a zone, make a polygon of just the zone, and ask `not zone.contains(place)`. To search for such places, go through the whole table, since most of them aren't in the zone's covering.

A place right on an edge or a corner may be in or out. But where polygons divide an area between them, listing the same corners along each shared border, each place within the area is in exactly one.

| `PolygonError` | When |
|-|-|
| `:no_rings` | The list of rings is empty |
| `:too_few_corners(ring)` | A ring has fewer than three corners |
| `:comes_back(first, again)` | A ring comes back to one of its corners |
| `:opposite_points(edge)` | An edge's ends are within a meter of opposite |
| `:edges_cross(one, other)` | Two edges cross, in one ring or two |
| `:edges_touch(one, other)` | Two edges touch, to within 0.64 micrometers, other than at one corner that both list. Rings can't share an edge. |
| `:half_the_globe(ring)` | A ring encloses half the globe, to within a millionth of that |

An `Edge` runs `from` one `Corner` `to` another, and a `Corner` has the `ring` and the `index` at which you gave it, counted from 0, and its `position`. The failure prints as, for instance, "ring 0's edge from corner 1 (0, 2) to corner 2 (2, 2) crosses ring 1's edge from corner 0 (1, 1) to corner 1 (1, 3)".

There's no limit on rings or corners. In test/long_borders.sh, making a border of 100,000 corners, asking it of 90,601 places and covering it with 1,000 cells took 0.3 s and 125 MB. A cog, a star, a spiral or thin strips with as many corners take about as long, and up to 150 MB. `contains` took 1 or 2 µs on average, for places near such a border or far from it, wherever its rings start. Rings that all meet at one corner take time by the square of their number, and 3,000 of them took just over a second to make. Asking about that very corner looks at them all.

## What's proved
- `Position` and `Circle` refuse just the numbers that the table above says. A position keeps its latitude, and away from the poles it keeps a longitude that needn't wrap. A pole's longitude is 0, and equal positions are the same to the bit, so they have the same cells.
- `BoundingBox` refuses just the numbers that the table says. It keeps its latitudes, and its longitudes if neither needs to wrap, and it runs from -180 to 180 if it's 360 wide or more. It contains just the places between its sides, and a pole that it reaches. Wrapping its longitudes is only tested.
- Of a polygon's geometry, only the arithmetic for a single arc is proved, on points that are rounded to about a nanometer. A place is on just one side of the arc, even if it's right on it. Neither that side, nor whether the arc lies between two places, depends on which way the arc runs. **Which places a polygon contains is only tested,** and so is how polygons share a border.
- A circle's `relation_to` goes by figures that come from that circle's own center and radius. That its answers are right is only tested.
- A position has exactly one cell at each level, and that cell's parent is the position's cell at the level above.
- A position is within the edges of the level 29 cell that `Cell.at` gives it, give or take a tenth of a micrometer. That's proved of its direction from the globe's center. Turning degrees into that direction, and corners back into degrees, is only tested.
- Each cell has one number. A cell's range holds the numbers of just itself and the cells inside it, and its four children divide it between them.
- A cell's center is a corner of each of its children. The center of a level 29 cell, which has none, is only tested.
- A cell has four different neighbors at its level. Each shares an edge with it on the cube, and has it as a neighbor. That their corners meet on the ground is only tested.
- `Cell.at`, `Cell.from_id`, `parent`, `ancestor`, `children`, `neighbors`, `Circle`, `BoundingBox`, a box's or a polygon's `contains`, each shape's `relation_to`, `Covering`, `Covering.of`, `Covering.between` and `ranges` never panic on arguments of the right types. That leaves out running out of memory, which a huge budget can do.

These hold of a covering of a circle, a box or a polygon. They take the shape's `relation_to` at its word, and the next section says what follows for places.
- The search for a covering ends. The covering keeps to its budget and its finest level, and no two of its cells overlap.
- A covering from `Covering.between` has no cell coarser than its coarsest level, and has a finer one only where `relation_to` calls that cell's parent partial. With a coarsest level of 0, it's the covering that `Covering.of` gives.
- `Covering.between` fails with `:levels_reversed`, and both levels, just when the coarsest is finer than the finest. Otherwise it fails only if the cells of the coarsest level that `relation_to` doesn't call outside are more than the budget. The two numbers in `:over_budget` are only tested.
- A covering leaves out only what's in a cell that `relation_to` calls outside, and marks just those of its cells that `relation_to` calls inside.
- A covering's ranges are in order and don't overlap. A cell at its finest level, or a finer one, has its number in a range just if it's in one of the covering's cells, and the two have the same mark.

### Proved from one assumption
The assumption is that `relation_to` never calls one of a place's cells outside if the shape `contains` the place, or inside if it doesn't. That's `cells_agree` in src/shape.stet, and **it's only tested.** From it, src/covering/ proves the rules below, for circles, boxes and polygons.

With a covering from `Covering.of` or `Covering`, and a place that's stored at its `finest_level` or a finer one:
- If the shape contains the place, its cell is in one of the covering's cells.
- If its cell is in one that's marked as inside, the shape contains it.
- A scan like the first example's finds it exactly once if it's in the shape, and otherwise doesn't find it.

With a covering from `Covering.between`, and a place that's filed at every level from its coarsest to its finest:
- Lookups like the second example's find the place exactly once if it's in the shape, and otherwise don't find it.

## What's only tested
The prover can't follow sines and cosines. So that part of the geometry is tested against separate, plain formulas, most of all at the poles, the date line, the cube's folds and the shape's border.
- The assumption above, for each shape, with places that are on its border and a cell's edge at once, and with places and rims that are one float off.
- That `relation_to` errs only toward `:partial`, and only within a micrometer of the border.
- Which places a polygon contains, which polygons are refused, and that a failure names the right corners. tests/drawn_polygons.tests checks those against exact drawings on a flat sheet, at any size and anywhere on the globe.
- That polygons which divide an area have each place in exactly one, and that no answer depends on where a ring starts, which way it runs or the order of the rings. tests/close_corners.tests tries those with corners that are a rounding error apart.
- That a box is one meridian if east minus west is -360.
- That a border of 100,000 corners takes under 10 seconds to make, ask and cover. test/long_borders.sh tries some fixed ones, and draws eight awkward kinds, with places all over the globe.
- That distances are right, and so is `circle.contains`. That a longitude wraps without rounding, so that a place on the date line has one cell however it's written.
- That stored numbers keep matching. tests/stored_keys.tests pins those of 38 places on edges and of every place at whole degrees, and pins 1,296 crossings of edges to the last bit. The numbers match S2's at nine other places.
- How closely a covering fits, and that one with no coarsest level never splits a cell that's really inside a circle.
- That with no limit on the budget, every cell on the border is split down to the finest level. tests/lookups.tests checks that against a plain model, and searches real indexes for all three shapes.

The compiler is what refuses a call to `Covering` with no level. test/level_is_required.sh tries one, and fails if it builds.

## What's checked at run time
A position's degrees are checked to be in range once they've been wrapped or worked out, in `Position`, `center` and `corners`. What's proved of those three calls is about the ones that return. Only a bug could make the check fail, and tests try the inputs at their limits. Even so, a program that says `must not panic` can't be released if it makes those calls. Nor can one that makes a covering, since that check finds the search's calls of `panic`, though they're proved never to be reached.

Making a polygon isn't proved never to panic either. Its indexes are checked as it runs.
