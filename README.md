# spherecells
This package lets you keep places in an ordinary sorted table, and find the ones that are in a circle, a box or a polygon. It works as well at the poles and the date line as anywhere else.

It projects the globe onto the six faces of a cube, and quarters each face again and again into *cells*, from level 0 (a whole face) to level 29 (about 2 cm across). Each cell has a number, and the cells inside it have their numbers in one range.

## Store places and search them
Add the package with `stet add DIR geo/spherecells`, where DIR is this folder.

1. Store each place under the number of its cell.
2. To search, ask for a *covering*, which is a few cells that take in all of your shape. Your *budget* is the most cells that it may have, and a larger one usually fits closer.
3. Scan each of the covering's ranges. A covering is larger than its shape, so check each place that you find, unless its range is marked as inside.

```stet
import geo/spherecells { BoundingBox, Cell, Circle, Covering, Polygon, Position, Shape }

const table_level = 29  // Use the same level to store and to search.

data Row { id: Int, name: Text, position: Position }

fn row_for(name: Text, latitude: F64, longitude: F64) -> Row {
  position = Position(latitude, longitude)
  Row { id: Cell.at(position, table_level).id, name, position }
}

fn search(rows: [Row], shape: any Shape) -> Text {
  var names = List<Text>()
  for range in Covering.of(shape, budget: 20, finest_level: table_level).ranges() {
    // In SQL, this is WHERE id BETWEEN first AND last.
    for row in rows.filter(row => range.first <= row.id <= range.last) {
      if range.is_inside or shape.contains(row.position) { names.push(row.name) }
    }
  }

  names.sorted().join(", ")
}

fn main() {
  rows = [
    row_for("Louvre", 48.8606, 2.3376),
    row_for("Eiffel Tower", 48.8584, 2.2945),
    row_for("Versailles", 48.8049, 2.1204),
  ]

  circle = Circle(Position(48.8566, 2.3522), 5000.0)  // The radius is in meters.
  Console.print("Within 5 km: {search(rows, circle)}")

  view = BoundingBox(south: 48.85, west: 2.33, north: 48.87, east: 2.36)
  Console.print("On the map: {search(rows, view)}")

  zone = Polygon([[Position(48.78, 2.1), Position(48.78, 2.3), Position(48.9, 2.1)]])
  Console.print("In the zone: {search(rows, zone)}")
}
```

It prints:

```text
Within 5 km: Eiffel Tower, Louvre
On the map: Louvre
In the zone: Versailles
```

`finest_level` has no default. Pass the level at which your table is stored, or the coarsest if it mixes levels. **A level finer than the table's loses places,** and can take some outside the shape for inside. The package never sees your table, so it can't tell. A coarser level is safe, but can leave more rows to check.

A `Level` is from 0 to 29, a `Face` is from 0 to 5, and a `Budget` is 6 or more. **Passing anything else panics,** so check a number from outside with `Level.of(n)` or `Budget.of(n)`.

## Shapes
A `Position(latitude, longitude)` is in degrees, and its longitude wraps around. It fails for a latitude beyond 90, or a number that isn't finite. The globe is a sphere whose `earth_radius` is 6,371,008.8 m, so distances can be off by about half a percent.

A `Circle(center, radius)` can be anything from a point to the whole globe, and contains its rim. It fails for a radius that's negative or NaN.

A `BoundingBox(south, west, north, east)` follows parallels and meridians, and may be a line or a point. It contains its sides, and any pole that it reaches. It runs eastward, so `BoundingBox(-20.0, 177.0, -16.0, -178.0)` crosses the date line. If east minus west is 360 or more, it has every longitude, and if that's -360, it's just one meridian. It fails if south is above north, a latitude is beyond 90, or a number isn't finite.

A `Polygon(rings)` takes one or more lists of corners. Each edge is the shorter arc of a great circle, and a ring's last corner joins its first. A ring encloses the smaller of its two sides, whichever way it runs, and may cross the date line or go around or through a pole. A place is in the polygon if an odd number of rings enclose it, so a ring inside another is a hole. A place right on the border may be in or out, but where polygons divide an area, listing the same corners along each shared border, each place is in exactly one.

**A border that's cut at the date line is refused,** though map files often give it that way. Take out the edges along the cut:
- Join the two halves into one ring. The rings (0, 179), (0, 180), (1, 180), (1, 179) and (0, -180), (0, -179), (1, -179), (1, -180) fail, since their edges touch. Pass the one ring (0, 179), (0, -179), (1, -179), (1, 179) instead.
- Around a pole, drop the corners that run to the pole and back. The ring (-70, -180), (-70, -90), (-70, 0), (-70, 90), (-70, 180), (-90, 180), (-90, -180) fails, since it comes back to its first corner. Pass just the first four.

**A long edge bends away from a parallel,** toward the nearer pole. The edge from (40, -60) to (40, 60) reaches latitude 59. Use a box for a map's view, and add corners along a border that should follow a parallel.

**A mask of the world turns inside out,** and doesn't fail. Edges take the shorter way, so the ring (-85, -179.9), (85, -179.9), (85, 179.9), (-85, 179.9) is a sliver at the date line, and a hole in it becomes an island. To find what's outside a zone, go through the whole table, and ask `not zone.contains(place)`.

## Stores that can't scan a range
In a cache or a search index, file each place under its cells at a few levels. Then cover the shape with `Covering.between`, which keeps to those levels, and look up each cell by its number.

```stet
import geo/spherecells { Cell, Circle, Covering, Position }

// Use the same levels to file and to search. They may be equal.
const coarsest_level = 13
const finest_level = 16

data Place { name: Text, position: Position }

fn main() {
  var index = Map<Int, List<Place>>()
  louvre = Place { name: "Louvre", position: Position(48.8606, 2.3376) }
  for level in coarsest_level..=finest_level {
    index.get_or_insert(Cell.at(louvre.position, level).id, []).push(louvre)
  }

  circle = Circle(Position(48.8566, 2.3522), 5000.0)
  for covered in Covering.between(circle, budget: 500, coarsest_level, finest_level).cells {
    places = index.get(covered.cell.id) else continue
    for place in places {
      if covered.is_inside or circle.contains(place.position) { Console.print(place.name) }
    }
  }
}
```

It prints:

```text
Louvre
```

**File each place at every level from the coarsest to the finest.** Skipping one loses places, and the package can't tell.

**The budget and the coarsest level limit how large a shape you can search.** The call fails with `:over_budget` if the shape touches more cells of the coarsest level than the budget. Above, a radius of 11 km works and one of 12 km fails. Then raise the budget, search a smaller shape, or file at coarser levels too. The call also fails, with `:levels_reversed`, if the coarsest level is finer than the finest.

## What's proved, and what's only tested
**A search is proved right from one assumption,** which is that a shape's `relation_to` never calls one of a place's cells outside if the shape contains the place, or inside if it doesn't. The prover can't follow sines and cosines, so **the assumption is only tested,** for each shape. It's `cells_agree` in src/shape.stet. Given that, for a circle, a box or a polygon:
- A scan like the first example's finds a place exactly once if it's in the shape, and otherwise doesn't find it. The place has to be stored at `finest_level` or a finer one.
- So do lookups like the second example's, if the place is filed at every level.

These are proved without that assumption:
- A position has exactly one cell at each level, and that cell's parent is its cell at the level above. Its direction from the globe's center is within its level 29 cell, give or take a tenth of a micrometer.
- Each cell has one number, and its range holds just itself and the cells inside it. Its children divide that range, and meet at its center.
- A cell has four different neighbors. Each shares an edge with it on the cube, and has it as a neighbor.
- The search for a covering of any of the three shapes ends. The covering keeps to its budget and its levels, and never overlaps itself. It leaves out only what's in a cell that `relation_to` calls outside, and marks just those of its cells that it calls inside. Its ranges are in order, don't overlap, and have the marks of their cells.
- `Covering.between` fails only for the two reasons above, where a shape touches any cell that `relation_to` doesn't call outside. With a coarsest level of 0, it gives what `Covering.of` does.
- `Position`, `Circle` and `BoundingBox` refuse just the numbers that this page says. A box contains just the places between its sides, and a pole that it reaches.
- `Cell.at`, `Cell.from_id`, `parent`, `ancestor`, `children`, `neighbors`, `Circle`, `BoundingBox`, a box's or a polygon's `contains`, `relation_to`, `ranges` and the calls that make a covering never panic on arguments of the right types, unless memory runs out.

The rest is only tested, mostly against separate, plain formulas:
- **Which places a polygon contains is only tested,** since just the arithmetic for a single arc is proved. So are which polygons are refused, which corners a failure names, how polygons share a border, and that it doesn't matter how the rings are ordered or written.
- Tests check distances, a circle's `contains`, the wrapping of a position's or a box's longitudes, and turning degrees into a direction and back.
- They check that `relation_to` errs only toward `:partial`, and only within a micrometer of the border.
- They pin the numbers that places get, even on the edges of cells, so that stored keys keep matching.
- They check how closely a covering fits, the numbers in `:over_budget`, and that a border of 100,000 corners takes under 10 seconds.

`Position`, `center` and `corners` check their own results on every call, and making a polygon checks its indexes as it runs. Only a bug could make those checks panic. Even so, a program that says `must not panic` can't be released if it makes those calls, or makes a covering.

## Other calls
| Call | What it gives |
|-|-|
| `position.distance_to(other)` | Meters along the ground |
| `Cell.at(position)`, `Cell.from_id(id)` | A position's cell at level 29, and the cell with a number, or none |
| `Cell.of_face(face)`, `cell.face()`, `cell.level()` | Faces 0 to 5 are centered on longitude 0, 90° east, the North Pole, 180°, 90° west and the South Pole |
| `cell.parent()`, `cell.ancestor(level)`, `cell.children()` | The cells above and below, or none |
| `cell.neighbors()`, `cell.neighbor(side)` | The cells across its edges, on whatever face. A side is named as its face sees it, and not by the compass. |
| `cell.first_id()`, `cell.last_id()` | The range of the cell and all the cells inside it |
| `cell.contains(other)`, `cell.overlaps(other)` | How two cells nest |
| `cell.center()`, `cell.corners()` | Where the cell is. Its edges are arcs of great circles. |
| `shape.relation_to(cell)` | `:inside`, `:outside` or `:partial` |
| `Covering(circle, budget, finest_level)` | `Covering.of`, for a circle only |

A cell's number is a positive Int, and is a quarter of its number in Google's S2. A position that's right on an edge may get the cell on the other side from S2's.

demo/main.stet is a longer example. NOTES.md has the finest points, and AGENTS.md says how to change the package.

## Why a polygon is refused
| `PolygonError` | When |
|-|-|
| `:no_rings` | The list of rings is empty. |
| `:too_few_corners(ring)` | A ring has fewer than three corners. |
| `:comes_back(first, again)` | A ring comes back to one of its corners. |
| `:opposite_points(edge)` | An edge's ends are within a meter of opposite. |
| `:edges_cross(one, other)` | Two edges cross, in one ring or two. |
| `:edges_touch(one, other)` | Two edges come within 0.64 micrometers, other than at one corner that both list. So rings can't share an edge, and a hole can't have a corner in the middle of its outline's edge. |
| `:half_the_globe(ring)` | A ring encloses half the globe, to within a millionth of that. |

An `Edge` runs `from` one `Corner` `to` another. A `Corner` has its `position`, and the `ring` and `index` at which you gave it, counted from 0.

A corner that's repeated at once counts once, and so does a last one that repeats the first. So do two in a row that are within a tenth of a micrometer, though each edge still runs between the corners that you gave. Three different corners that close in a row are refused, and so are two that are from 0.12 to 0.64 micrometers apart.

## Time and memory
On one machine, a position's cell took about 80 ns. A covering of 8 cells took 9 µs for a circle, 70 µs for a triangle and 200 µs for a box. At level 29, and for a radius of a meter or more, a circle's covering averages under 2.5 times its area with a budget of 6, about 1.4 times with 20, and 1.1 times with 100.

A budget has no upper limit, and time and memory grow with it. A million cells took 0.9 s and 45 MB. **With a budget of `Int.max_value()`, a large shape can run out of memory.** A refusal for `:over_budget` costs only as much as the budget allows, however large the shape is.

There's no limit on rings or corners. A border of 100,000 corners takes up to about a second and 150 MB to make, and `contains` then takes a few microseconds. Rings that all meet at one corner take time by the square of their number, which is about a second for 3,000, and asking about that very corner looks at them all.
