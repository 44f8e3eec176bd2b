# Notes

## Open questions
- SPEC.md gives a circle's radius no unit. It's in meters along the ground, on a sphere of the Earth's mean radius.
- SPEC.md names no finest level. It's 29, where a cell is about 2 cm across, so that every cell's number is positive in a signed 64-bit column.
- Should `Covering` make its caller say at which level the table is stored? It assumes 29, so a caller who stores level 12 and leaves out `finest_level` silently misses places: the Louvre isn't found within 1,500 m of (48.8566, 2.3522). Requiring the argument would stop that, but would break today's callers.
- Must the numbers match S2's on the cube's folds? A tie between faces goes to the first axis here, and as far as we recall to the last there, which affects 8 places at whole degrees, such as (19, 45). Matching would break rule 8.
- Should a budget have an upper limit? It has none, and a covering takes memory in proportion. With `Int.max_value()`, a radius of 10 km gives 11 million cells in 210 MB, and a radius of 1,000 km would need about a hundred times that.
- Is a cell that touches the rim "wholly inside"? It's only marked if it clears the rim by 0.64 micrometers, so a covering of the northern half of the globe marks no cell along the equator. Marking those would let rounding break rule 7.

## Rules that must always hold
1. A position has exactly one cell at each level, however it's written, and that cell is inside its cell at the level above.
2. A cell has one number, and the cells inside it have the numbers in one range, so a scan of a sorted table finds them all and nothing else.
3. A cell has four different neighbors, each shares an edge with it, and each has it as a neighbor.
4. A covering never leaves out a place that's in the circle.
5. A covering never has more cells than my budget.
6. A covering never overlaps itself, so I never find a place twice.
7. If a cell is marked as inside, every place in it is in the circle.
8. A position's number never changes, even if it's on an edge, so the keys that I've stored still match.

## Other rules
- A position on an edge or a corner belongs to one of the cells that meet there. Which one is up to rounding, and where that leaves a tie, it's the face with the lowest `face % 3`, and then the higher column or row.
- A pole's longitude reads back as 0, and any other longitude as more than -180 and at most 180.
- A cell prints as its face and then the child taken at each level, as in `2/0313`.
- A covering doesn't split a cell that's inside the circle, so it may use less than its budget.
- A larger budget fits closer on average, but not always. At worst, one more cell has been seen to add a fifth to a covering's area.
