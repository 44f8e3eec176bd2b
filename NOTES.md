# Notes

## Open questions
- Should two close corners count as exactly one, even where that would break rule 11? I kept rule 11, so each edge runs between the corners that were given. That only shows on an edge of over about 168 degrees, whose middle moves by more than a micrometer when its ends move by a tenth. Beside such an edge, the answers are those of the ring with the corner that it ends at, and may not be those of the ring with the other one.

## Rules that must always hold
1. A position has exactly one cell at each level, however it's written, and that cell is inside its cell at the level above.
2. A cell has one number, and the cells inside it have the numbers in one range, so a scan of a sorted table finds them all and nothing else.
3. A cell has four different neighbors, each shares an edge with it, and each has it as a neighbor.
4. A covering never leaves out a place that's in its shape, whether that's a circle, a box or a polygon.
5. A covering never has more cells than my budget.
6. A covering never overlaps itself, so I never find a place twice.
7. If a cell is marked as inside, every place in it is in the shape.
8. A position's number never changes, even if it's on an edge, so the keys that I've stored still match.
9. I can't get a covering without saying how fine its cells may be.
10. If I give my table's level, or the coarsest if it mixes levels, a scan finds each place in the shape once, and no other.
11. Where polygons divide an area between them, listing the same corners along each shared border, every place within the area is in exactly one, even on a border or a corner.
12. Whether a polygon contains a place never depends on where a ring starts, which way it runs, or the order of the rings.
13. A program that builds today still builds, and gets the same coverings of all three shapes.
14. If I file each place at every level from the coarsest to the finest, look up a covering's cells, and check the places under unmarked ones, I find each place in the shape once, and no other.

## Other rules
- A position on an edge or a corner belongs to one of the cells that meet there. Which one is up to rounding, and where that leaves a tie, it's the face with the lowest `face % 3`, and then the higher column or row. That holds whatever S2 does with a tie, since keys may be stored.
- A pole's longitude reads back as 0, and any other longitude as more than -180 and at most 180.
- A cell prints as its face and then the child taken at each level, as in `2/0313`.
- A cell is only marked as inside if it clears the shape's border by 0.64 micrometers, so that rounding can't break rule 7. One that just touches the border isn't, so a covering of the northern half of the globe marks no cell along the equator.
- A budget has no upper limit, and memory grows with it. With `Int.max_value()` at level 29, a radius of 10 km gives 11 million cells in 210 MB, and a radius of 1,000 km would need about a hundred times that.
- A covering splits a cell that's inside the shape down to its coarsest level and no further, so it may use less than its budget.
- The budget goes first to the cells of the coarsest level, and only what's left goes to a closer fit. So on a tight budget, a coarsest level can change the ranges, and rarely does so even where no cell was coarser.
- A coarsest level that's finer than the finest is refused as that, whatever the budget.
- A larger budget fits closer on average, but not always. At worst, one more cell has been seen to add a fifth to a covering's area.
- A box's east minus west is rounded as any float is, so a box from 0.2 to 360.2 takes in every longitude. One from 180 to -180 is just the date line.
- If east minus west is -360 and the two wrap to different floats, the box runs the short way between them, so its sides may read back swapped. That's only so for one turn: a box from 710.1 to -9.9 still goes nearly all the way around.
- A polygon is refused if a corner is within 0.64 micrometers of an edge that doesn't end there. So are rings that share an edge, a ring that doubles back, and an edge that's shorter than that, unless it joins two close corners as README.md allows. Corners that only rounding tells apart, by a nanometer or so, may count as one.
- So an area that's cut at the date line is refused, and so is a hole with a corner in the middle of its outline's edge.
- An edge is refused if its ends are within a meter of opposite.
- Two rings may pass through each other at corners that both list.
- A polygon with several faults is refused for one of them. Rings and corners are counted from 0, as they were given, repeats included.
