# Notes

## Rules that must always hold
1. A position has exactly one cell at each level, however it's written, and that cell is inside its cell at the level above.
2. A cell has one number, and the cells inside it have the numbers in one range, so a scan of a sorted table finds them all and nothing else.
3. A cell has four different neighbors, each shares an edge with it, and each has it as a neighbor.
4. A covering never leaves out a place that's in its shape, whether that's a circle, a box or a polygon.
5. A covering never has more cells than my budget.
6. A covering never overlaps itself.
7. If a cell is marked as inside, every place in it is in the shape.
8. A position's number never changes, even if it's on an edge, so the keys that I've stored still match.
9. I can't get a covering without saying how fine its cells may be.
10. If I check the places in unmarked cells, a search finds each place in the shape once, and no other. That holds of a scan if I give my table's level, or the coarsest if it mixes levels, and of lookups if I file each place at every level from the coarsest to the finest.
11. Where polygons divide an area between them, listing the same corners along each shared border, every place within the area is in exactly one, even on a border or a corner.
12. Whether a polygon contains a place never depends on where a ring starts, which way it runs, or the order of the rings.

## Other rules
- A position on an edge or a corner belongs to one of the cells that meet there. Which one is up to rounding, and where that leaves a tie, it's the face with the lowest `face % 3`, and then the higher column or row. That holds whatever S2 does with a tie, since keys may be stored.
- A pole's longitude reads back as 0, and any other longitude as more than -180 and at most 180. The exception is a box with every longitude, whose sides read back as -180 and 180.
- A cell prints as its face and then the child taken at each level, as in `2/0313`.
- A cell is only marked as inside if it clears the shape's border by 0.64 micrometers, so that rounding can't break rule 7. One that just touches the border isn't, so a covering of the northern half of the globe marks no cell along the equator.
- A covering's cells are in the order of their numbers. Cells that follow one another and are marked alike share a range.
- A covering splits a cell that's inside the shape down to its coarsest level and no further, so it may use less than its budget. With no limit on the budget, it splits every cell on the border down to the finest level.
- The budget goes first to the cells of the coarsest level, and only what's left goes to a closer fit. So on a tight budget, a coarsest level can change the ranges, and rarely does so even where no cell was coarser.
- A coarsest level that's finer than the finest is refused as that, whatever the budget.
- A larger budget fits closer on average, but not always. At worst, one more cell has been seen to add a fifth to a covering's area.
- A box's east minus west is rounded as any float is, so a box from 0.2 to 360.2 takes in every longitude. If it's -360 and the two wrap to different floats, the box runs the short way between them, so it has the places that are written either way, and its sides may read back swapped. That's only so for one turn: a box from 710.1 to -9.9 goes nearly all the way around.
- A ring that doubles back along itself is refused for edges that touch. Corners that only rounding tells apart, by a nanometer or so, may count as one.
- Two rings may pass through each other at corners that both list. A ring may meet another at either of two close corners.
- More than a micrometer from the border, a ring with two close corners has the answers of the ring with either one. Beside an edge of over about 168 degrees, whose middle moves much further than its ends, it has those of the corner that the edge was given.
- A polygon with several faults is refused for one of them. A corner that's repeated still counts toward the indexes that a failure gives.
