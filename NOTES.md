# Notes

## Open questions
- Is it enough that the error for a missing `finest_level` only names it in a program inside this folder? After `stet add`, the program still doesn't build, but the compiler says only that `Covering` "takes 3 arguments, but this call passes 2". It left the signature out for another added package too, and we found no way for a package to change that. README.md quotes the message and says what to add.

## Rules that must always hold
1. A position has exactly one cell at each level, however it's written, and that cell is inside its cell at the level above.
2. A cell has one number, and the cells inside it have the numbers in one range, so a scan of a sorted table finds them all and nothing else.
3. A cell has four different neighbors, each shares an edge with it, and each has it as a neighbor.
4. A covering never leaves out a place that's in the circle.
5. A covering never has more cells than my budget.
6. A covering never overlaps itself, so I never find a place twice.
7. If a cell is marked as inside, every place in it is in the circle.
8. A position's number never changes, even if it's on an edge, so the keys that I've stored still match.
9. I can't get a covering without saying how fine its cells may be.
10. If I give my table's level, or the coarsest if it mixes levels, a scan finds each place in the circle once, and no other.

## Other rules
- A position on an edge or a corner belongs to one of the cells that meet there. Which one is up to rounding, and where that leaves a tie, it's the face with the lowest `face % 3`, and then the higher column or row. That holds whatever S2 does with a tie, since keys may be stored.
- A pole's longitude reads back as 0, and any other longitude as more than -180 and at most 180.
- A cell prints as its face and then the child taken at each level, as in `2/0313`.
- A cell is only marked as inside if it clears the rim by 0.64 micrometers, so that rounding can't break rule 7. One that just touches the rim isn't, so a covering of the northern half of the globe marks no cell along the equator.
- A budget has no upper limit, and memory grows with it. With `Int.max_value()` at level 29, a radius of 10 km gives 11 million cells in 210 MB, and a radius of 1,000 km would need about a hundred times that.
- A covering doesn't split a cell that's inside the circle, so it may use less than its budget.
- A larger budget fits closer on average, but not always. At worst, one more cell has been seen to add a fifth to a covering's area.
