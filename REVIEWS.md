# Reviews

## 2027-01-07, at 7d11e48
One bug was found, and it's in speed. No wrong answer or panic was seen.

### Bugs
**1. A star of 100,000 corners takes 8 minutes to make.**
- Input: `Polygon` with one ring of n = 100,000 corners. For k from 0 to n - 1, with t = 2πk / n, corner k is (46 + r sin t, 2 + r cos t), where r is 0.01 for an even k and 4 for an odd one. That's the cog of bench/long_border.stet, with 0.01 in place of 3.
- Right answer: the polygon, in seconds. The ticket on polygons (f15b693) says that a border of 100,000 corners must be practical. README.md gives 4 s for such a cog and a few times that for a comb, and warns of time by the square only for many rings that meet at one corner.
- What it did: making it took 485 s on an idle machine, where the bench's cog took 0.6 s. It took 7 s with n = 10,000, and 26 s with 20,000. Once it's made, it's asked and covered quickly.
- That star is an extreme case, but milder ones are slow too. A ring of 100,000 rays whose lengths are scattered from 0.005 to 0.5 degrees (evenly in their logarithm), like a map of what's in sight of a mast, took 31 s. And 25,000 thin strips side by side took 33 s. They start at latitudes from 0 to 1, run 0.01 to 1 degree north, and lie within 0.01 degree of longitude.

### For the owner to decide
Each of these follows README.md or NOTES.md, and could still hurt a user.
- **A search by exact numbers fails once its shape is large enough.** With the budget and levels of README.md's example, a circle of 11 km around Paris works, and one of 12 km fails with `:over_budget`. That's the first open question in NOTES.md.
- **An area that's been cut at the date line is refused,** though GeoJSON files often come that way. The rings (0, 179), (0, 180), (1, 180), (1, 179) and (0, -180), (0, -179), (1, -179), (1, -180) fail with `:edges_touch`. An Antarctica that runs down the date line to the pole and back fails with `:comes_back`.
- **Rings that meet at one corner take time by the square of their number.** 3,333 triangles took 2 s, and 10,000 took 14 s. A run with 33,333 was stopped after 4 minutes.
- **A box whose sides are one meridian, written two ways, can go all around the globe.** The box (0, -9.9, 1, -9.9) is a line, but (0, 350.1, 1, -9.9) contains (0.5, 100), since the float 350.1 wraps to just east of -9.9.

### What was tried
All of it went through a built caller, which isn't committed.
- 15,000 circles against 45-digit arithmetic, and 40,000 boxes against exact fractions. Many were at or just off the poles, the date line and the cube's folds, or had a radius near 0, a quarter turn or half a turn.
- 28,000 polygons of one or two rings, from micrometers across to half the globe, against 45-digit arithmetic: which are refused, and what the 11,000 others contain.
- 1.3 million places, most of them on or near those shapes' borders. Each agreed with its cells' `relation_to` at all 30 levels. Scans and lookups of 48,000 coverings found each place in the shape once, and no other.
- Three tilings of the globe. Every place of a 2.5 degree grid was in exactly one tile.
- The neighbors of 2,160 cells at every level, most at folds, corners and poles, by stepping over each edge on the ground.
- Both of README.md's examples, from another project, and the counts of the ticket's cases 1 to 5.
- Reversed levels, budgets that just fit a coarsest level or are one short, and lines, points and hemispheres with a budget of 200,000.
- The time to make, cover and ask about 20 kinds of border, with up to 100,000 corners.
