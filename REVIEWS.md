# Reviews

## 2027-01-07, at 7d11e48
One bug was found, and it's in speed. No wrong answer or panic was seen.

### Bugs
**1. A star of 100,000 corners takes 8 minutes to make.**
- Input: `Polygon` with one ring of n = 100,000 corners. For k from 0 to n - 1, with t = 2πk / n, corner k is (46 + r sin t, 2 + r cos t), where r is 0.01 for an even k and 4 for an odd one. That's the cog of bench/long_border.stet, with 0.01 in place of 3.
- Right answer: the polygon, in seconds. The ticket on polygons (f15b693) says that a border of 100,000 corners must be practical. README.md gives 4 s for such a cog and a few times that for a comb, and warns of time by the square only for many rings that meet at one corner.
- What it did: making it took 485 s on an idle machine, where the bench's cog took 0.6 s. It took 7 s with n = 10,000, and 26 s with 20,000. Once it's made, it's asked and covered quickly.
- That star is an extreme case, but milder ones are slow too. A ring of 100,000 rays whose lengths are scattered from 0.005 to 0.5 degrees (evenly in their logarithm), like a map of what's in sight of a mast, took 31 s. And 25,000 thin strips side by side took 33 s. They start at latitudes from 0 to 1, run 0.01 to 1 degree north, and lie within 0.01 degree of longitude.

### For the owner to decide
Each of these follows README.md or NOTES.md, and could still hurt a user.
- **A search by exact numbers fails once its shape is large enough.** With the budget and levels of README.md's example, a circle of 11 km around Paris works, and one of 12 km fails with `:over_budget`. That's the first open question in NOTES.md.
- **An area that's been cut at the date line is refused,** though GeoJSON files often come that way. The rings (0, 179), (0, 180), (1, 180), (1, 179) and (0, -180), (0, -179), (1, -179), (1, -180) fail with `:edges_touch`. An Antarctica that runs down the date line to the pole and back fails with `:comes_back`.
- **Rings that meet at one corner take time by the square of their number.** 3,333 triangles took 2 s, and 10,000 took 14 s. A run with 33,333 was stopped after 4 minutes.
- **A box whose sides are one meridian, written two ways, can go all around the globe.** The box (0, -9.9, 1, -9.9) is a line, but (0, 350.1, 1, -9.9) contains (0.5, 100), since the float 350.1 wraps to just east of -9.9.

### What was tried
All of it went through a built caller, which isn't committed.
- 15,000 circles against 45-digit arithmetic, and 40,000 boxes against exact fractions. Many were at or just off the poles, the date line and the cube's folds, or had a radius near 0, a quarter turn or half a turn.
- 28,000 polygons of one or two rings, from micrometers across to half the globe, against 45-digit arithmetic: which are refused, and what the 11,000 others contain.
- 1.3 million places, most of them on or near those shapes' borders. Each agreed with its cells' `relation_to` at all 30 levels. Scans and lookups of 48,000 coverings found each place in the shape once, and no other.
- Three tilings of the globe. Every place of a 2.5 degree grid was in exactly one tile.
- The neighbors of 2,160 cells at every level, most at folds, corners and poles, by stepping over each edge on the ground.
- Both of README.md's examples, from another project, and the counts of the ticket's cases 1 to 5.
- Reversed levels, budgets that just fit a coarsest level or are one short, and lines, points and hemispheres with a budget of 200,000.
- The time to make, cover and ask about 20 kinds of border, with up to 100,000 corners.

## 2027-01-07, a second review, at 86720d6
One more bug was found, and it's in speed too. No wrong answer or panic was seen. The code hasn't changed since the review above, so its bug still stands.

### Bugs
**1. Asking a polygon about places far from it can take minutes.**
- Input: the cog of bench/long_border.stet, unchanged, which is 8 degrees across and lies in France. Call `contains` for the 1,036,800 places of a quarter-degree grid of the world: (-89.875 + i / 4, -179.875 + j / 4), for i from 0 to 719 and j from 0 to 1,439.
- Right answer: the answers in seconds, since all but about a thousand of those places are nowhere near it. The ticket on polygons (f15b693) says that a border of 100,000 corners must be practical. README.md gives 4 s for this cog with 90,601 places, and doesn't say that the time depends on where they are.
- What it did: the calls took 372 s on an idle machine, where the bench's wavy ring took 14 s. A cog of 10,000 corners took 49 s. The bench's own grid of 90,601 places took 2.7 s over the cog, and 53 s when it was moved to Australia, to start at (-38, 144).
- Near places can be slow too, depending on where each ring starts. Take 14,285 strips, with x = k / 14,285 for k from 0, and d = 0.5 / 14,285. Strip k is (45, x), (45, x + d / 2), (45, x + d), (46, x + d), (46, x + 2d / 3), (46, x + d / 3), (46, x). The 90,601 places (45.05 + 0.003i, 0.05 + 0.003j), for i and j from 0 to 300, took 46 s. With each ring started at its third corner, they took 0.7 s.
- A scan only asks about places in its covering, so far places mostly hurt a caller that uses `contains` by itself. Borders like a coast were much quicker, at about 40 µs for a far place.

### For the owner to decide
Each of these follows README.md or NOTES.md, and could still hurt a user.
- **A ring whose last corner repeats the first only to within rounding is refused now and then.** The ring (-1.83 + 5 sin t, 102.63 + 5 cos t), with t = 2πk / 64 for k from 0 to 64, fails with `:edges_touch`, since its last latitude comes out as -1.8300000000000014. Of 5,000 such rings at random centers, 38 were refused, so a caller's own tests would likely miss it.
- **A mask of the whole world with a hole in it is turned inside out, with no failure.** The rings (-85, -179.9), (85, -179.9), (85, 179.9), (-85, 179.9) and (48, 2), (49, 2), (49, 3), (48, 3) contain (48.5, 2.5) and not (0, 0). Edges take the shorter way, so the first ring is a sliver at the date line.
- **A hole whose corner lies on an edge of its outline is refused,** though map tools count that as valid. The rings (0, 0), (0, 4), (4, 4), (4, 0) and (0, 2), (1, 1), (1, 3) fail with `:edges_touch`.

### What was tried
All of it went through callers in other projects, which aren't committed.
- 2,500 polygons of up to 22 rings, drawn on a grid so that rings can nest and share corners, against exact arithmetic at 550,000 places. Shuffling, reversing and restarting the rings, and repeating corners, changed no answer and no covering. With one bad ring added, each failure named two edges that do cross or touch.
- 190,000 borders of circles, boxes and polygons that were built to clear a cell by 1.05 micrometers, or to cut it by 0.05. `relation_to` called just the second kind partial.
- The numbers of 200,000 places against a separate program with S2's formulas, and 20,000 longitudes of up to 1e308. `Cell.from_id` on 49,000 numbers, good and bad, and each good one's center, corners and printed form.
- README.md's figures for how closely a circle's covering fits, on 3,000 random circles, and its counts of cells at levels 13, 14 and 16. Refusals at level 29 were quick, even for the whole globe.
- A caller's own `Shape`, a table that mixes levels 14 to 29, six tasks that share a polygon, and a walk by `neighbors` that reached all 393,216 cells of level 8.
- Places on edges got the same cells in a constant, a development build, a plain build and a release. No other processor was tried.
- The time to make, cover and ask about 15 borders of up to a million corners, with places within them, around them, all over the globe and on its far side.
