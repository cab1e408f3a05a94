# Reviews

## 2027-01-07, at 418c300
Two bugs, both in decimation. Nothing broke a manifold, panicked or lost data.

Below, a grid of m by n has its vertices at (x, y, 0) for whole x and y, listed row by row. Its cells are listed row by row too, and each is cut into [(x, y), (x+1, y), (x+1, y+1)] and [(x, y), (x+1, y+1), (x, y+1)]. Positions are mixed linearly. Times are from an optimized build.

### Bugs
**1. An infinite or loose tolerance can turn a second's decimation into minutes.**
- Input: a flat strip, as a grid of 200,000 by 1, and `decimate_within(F64.infinity(), 100, …)` with no other option.
- Right answer: a few seconds. README.md says that an infinite tolerance gives the same mesh as `decimate` and its error, that decimation usually takes about n log n, and that the options take about 2 to 6 times as long. The ticket for tolerances allowed about 10 times. The input has no vertex with more than four edges.
- What it did: it took 490 s, for 100 triangles and an error of 0. `decimate` takes 1.2 s, and a tolerance of 1 takes 4 s, for the same count and error. A grid of 50,000 by 1 shows it sooner, with 29 s against 0.25 s. The time is erratic in the size, and a grid of 1 by 50,000 takes just 1 s.
- A second input: 200,000 points evenly around a unit circle, cut into the fan [0, i, i + 1], with a target of 100. That takes 97 s with an infinite tolerance and 69 s with a tolerance of 1, against 0.7 s for `decimate`. Twice the points take about four times as long. README.md does warn of a vertex with thousands of edges, but here only the tolerance makes it slow.

**2. If `move_to` snaps to a grid, decimation turns triangles over and squashes them flat.**
- Input: a grid of 22 by 22, a `move_to` that rounds each coordinate to a whole number, and `decimate(432, …)`. `decimate_within` with a tolerance of 0 does the same.
- Right answer: every triangle faces up and has some area, and the areas add up to 484. NOTES.md says that a collapse is turned down if it would turn a triangle by more than about 78 degrees or squash it into a line, and it allows for a `move_to` that gives another position than it was asked to.
- What it did: the triangle (0, 5), (3, 6), (1, 5) faces down, two more are lines, such as (3, 0), (3, 1), (3, 2), and the areas add up to 485. It reports `:reached_target`, and with the tolerance, an error of 0. Without the rounding, the result is right.
- Lines are much commoner than turned triangles. A grid of 10 by 10 with a target of 100 gets three. Rounding to F32 made them too, but only where the cells were as small as an F32's step.

### For the owner to decide
The documents allow each of these, but they could hurt a user.
- **Some scraps can't be removed at all.** In a flat ring of 16 triangles, `remove_face` refuses every one. In a grid of 3 by 1, it refuses both triangles of the middle cell. The ticket says that a removal may join two holes or cut a piece in two, and scans are made of triangles. This is the open question in NOTES.md.
- **A tolerance of 0 can change an outline, and report an error of 0.** Take a grid of 2 by 3, remove its first triangle, lock (1, 2), and decimate to 0 within 0. The notch's tip moves from (1, 1) to (1, 2), and the area falls from 5.5 to 5. That meets a tolerance that's measured at vertices. I saw it only with locks, which let the boundary merge into an inner vertex.
- **With a low target and no tolerance, a thin ribbon loses its ends.** Take a grid of 25,000 by 4, add 20 sin(x / 100) to y, set z to 3 sin(x / 300), and decimate to 100. About 3,300 goes from each end. With a tolerance of 50, the same target is reached with an error of 44.

### What else I tried
All of this was through a program that imports the package, and was judged by separate code.
- 12,000 small random sheets, tubes, tori and closed solids, with removed faces, materials, locks, pins, snapping, several scales, and tolerances from 0 to infinity. Components, boundary loops, tunnels, regions, junctions and locked vertices were all kept. The error never understated a search of every triangle, or exceeded the tolerance.
- 19 shapes that can be simplified with no error, such as stairs, frames, cans and thin plates, both upright and tilted. Without a tolerance, all but one were exact by twice the count that a tight tolerance stops at. That one, a tiny cube beside a large one, was exact by four times.
- Decimation times on 23 shapes of 50,000 and 200,000 triangles, with six sets of options each. Only bug 1 stood out.
- 3,000 flat holes made by `remove_face` and then filled, 3,000 keyhole polygons, and 11 outlines of 80,000 corners. No triangles overlapped, and none of the large outlines took over 0.5 s.
- Removing, capping, filling, triangulating and subdividing in turn. The faces' shares added up.
