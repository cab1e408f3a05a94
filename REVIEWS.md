# Reviews

## 2027-01-07, at 418c300
Two bugs, both in decimation. Nothing broke a manifold, panicked or lost data.

Below, a grid of m by n has its vertices at (x, y, 0) for whole x and y, listed row by row. Its cells are listed row by row too, and each is cut into [(x, y), (x+1, y), (x+1, y+1)] and [(x, y), (x+1, y+1), (x, y+1)]. Positions are mixed linearly. Times are from an optimized build.

### Bugs
**1. An infinite or loose tolerance can turn a second's decimation into minutes.**
- Input: a flat strip, as a grid of 200,000 by 1, and `decimate_within(F64.infinity(), 100, …)` with no other option.
- Right answer: a few seconds. README.md says that an infinite tolerance gives the same mesh as `decimate` and its error, that decimation usually takes about n log n, and that the options take about 2 to 6 times as long. The ticket for tolerances allowed about 10 times. The input has no vertex with more than four edges.
- What it did: it took 490 s, for 100 triangles and an error of 0. `decimate` takes 1.2 s, and a tolerance of 1 takes 4 s, for the same count and error. A grid of 50,000 by 1 shows it sooner, with 29 s against 0.25 s. The time is erratic in the size, and a grid of 1 by 50,000 takes just 1 s.
- A second input: 200,000 points evenly around a unit circle, cut into the fan [0, i, i + 1], with a target of 100. That takes 97 s with an infinite tolerance and 69 s with a tolerance of 1, against 0.7 s for `decimate`. Twice the points take about four times as long. README.md does warn of a vertex with thousands of edges, but here only the tolerance makes it slow.

**2. If `move_to` snaps to a grid, decimation turns triangles over and squashes them flat.**
- Input: a grid of 22 by 22, a `move_to` that rounds each coordinate to a whole number, and `decimate(432, …)`. `decimate_within` with a tolerance of 0 does the same.
- Right answer: every triangle faces up and has some area, and the areas add up to 484. NOTES.md says that a collapse is turned down if it would turn a triangle by more than about 78 degrees or squash it into a line, and it allows for a `move_to` that gives another position than it was asked to.
- What it did: the triangle (0, 5), (3, 6), (1, 5) faces down, two more are lines, such as (3, 0), (3, 1), (3, 2), and the areas add up to 485. It reports `:reached_target`, and with the tolerance, an error of 0. Without the rounding, the result is right.
- Lines are much commoner than turned triangles. A grid of 10 by 10 with a target of 100 gets three. Rounding to F32 made them too, but only where the cells were as small as an F32's step.

### For the owner to decide
The documents allow each of these, but they could hurt a user.
- **Some scraps can't be removed at all.** In a flat ring of 16 triangles, `remove_face` refuses every one. In a grid of 3 by 1, it refuses both triangles of the middle cell. The ticket says that a removal may join two holes or cut a piece in two, and scans are made of triangles. This is the open question in NOTES.md.
- **A tolerance of 0 can change an outline, and report an error of 0.** Take a grid of 2 by 3, remove its first triangle, lock (1, 2), and decimate to 0 within 0. The notch's tip moves from (1, 1) to (1, 2), and the area falls from 5.5 to 5. That meets a tolerance that's measured at vertices. I saw it only with locks, which let the boundary merge into an inner vertex.
- **With a low target and no tolerance, a thin ribbon loses its ends.** Take a grid of 25,000 by 4, add 20 sin(x / 100) to y, set z to 3 sin(x / 300), and decimate to 100. About 3,300 goes from each end. With a tolerance of 50, the same target is reached with an error of 44.

### What else I tried
All of this was through a program that imports the package, and was judged by separate code.
- 12,000 small random sheets, tubes, tori and closed solids, with removed faces, materials, locks, pins, snapping, several scales, and tolerances from 0 to infinity. Components, boundary loops, tunnels, regions, junctions and locked vertices were all kept. The error never understated a search of every triangle, or exceeded the tolerance.
- 19 shapes that can be simplified with no error, such as stairs, frames, cans and thin plates, both upright and tilted. Without a tolerance, all but one were exact by twice the count that a tight tolerance stops at. That one, a tiny cube beside a large one, was exact by four times.
- Decimation times on 23 shapes of 50,000 and 200,000 triangles, with six sets of options each. Only bug 1 stood out.
- 3,000 flat holes made by `remove_face` and then filled, 3,000 keyhole polygons, and 11 outlines of 80,000 corners. No triangles overlapped, and none of the large outlines took over 0.5 s.
- Removing, capping, filling, triangulating and subdividing in turn. The faces' shares added up.

## 2027-01-07, second review, at a68def9
Two more bugs. Grids are as in the review above, whose own two bugs I didn't retry.

### Bugs
**1. A flat hole whose rim touches itself is usually filled with triangles that lie outside it, some upside down.**
- How a user gets one: two holes in a scan meet at a vertex, so the builder refuses the list with `:pinched_vertex`. The usual cure is to give each fan its own copy of the vertex, which makes one hole whose rim passes through that place twice.
- Input: a grid of 4 by 3 without the triangles [(1, 1), (2, 1), (2, 2)] and [(2, 1), (3, 1), (3, 2)], and with a second copy of (2, 1) for the one triangle between them. The rim is (1, 1), (2, 1), (3, 1), (3, 2), (2, 1), (2, 2). Call `fill_hole` on it.
- Right answer: the two missing triangles and two with no area, for a patch of area 1. The rim is flat and doesn't cross itself, and no cut that it needs is an edge, so neither of README.md's reasons for an overlap applies. NOTES.md says that two corners in one place give a triangle with no area there. If the two copies are moved 1e-9 apart, the patch is right.
- What it did: the patch has an area of 2. It covers [(2, 1), (3, 1), (2, 2)], which isn't in the hole, once facing up and once facing down. `triangulate` does the same to a lone face with that outline.
- It's the common case. Of 3,340 random flat holes that touch themselves, 2,549 got an overlapping patch. Of 5,370 from the same grids that don't, none did.
- A second input, which is a crack with no width, as an unwelded seam leaves: cut a grid of 60 by 60 from (10, 10) to (50, 10) to (50, 50), doubling the vertices between the cut's ends. Filling that should add no area. It adds 1,600 to a sheet of 3,600, and 78 triangles face down.

**2. One vertex with a huge coordinate turns the tolerance off, and the error is reported as 0.** This needs an odd input, such as a height map that marks missing data with the lowest F64.
- Input: a grid of 20 by 20, with z = 5 at (10, 10) and z = -1.7976931348623157e308 at (0, 0), and `decimate_within(0.01, 0, …)`.
- Right answer: the sheet and its peak stay, as they do in 12 triangles if that z is -3.4e38, or else the call is refused. Rule 9 in NOTES.md says that the result is within the tolerance, and that the error never understates the distance. Its allowance for rounding goes by the coordinates around a distance, which for nearly all of this sheet are at most 20.
- What it did: it left one triangle, on the far vertex and about (1, 0, 0) and (0, 1, 0), and reported an error of 0. The corner (20, 20, 0) is over 27 from that. A z of -1e200 does the same, and with -1e162 the peak is cut to 2.5, also with an error of 0.

### For the owner to decide
- **With locks and a very low target, a nearly flat sheet can get a triangle that's upside down.** NOTES.md limits how far one collapse turns a triangle, but not how far several do. Take a grid of 4 by 4 with z = 0.12 sin(5x / 4) cos(y), lock (1, 0), (3, 1), (0, 2), (1, 2), (0, 3) and (1, 3), and decimate to 0. The triangle on (1, 3), (3, 1) and (0, 3) faces almost straight down, and has the area of a whole cell. That happened to 14 of 3,050 such sheets with random locks, and to no exactly flat one. Without locks, I saw only slivers turn past upright.

### What else I tried
All of this was through a program that imports the package, and was judged by separate code. Nothing panicked.
- Both subdivisions against the textbook's rules, on 600 irregular meshes with holes, larger faces and earlier decimation. Every position and face label matched.
- Decimation times on 28 shapes of 25,000 and 100,000 triangles, with no tolerance, 0 and 0.01. They included pinned and locked strips, stripes of materials, sieves, thousands of copies in one place, and meshes squashed to a line or a point. None took over 1.3 s.
- 4,000 tilted sheets, some noisy or rounded to F32 or a few decimals, with pins, seams or locks, looking for turned triangles. Also balls, discs, needles and thin shells, down to four triangles. None of those turned inside out.
- Filling nine rims of 100,000 corners, among them knotted, coiled and noisy ones, and then subdividing and triangulating the patch. No step took over 2 s.
- Whole meshes scaled from 5e-324 to 1e307, the lowest Int as a target, and ids as keys of a Map or a Set.
