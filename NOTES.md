# Notes

## Open questions about the spec
None.

## Rules that must always hold
1. My mesh is always a consistently oriented manifold: an edge has one face, or two that run along it in opposite directions, and the faces at a vertex form one fan. It can always be written out as a polygon list and read back, so a face has three or more different corners, two vertices share at most one edge, every vertex has a face, and no two triangles are back to back on the same three corners.
2. An edit that's refused tells me why, and leaves my mesh and its data exactly as they were.
3. Splitting, collapsing, subdividing and decimating never change how many components, boundary loops and tunnels I have, whatever options I give. Filling closes just the hole that I named.
4. An id of something that was removed is always caught, and never leads to whatever took its place. If I undo edits by going back to a copy, I have to drop the ids that they made.
5. My data stays on its element. It changes only where elements appear or merge, and only through my functions.
6. On average, a local edit takes no longer on a huge mesh than on a small one.
7. Decimation keeps all my seams and regions. No seam vanishes, breaks, or comes to touch itself, another seam or the boundary anywhere new, and no region vanishes, splits or joins another.
8. Decimation never removes or changes a junction or a locked vertex. Any other seam vertex either stays exactly as it was, or merges into a neighbor along its seam.
9. A decimated mesh is within my tolerance, and the reported error never understates how far it is, allowing for rounding. That includes how far each boundary vertex ends from its own original loop.
10. Removing a face takes just that face, with the edges and vertices that only it used. Everything else keeps its id and its data, and each of its sides that stays runs along the hole. No vertex is ever copied, so a removal that would pinch a corner is refused.
11. A flat outline that doesn't cross itself is covered exactly once, even if it touches or runs along itself, unless a cut that it needs is already an edge. One that crosses itself by less than about a millionth of its size is taken to touch itself there.
12. No collapse in a decimation turns a triangle by more than about 78 degrees or squashes it into a line, wherever I put the vertex. A line is a triangle whose height is under a millionth of its length, and one that's a line already may not open out against the way that its surroundings face.
13. However small a hole is, decimation doesn't pull it open while it has collapses left that would change the shape far less.

## Other rules that a user would notice
- When a list has several faults, the builder reports the first that it finds.
- A face keeps its first corner when one of its edges is split, but may start elsewhere once it's cut.
- Filling or triangulating gives a triangle with no area where two corners in a row are in one place, or where the outline doubles straight back. A slit that ends inside the outline is closed up in that way, and then covered over.
- Decimation removes one or two triangles at a time, so it may end one below its target.
- A boundary's corner that has several vertices in one place is kept as well as one that has one. A vertex in the middle of such a run isn't moved away from both of its neighbors, since that would leave a slit, unless it has more than 64 edges.
- A knot of slivers can block collapses that would cost nothing, so a very low target may be met by changing the shape elsewhere.
- Decimation puts off the edges of a vertex that has more than 64, until it has fewer or nothing else can be done.
- An edge is a seam edge if my function says so with its two faces in either order.
- Unless the boundary is pinned, a boundary vertex may merge into a locked vertex that's on no seam, which is then on the boundary. That counts as a change of shape, however small the hole is.
- Decimation passes over a collapse if my `move_to` gives a position that isn't finite, or is so large that it would overflow when it's measured against the mesh. Collapses beside a vertex that's over about 1e77 edges away are tried last.
- To keep to the time limit, a tolerance may pass over a collapse that would have fitted, in two cases. An original vertex is only tried against the triangles, and the seam or boundary edges, around the collapse, and not against another part that happens to be near. And once 64 collapses at one vertex have been passed over, its others wait until a face around it changes.
- A distance of less than about 2e-15 of the coordinates around it counts as 0, so a tolerance of 0 thins out a tilted plane too. That stops where it would be over about a thousandth of the mesh's shorter edges, as it is beside a huge coordinate.
- A tolerance that's negative or not a number is refused before anything else is looked at.
