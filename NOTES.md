# Notes

## Open questions about the spec
- **Which polygon lists count as manifolds?** We ask that a mesh can always be written out as a polygon list and read back. So a face has three or more different corners, two vertices share at most one edge, and every vertex has a face. We also refuse two triangles back to back on the same three corners, which subdivision couldn't split without doubling an edge.
- **Should an id be caught after an undo?** Going back to a copy of a mesh also turns back the counter that ids come from, so an id that an undone edit made can name a later element. README.md tells users to drop those. Catching them would need a random number or a shared counter in every edit, and the package would then need a grant.
- **May a local edit be slow now and then?** We take its cost as an average. The split that makes the mesh's lists grow took about 5 ms on a million triangles. Lists in chunks would avoid that, but slow every walk.
- **Should a hole whose rim crosses itself when flattened get a better patch?** It's closed as a manifold, but its triangles may fold over each other, as the spec allows. A fill of least area in space would do better on such rims, but takes n³.

## Rules that must always hold
1. My mesh is always a consistently oriented manifold: an edge has one face, or two that run along it in opposite directions, and the faces at a vertex form one fan.
2. An edit that's refused tells me why, and leaves my mesh and its data exactly as they were.
3. Splitting, collapsing, subdividing and decimating never change how many components, boundary loops and tunnels I have. Filling closes just the hole that I named.
4. An id of something that was removed is always caught, and never leads to whatever took its place.
5. My data stays on its element. It changes only where elements appear or merge, and only through my functions.
6. A local edit takes no longer on a huge mesh than on a small one.

## Other rules that a user would notice
- When a list has several faults, the builder reports the first that it finds.
- A face keeps its first corner when one of its edges is split, but may start elsewhere once it's cut.
- Filling or triangulating an outline that has two corners in one place gives a triangle with no area there.
- Decimation removes one or two triangles at a time, so it may end one below its target.
- Decimation turns down a collapse that would turn a triangle by more than about 78 degrees, or squash it into a line. A triangle that's a line already may not open out against the way that its surroundings face.
- A knot of slivers can block collapses that would cost nothing, so a very low target may be met by changing the shape elsewhere.
- Decimation puts off the edges of a vertex that has more than 64, until it has fewer or nothing else can be done.
