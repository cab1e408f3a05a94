# halfedge
Editable surface meshes for Stet, with your own data on their vertices, edges and faces. Build one from a polygon list, walk it, remove faces from it, and split, collapse, fill, subdivide or decimate it. Each edit either leaves a consistently oriented manifold, which may have a boundary, or fails with a reason and changes nothing. That's about connectivity, so a surface may still pass through itself.

Add the package with `stet add PATH/TO/THIS/FOLDER geometry/halfedge`, and then:

```stet
import geometry/halfedge { Point, blend_vertices, from_polygons }
import vectors { Vec3, vec3 }

fn position(vertex: Point) -> Point { vertex }
fn move_to(edit vertex: Point, at: Point) { vertex = at }

fn main() {
  // A pyramid with no base.
  points: List<Point> = [
    vec3(0.0, 0.0, 0.0), vec3(2.0, 0.0, 0.0), vec3(2.0, 2.0, 0.0), vec3(0.0, 2.0, 0.0),
    vec3(1.0, 1.0, 2.0),
  ]

  var mesh = from_polygons(points, [[0, 1, 4], [1, 2, 4], [2, 3, 4], [3, 0, 4]])
  blend = blend_vertices<Point>(Vec3.mix)
  for rim in mesh.boundary_loops() { _ = mesh.fill_hole(rim[0], (), position, blend) }
  for _ in 0..3 { mesh.subdivide_loop(blend) }

  outcome = mesh.decimate(100, position, move_to, blend)
  Console.print("{outcome}: {mesh.face_count()} triangles")  // reached_target: 100 triangles
}
```

demo/main.stet patches, smooths and simplifies a bone that has data on its vertices and faces, and prints an OBJ file. Build it with `stet build demo/main.stet -o tmp/demo`, and run `tmp/demo > bone.obj`.

## Meshes and ids
A `Mesh<V, E, F>` has a V on each vertex, an E on each edge and an F on each face. Use `()` where you need nothing.

| Call | What it does |
|-|-|
| `from_polygons(vertices, polygons)` | Builds a mesh, or fails with a `BuildError` that says where the list isn't a manifold. `from_polygons_with` adds data to edges and faces, and `without_unused_vertices` cleans a list first. |
| `to_polygons()` | Copies out the vertices, the polygons and the faces' data. |
| `vertices()`, `edges()`, `faces()` | List the ids. Until the first edit, vertices and faces are in the order that you gave. |
| `vertex(id)`, `edge(id)`, `face(id)` | Your data, to read or to change in place. |
| `next`, `previous`, `origin`, `target`, `face_of` | Step from a half-edge. Its id has `twin()` and `edge()`, and an edge's id has `halfedge()`. |
| `outgoing`, `neighbors`, `faces_around`, `halfedge_between` | Walk around a vertex. |
| `sides`, `corners`, `loop_from` | Walk around a face or a hole. |
| `boundary_loops()`, `is_boundary_vertex`, `is_boundary_edge` | Find the holes. An open surface's outer rim is one too. |

An id is good until its element is removed. After that, a call that's given it fails with `:removed_vertex`, `:removed_edge` or `:removed_face`, even if its memory has been reused. `has_vertex`, `has_edge` and `has_face` ask first. An id from a different mesh isn't always caught. That includes undoing edits by going back to a copy: drop the ids that those edits made, since later edits may give them to other elements.

## Edits
A refused edit fails with a `Refusal`, such as `:would_pinch_boundary`.

| Call | What it does |
|-|-|
| `split_edge(halfedge, fraction, blend)` | Adds a vertex on an edge. Triangles beside it are cut in two, and other faces gain a corner. |
| `split_face(face, a, b, blend)` | Cuts a face between two of its corners. |
| `split_face_at_center(face, blend)` | Cuts a face into triangles around a new vertex. |
| `collapse_edge(halfedge, fraction, blend)` | Merges the origin into the target. Triangles beside the edge go, and other faces lose a corner. `collapse_refusal(edge)` asks first. |
| `remove_face(face)` | Removes a face, with the edges and vertices that only it used, and returns its data. Its other sides keep their ids and run along the hole, so any of them can fill it. It may open a hole, widen one, join two, cut a piece in two or leave an empty mesh. It fails with `:would_pinch_boundary` if the face touches the boundary at a corner but along neither side there, as described below. |
| `fill_hole(rim, data, position, blend)` | Closes a hole with triangles between its own vertices, by ear clipping. It adds a vertex only if clipping any of the corners that are left would double an edge. A flat rim may touch or run along itself, as a crack does, and gets triangles with no area there. Triangles may overlap if the rim crosses itself when it's flattened, or if the cuts that it needs are already edges. `cap_hole(rim, data)` uses one face. Neither will close the back of a lone triangle. |
| `triangulate(position, blend)` | Cuts every face into triangles in the same way. `triangulate_face` cuts one. |
| `subdivide_loop(blend)` | Smooths a mesh of triangles, making four of each. |
| `subdivide_catmull_clark(blend)` | Smooths any mesh, into quads. In both schemes, a boundary is smoothed as a curve, and a vertex that has only one face stays put. |
| `decimate(target_faces, position, move_to, blend)` | Simplifies a mesh of triangles by quadric error, and returns `:reached_target` or `:stopped_short`. With `pin_boundary: true`, boundary vertices stay as they are. `is_seam` and `is_locked` are described below. |
| `decimate_within(tolerance, target_faces, position, move_to, blend)` | The same, with the same options, but within a tolerance. It returns that `outcome` and an `error`. |

A removal never copies a vertex, since ids have to be kept, so one that would leave two fans meeting at a corner is refused. That has a cost:
- The order matters. To remove a large patch, work outward from one face, and retry the ones that were refused.
- A band of triangles can't be cut through. Only a face with four or more sides can join two holes or cut a piece in two.
- A ring, a tube or a torus can't be removed as it is. When nothing more will go, cap a hole with `cap_hole` and carry on, trying the triangles before the caps.

Decimation keeps a small hole's place and size about as well as a large one's, with no need to lock or pin it. Its rim may lose vertices, down to three.

Your `move_to` may round a position or snap it to a grid. Decimation judges each collapse by the position that it really gives, and passes over one that would turn a triangle over or squash it. So your functions may be called on copies, for collapses that aren't made.

A `Blend` holds the named functions that make your data when elements appear or merge. `blend_vertices(mix)` makes one for a mesh that has data only on its vertices.

| Field | It gives the data for | Default |
|-|-|-|
| `mix_vertices(a, b, fraction)` | A vertex that's a fraction of the way from a to b | None |
| `new_edge(face)` | An edge that's drawn across a face | None. Use `no_data` if E is `()` |
| `edge_piece(edge, share)`, `face_piece(face, share)` | A piece of an edge or a face, whose shares add up to 1 | A copy |
| `merge_edges(kept, gone)` | Two edges that become one | The first |

A split, a collapse or a removal takes time in proportion to the faces and edges around it, apart from when the mesh's lists grow. Filling a hole of n sides usually takes about n log n, and up to n² if its outline is very spiky. Decimation usually takes about n log n too, but that isn't guaranteed around a vertex that has thousands of edges. On one core, a million triangles take about 0.3 s to build, and 2 s to decimate to 60,000.

## Seams, locks and a tolerance
These work alone or together, and with a pinned boundary.

```stet
import geometry/halfedge { Blend, Point, from_polygons_with, no_data }
import vectors { Vec3, vec3 }

type Material = wood | steel

fn position(vertex: Point) -> Point { vertex }
fn move_to(edit vertex: Point, at: Point) { vertex = at }

fn main() {
  // A flat panel of 4 by 4 cells, which is half wood and half steel.
  points = List.filled_by(25, at => vec3(F64(at % 5), F64(at / 5), 0.0))
  var triangles = List<List<Int>>()
  for cell in 0..16 {
    at = cell + cell / 4
    triangles.push([at, at + 1, at + 6])
    triangles.push([at, at + 6, at + 5])
  }

  var panel = from_polygons_with(points, triangles, (_, _) => (), face => {
    if face % 8 < 4 { Material.wood } else { Material.steel }
  })

  (tolerance, target_faces) = (0.001, 0)
  blend = Blend<Point, (), Material> { mix_vertices: Vec3.mix, new_edge: no_data }
  measured = panel.decimate_within(
    tolerance, target_faces, position, move_to, blend,
    is_seam: (_edge, left, right) => left != right,
    is_locked: vertex => vertex == vec3(2.0, 1.0, 0.0),
  )

  // stopped_short: 6 triangles, error 0
  Console.print("{measured.outcome}: {panel.face_count()} triangles, error {measured.error}")
}
```

**Seams.** `is_seam` is given the data of an edge and of its two faces, as they were when the call began. A junction is a vertex with one seam edge, or three or more, or any if it's on the boundary. A seam runs from junction to junction, or is a ring, and seams divide the faces into regions.
- A junction is never removed, and any other seam vertex goes only by merging into a neighbor along its seam. Those that stay keep their ids, positions and data.
- No seam vanishes, breaks, or comes to touch itself, another seam or the boundary anywhere new. A ring keeps at least three edges. No region vanishes, splits or joins another.
- When a seam edge and an ordinary edge become one, the seam edge keeps its id, and comes first in `merge_edges`.
- Moving a seam's line counts as error, so straight runs thin out before corners are cut.

**Locks.** `is_locked` is given a vertex's data when the call begins. A locked vertex keeps its id, position and data, and others may merge into it.

**Tolerance.** This is a distance in your positions' units. Allowing for rounding, each original vertex ends within it of the new surface, and of any seam or boundary loop that it was on. Each vertex that's left is within it of the original surface, and each that's on a boundary loop is within it of that loop as it was when the call began. That includes a locked vertex that the boundary has merged into. A collapse that would break any of this is passed over, so decimation may stop short.
- It's measured at vertices, so the middle of a triangle may be further away.
- It's measured afresh for each call, so the errors of several calls can add up. To make levels of detail, decimate a copy of the original for each.
- `error` is the greatest of those distances, and is 0 if nothing changed. With `F64.infinity()`, you get the same mesh as from `decimate`, and its error.
- Any finite coordinates are accepted, and a few huge ones, as where a height map has no data, don't loosen it for the rest.
- Zero is allowed. A tolerance that's negative or not a number fails with `:invalid_tolerance`, which is a `ToleranceError` and not a `Refusal`.

With all three, a million triangles take about 2 to 6 times as long as with none. A loose or infinite tolerance takes about as long as a tight one.

## What's proved
These hold for every call that returns or is refused. Nothing proves that a call won't panic or run forever. The proofs here use sample data types and functions, not yours: those in the demo, test/ and proved.stet, or else Int.
- A mesh is always a consistently oriented manifold, as core/manifold.stet defines one. Every edit is proved to keep all of this, and a new mesh is checked for it as it's built:
  - Half-edges come in opposite pairs, and run head to tail in closed loops that each have one face or none.
  - Each vertex has one fan, which a hole interrupts at most once. Each face has one loop, and no corner twice.
  - An edge joins two different vertices, and lies between two different faces, or a face and a hole. No edge is doubled, and no two triangles are back to back.
- Every vertex, edge and face is linked into the surface, and nothing is linked to a removed one. `vertices()`, `edges()` and `faces()` list each one once.
- A refused edit leaves the mesh and its data exactly as they were.
- Splits, collapses, triangulation, subdivision and decimation keep vertices − edges + faces the same, and filling or capping a hole adds one to it.
- Once an element is removed, the mesh never has its id again, and every edit refuses that id. The walks, and the calls that lend your data, refuse just the ids that the mesh doesn't have.
- `outgoing` and `sides` find just the half-edges of their vertex or face, and `halfedge_between` finds one exactly when there is one.
- Splitting an edge, or a face at its center, is refused only for an id that the mesh doesn't have or a fraction that's out of range.
- Removing a face returns its data, and takes just that face and the edges and vertices that no other face uses. All the rest keep their ids and data, the other faces keep their sides and corners, and the removed face's sides that stay run along a hole.
- A removal is refused exactly when the mesh doesn't have the face, which gives `:removed_face`, or the face touches the boundary at a corner but along neither side there.
- Decimation says that it reached its target exactly when it did.
- Decimation never removes or changes a vertex that it found to be locked, pinned or a junction. One that it found to be on a seam either goes, or keeps its id and data exactly. Finding them is only tested.
- A tolerance is refused as invalid exactly when it's negative or not a number, and the error is 0 if no triangle was removed.

## What's checked at run time
These checks turn a bug into a panic or a refused build, so that you never get a mesh that isn't a manifold. They don't show that it's the mesh you asked for.
- The builder isn't proved to wire a mesh rightly. Each build ends with a check, which is proved to pass only manifolds.
- Each cut that ear clipping or Loop subdivision plans is checked not to double an edge.
- A decimation with a tolerance ends by measuring its distances again, and checks that they're within it but for rounding. That allowance goes by the largest coordinate, so beside a huge one, only the tests cover this. The error is then capped at the tolerance, and is proved to be no more.
- Indexes are checked, and so are each step's other assumptions, such as that both ends of a cut are on one face.

## What's only tested
Random runs of all the edits are compared with a naive model on polygon lists. Where geometry decides the result, as in filling and decimation, the model judges what the mesh chose.
- That components, boundary loops and tunnels are each kept, and not just the sum above, and that filling closes just the hole that you named.
- That a build, or an edit other than a removal, gives the polygons that it should, and that the ids of what it doesn't remove stay good.
- That a removal which is refused for touching the boundary would really have left something that isn't a manifold.
- That the builder and the other edits refuse nothing that's sound, and which reason their refusals give. The proofs would allow a collapse or a fill that's always refused, and a decimation that stops short at once.
- That `to_polygons` copies the mesh out faithfully, and that `vertex`, `edge` and `face` give you the right element's data. The proofs are about the mesh itself, and not the lists that you save.
- What the other walks find, and the order of every walk.
- Where your data goes, apart from in a removal and at the vertices that decimation has to leave alone.
- Which vertices are found to be locked, pinned, junctions or on seams, that seams and regions are kept, and that seam edges keep their ids.
- That the distances are measured rightly, and so that the result is within the tolerance and the error doesn't understate it. The tests compare the error with a search of every triangle, and also try that beside huge coordinates.
- All of the geometry. That includes how far a collapse may turn a triangle wherever `move_to` puts its vertex, that a corner with several vertices is kept, that small holes aren't pulled open, and that a flat outline is covered just once, even where it touches itself.
- That the ways above to remove a patch, a tube or a torus work.
- The running times. test/local.stet fails if any local edit, or the walks, take 20 times as long beside a million triangles as on a small mesh. test/crowded.stet and test/crowded_pinned.stet fail if decimating a fan, a strip or a tube takes 30 times as long as a plain sheet, or if a loose or infinite tolerance takes 8 times as long as a tight one. test/loose.stet fails if one makes a long strip or a fine fan take 15 times as long as with none. test/options.stet fails if all three options make a million triangles take 15 times as long. test/large.stet runs the rest at full size and prints their times, but sets no limit on those.
- That a program which imports the package can prove it. slow/importer.sh tries that, and the examples above.
