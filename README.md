# halfedge
This Stet package edits surface meshes that carry your own data. Use it to patch and smooth a scan, or to make simpler versions of a model.

Every edit either leaves a consistently oriented manifold, which may have a boundary, or fails with a reason and changes nothing. That promise is about connectivity, so a surface may still pass through itself.

## Getting started
Run `stet add PATH/TO/THIS/FOLDER geometry/halfedge` in your project. Then put this in src/main.stet, and run it with `stet run src/main.stet`.

```stet
import geometry/halfedge { Point, blend_vertices, from_polygons }
import vectors { Vec3, vec3 }

fn position(vertex: Point) -> Point { vertex }
fn move_to(edit vertex: Point, at: Point) { vertex = at }

fn main() {
  // A pyramid with no base.
  points: List<Point> = [
    vec3(0.0, 0.0, 0.0), vec3(2.0, 0.0, 0.0), vec3(2.0, 2.0, 0.0), vec3(0.0, 2.0, 0.0),
    vec3(1.0, 1.0, 2.0),
  ]

  var mesh = from_polygons(points, [[0, 1, 4], [1, 2, 4], [2, 3, 4], [3, 0, 4]])
  blend = blend_vertices<Point>(Vec3.mix)

  // Close the base, smooth the result, and simplify it to 100 triangles.
  for rim in mesh.boundary_loops() { _ = mesh.fill_hole(rim[0], (), position, blend) }
  for _ in 0..3 { mesh.subdivide_loop(blend) }
  outcome = mesh.decimate(100, position, move_to, blend)
  Console.print("{outcome}: {mesh.face_count()} triangles")  // reached_target: 100 triangles
}
```

A `Mesh<V, E, F>` has a V on each vertex, an E on each edge and an F on each face. Use `()` where you need nothing. The package never looks inside your data, so you give it functions: `position` reads a vertex's position, `move_to` sets it, and a `Blend` makes the data for elements that appear or merge.

For a larger example, demo/main.stet patches, smooths and simplifies a bone. In this folder, run `stet build demo/main.stet -o tmp/demo`, and then `tmp/demo > tmp/bone.obj`.

## The calls
These build and read a mesh.

| Calls | What they do |
|-|-|
| `from_polygons`, `from_polygons_with` | They build a mesh. The second adds data to edges and faces. |
| `without_unused_vertices` | It cleans a list for the builder. |
| `to_polygons` | It copies a mesh out. |
| `vertices`, `edges`, `faces` | They list the ids. |
| `vertex`, `edge`, `face` | They lend you an element's data, to read or change. |
| `next`, `previous`, `origin`, `target`, `face_of` | They step from a half-edge. |
| `outgoing`, `neighbors`, `faces_around`, `halfedge_between` | They walk around a vertex. |
| `sides`, `corners`, `loop_from` | They walk around a face or a hole. |
| `boundary_loops`, `is_boundary_vertex`, `is_boundary_edge` | They find the holes, which include an outer rim. |

These edit it. A refused edit fails with a `Refusal`, such as `:would_pinch_boundary`.

| Calls | What they do |
|-|-|
| `split_edge` | It adds a vertex on an edge. |
| `split_face`, `split_face_at_center` | They cut a face between two corners, or around a new vertex. |
| `collapse_edge`, `collapse_refusal` | The first merges a half-edge's origin into its target, and the second asks if it may. |
| `remove_face` | It removes a face, and returns its data. |
| `fill_hole`, `cap_hole` | They close a hole, with triangles or with one face. |
| `triangulate`, `triangulate_face` | They cut faces into triangles. |
| `subdivide_loop` | It smooths a mesh of triangles, making four of each. |
| `subdivide_catmull_clark` | It smooths any mesh into quads. |
| `decimate`, `decimate_within` | They simplify a mesh of triangles by quadric error. |

Each call's arguments are described beside it in mesh/, and a `Blend`'s functions are in mesh/blend.stet.

## Simplifying a model
`decimate` collapses the edges that matter least, and returns `:reached_target` or `:stopped_short`. It never changes the number of components, boundary loops or tunnels. You can ask it to keep more, in any combination:
- `pin_boundary: true` keeps the boundary's vertices as they are.
- `is_locked` picks vertices that keep their ids, positions and data. Others may merge into them.
- `is_seam` picks lines to keep, such as those between materials.
- `decimate_within` keeps the result within a distance of the original, and reports its `error`.

```stet
import geometry/halfedge { Blend, Point, from_polygons_with, no_data }
import vectors { Vec3, vec3 }

type Material = wood | steel

fn position(vertex: Point) -> Point { vertex }
fn move_to(edit vertex: Point, at: Point) { vertex = at }

fn main() {
  // A flat panel of 4 by 4 cells, which is half wood and half steel.
  points = List.filled_by(25, at => vec3(F64(at % 5), F64(at / 5), 0.0))
  var triangles = List<List<Int>>()
  for cell in 0..16 {
    at = cell + cell / 4
    triangles.push([at, at + 1, at + 6])
    triangles.push([at, at + 6, at + 5])
  }

  var panel = from_polygons_with(points, triangles, (_, _) => (), face => {
    if face % 8 < 4 { Material.wood } else { Material.steel }
  })

  (tolerance, target_faces) = (0.001, 0)
  blend = Blend<Point, (), Material> { mix_vertices: Vec3.mix, new_edge: no_data }
  measured = panel.decimate_within(
    tolerance, target_faces, position, move_to, blend,
    is_seam: (_edge, left, right) => left != right,
    is_locked: vertex => vertex == vec3(2.0, 1.0, 0.0),
  )

  // stopped_short: 6 triangles, error 0
  Console.print("{measured.outcome}: {panel.face_count()} triangles, error {measured.error}")
}
```

## What's proved
These hold for every call that returns or is refused. Nothing proves that a call won't panic or run forever. The proofs use sample data types and functions, and not yours.
- A mesh is always a consistently oriented manifold, as core/manifold.stet defines one. Every edit is proved to keep that, and a new mesh is checked for it as it's built.
- Every element is linked into the surface, nothing is linked to a removed one, and `vertices`, `edges` and `faces` list each one once.
- A refused edit leaves the mesh and its data exactly as they were.
- Splits, collapses, triangulation, subdivision and decimation keep vertices − edges + faces the same. Filling or capping a hole adds one to it.
- A removed element's id never comes back, and every edit refuses it. The walks, and the calls that lend your data, refuse just the ids that the mesh doesn't have.
- `outgoing` and `sides` find just the half-edges of their vertex or face, and `halfedge_between` finds one exactly when there is one.
- Splitting an edge, or a face at its center, is refused only for a missing id or a fraction that's out of range.
- Removing a face returns its data, and takes just that face and the edges and vertices that only it used. The rest keep their ids and data, other faces keep their sides and corners, and its sides that stay run along a hole.
- A removal is refused exactly when the face is missing, or touches the boundary at a corner but along neither side there.
- Decimation says that it reached its target exactly when it did.
- Decimation never removes or changes a vertex that it found to be locked, pinned or a junction of seams. One that it found on a seam either goes, or keeps its id and data. Finding them is only tested.
- A tolerance is refused as invalid exactly when it's negative or not a number. The reported error is never above it, and is 0 if no triangle was removed.

Other things are checked on every call, so that a bug gives a panic or a refused build. These are the builder's wiring, the cuts that filling, triangulation and Loop subdivision plan, and each step's indexes and assumptions. A decimation with a tolerance also measures its distances again before it caps the error at the tolerance. That check allows for rounding by the largest coordinate, so it says little beside a huge one.

## What's only tested
Random runs of all the edits are compared with a naive model, and errors with a search of every triangle. Only tests show the following.
- Components, boundary loops and tunnels are each kept, and filling closes just the hole that you named.
- The builder and the edits other than removal give the right polygons, keep the right ids and put your data in the right places.
- Nothing sound is refused, and each refusal gives the right reason. The proofs would allow a collapse or a fill that's always refused, or a decimation that stops at once.
- `to_polygons`, `vertex`, `edge`, `face` and the other walks give the right answers, and every walk is in the right order.
- Seams, their edges' ids and regions are kept.
- Distances are measured rightly, so the result is within the tolerance and the error doesn't understate it.
- The geometry is right, from how far a triangle may turn to how a hole is covered.
- The advice below on removing faces works.
- The examples above run, and a program that imports the package can prove it. slow/importer.sh tries both.
- Local edits don't slow down on a large mesh, and awkward shapes and options don't make decimation far slower. The scripts in test/ check those with wide margins, and only print the other times.

## Known limits
- With no tolerance, a small hole keeps its place, but may lose vertices. A round hole that's smaller than the triangles around it can come down to a triangle with about 40% of its area, and a crack or a thin slot can get shorter.
- With a low target and no tolerance, a thin ribbon can lose its ends. A loose tolerance keeps them.
- Decimation limits each turn of a triangle, and not their sum. So with locks and a very low target, a nearly flat sheet can get a triangle that's upside down.
- A tolerance is measured at vertices, so the middle of a triangle may be further away.
- The errors of several calls can add up. To make levels of detail, decimate a copy of the original for each.
- An id from a different mesh isn't always caught. If you undo edits by going back to a copy, drop the ids that they made.

## Fine print
NOTES.md has the rules that must always hold, and some smaller ones.

### Building and ids
A list that isn't a manifold fails with a `BuildError` that says where. Until the first edit, vertices and faces are in the order that you gave.

An id is good until its element is removed. After that, a call that's given it fails with `:removed_vertex`, `:removed_edge` or `:removed_face`. You can ask first with `has_vertex`, `has_edge` or `has_face`. A half-edge's id has `twin()` and `edge()`, and an edge's id has `halfedge()`.

### Blending
A `Blend` needs `mix_vertices`, and `new_edge` for an edge that's drawn across a face. Use `no_data` for that if E is `()`, or `blend_vertices(mix)` if only your vertices have data. By default, `edge_piece` and `face_piece` copy the whole's data to each piece, and `merge_edges` keeps the first edge's. The shares that pieces are given add up to 1.

### Splitting, collapsing and smoothing
A split cuts the triangles beside its edge in two, and a collapse removes them. Other faces gain or lose a corner. Subdivision smooths a boundary as a curve, and leaves a vertex that has only one face where it is.

### Removing faces
A removal may open a hole, widen one, join two, cut a piece in two or leave an empty mesh. It never copies a vertex, so it fails with `:would_pinch_boundary` if two fans would be left meeting at a corner.
- To remove a large patch, work outward from one face, and retry the ones that were refused.
- A band of triangles can't be cut through. Only a face with four or more sides can join two holes or cut a piece in two.
- To remove a ring, a tube or a torus, cap a hole whenever nothing more will go. Then carry on, trying the triangles before the caps.

### Filling holes
Filling and triangulating clip ears between the outline's own vertices, and add a vertex only if every cut that's left would double an edge. A flat outline may touch or run along itself, and gets triangles with no area there. Triangles may overlap if it crosses itself when it's flattened, or if the cuts that it needs are already edges. The back of a lone triangle can't be filled or capped.

### Moving vertices
Your `move_to` may round a position or snap it to a grid, since decimation judges each collapse by the position that it really gives. So your functions may be called on copies, for collapses that aren't made.

### Seams and locks
`is_locked` is given a vertex's data, and `is_seam` the data of an edge and its two faces, as they were when the call began. A junction is a vertex with one seam edge, or three or more, or any if it's on the boundary. A seam runs from junction to junction or is a ring, and seams divide the faces into regions.
- A junction is never removed, and any other seam vertex goes only by merging along its seam. Those that stay are unchanged.
- No seam vanishes, breaks, or comes to touch itself, another seam or the boundary anywhere new. A ring keeps at least three edges, and no region vanishes, splits or joins another.
- When a seam edge merges with an ordinary edge, it keeps its id and comes first in `merge_edges`.
- Moving a seam counts as error, so straight runs thin out before corners are cut.

### Tolerance
A tolerance is a distance in your positions' units. Allowing for rounding, each original vertex ends within it of the new surface, and of any seam or boundary loop that it was on. Each vertex that's left is within it of the original surface. One that's on a boundary loop, even a locked one, is also within it of that loop as it was. The `error` is the greatest of those distances.

A tolerance of 0 is allowed, and `F64.infinity()` gives the same mesh as `decimate`, with its error. One that's negative or not a number fails with `:invalid_tolerance`, which is a `ToleranceError` and not a `Refusal`. Any finite coordinates are accepted, and a few huge ones don't loosen the tolerance for the rest.

### Speed
On one core, a million triangles take about 0.2 to 0.8 s to build, and 2 to 5 s to decimate to 60,000, depending on the machine and its load. Seams, locks and a tolerance together make that 2 to 6 times as long. A loose tolerance takes about as long as a tight one.

A split, a collapse or a removal takes time in proportion to the faces and edges around it, except when the mesh's lists grow. Filling a hole of n sides usually takes about n log n, and up to n² if it's very spiky. Decimation usually takes about n log n too, but may take longer around a vertex that has thousands of edges.
