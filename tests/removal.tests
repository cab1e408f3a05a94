import halfedge { Decimation, FaceId, Mesh, from_polygons, from_polygons_with }
import random
import vectors { vec3 }
import ./checks { expect_sound }
import ./labeled { Labeled, between, labeled, named }
import ./model { Shape }
import ./samples { Sample }
import ./solids { Solid, crumpled, is_all_triangles, itself, linear, shape_of }

fn counts<V: Owned + Copy, E: Owned + Copy, F: Owned + Copy>(
  mesh: Mesh<V, E, F>,
) -> (Int, Int, Int) {
  (mesh.vertex_count(), mesh.edge_count(), mesh.face_count())
}

fn hole_sizes<V: Owned + Copy, E: Owned + Copy, F: Owned + Copy>(mesh: Mesh<V, E, F>) -> List<Int> {
  mesh.boundary_loops().map(rim => Int(rim.size)).sorted()
}

// Expects that all of a mesh was in the earlier one, with the same ids and data.
fn expect_part_of(mesh: Labeled, earlier: Labeled) {
  expect_sound(mesh)
  expect mesh.vertices().all(vertex => mesh.vertex(vertex) == earlier.vertex(vertex))
  for edge in mesh.edges() {
    expect mesh.edge(edge) == earlier.edge(edge)
    expect mesh.origin(edge.halfedge()) == earlier.origin(edge.halfedge())
    expect mesh.target(edge.halfedge()) == earlier.target(edge.halfedge())
  }

  for face in mesh.faces() {
    expect mesh.face(face) == earlier.face(face) and mesh.sides(face) == earlier.sides(face)
  }
}

test "a removed face's sides run along the hole, and any of them can cap it" {
  polygons = Sample.tetrahedron.polygons()
  var mesh = from_polygons_with([0, 1, 2, 3], polygons, (_, _) => (), at => at + 7)
  face = mesh.faces()[0]
  sides = mesh.sides(face)
  expect mesh.remove_face(face) == 7
  expect_sound(mesh)
  expect counts(mesh) == (4, 6, 3)
  expect mesh.boundary_loops().map(rim => Set.of(rim)) == [Set.of(sides)]

  _ = mesh.cap_hole(sides[each(0..3)], 0)
  capped = mesh.to_polygons()
  expect model.canonical(capped.polygons) == model.canonical(polygons)
  expect mesh.face(face) fails :removed_face
  expect mesh.remove_face(face) fails :removed_face
  expect mesh.to_polygons() == capped
}

test "removing a face opens a hole, and removing the next joins that to the rim" {
  whole = labeled(samples.grid(3, 3))
  var mesh = copy whole
  expect mesh.remove_face(whole.faces()[4]) == "E"
  expect counts(mesh) == (16, 24, 8) and hole_sizes(mesh) == [4, 12]
  expect_part_of(mesh, whole)

  expect mesh.remove_face(whole.faces()[1]) == "B"
  expect counts(mesh) == (16, 22, 7) and hole_sizes(mesh) == [16]
  expect_part_of(mesh, whole)
}

test "a grid's corner and its two edges go with their face" {
  whole = labeled(samples.grid(3, 3))
  var mesh = copy whole
  expect mesh.remove_face(whole.faces()[0]) == "A"
  expect counts(mesh) == (15, 22, 8) and hole_sizes(mesh) == [12]
  expect mesh.vertex(named(whole, "a")) fails :removed_vertex
  expect mesh.edge(between(whole, "a", "b").edge()) fails :removed_edge
  expect mesh.edge(between(whole, "a", "e").edge()) fails :removed_edge
  expect_part_of(mesh, whole)
}

test "removing the middle of a row cuts it in two" {
  whole = labeled(samples.grid(3, 1))
  var mesh = copy whole
  expect mesh.remove_face(whole.faces()[1]) == "B"
  expect counts(mesh) == (8, 8, 2) and hole_sizes(mesh) == [4, 4]
  expect model.shape(mesh.to_polygons().polygons).components == 2
  expect_part_of(mesh, whole)
}

test "a spike's tip goes with its last face, and stays gone once the hole is filled" {
  var mesh = crumpled(:octahedron, 1)
  top = mesh.vertices()[0]
  for face in mesh.faces_around(top) {
    expect mesh.has_vertex(top)
    mesh.remove_face(face)
    expect_sound(mesh)
  }

  expect counts(mesh) == (5, 8, 4) and hole_sizes(mesh) == [4]
  _ = mesh.fill_hole(mesh.boundary_loops()[0][0], (), itself, linear())
  expect counts(mesh) == (5, 9, 6) and is_all_triangles(mesh)
  expect shape_of(mesh) == Shape { components: 1, boundary_loops: 0, tunnels: 0 }
  expect mesh.vertex(top) fails :removed_vertex
}

test "removing the last face leaves an empty mesh, which the other edits accept" {
  var mesh = from_polygons(solids.sheet_points(2)[..5], [[0, 1, 2, 4, 3]])
  mesh.remove_face(mesh.faces()[0])
  expect counts(mesh) == (0, 0, 0) and mesh.boundary_loops().is_empty()
  out = mesh.to_polygons()
  expect out.vertices.is_empty() and out.polygons.is_empty() and out.faces.is_empty()

  mesh.subdivide_loop(linear())
  mesh.subdivide_catmull_clark(linear())
  mesh.triangulate(itself, linear())
  expect mesh.decimate(0, itself, (edit _, _) => {}, linear()) == :reached_target

  // A target below 0 can't be met, so decimation has to look for something to collapse.
  (target, outcome) = each((0, Decimation.reached_target), (-1, Decimation.stopped_short))
  expect mesh.decimate(target, itself, (edit _, _) => {}, linear()) == outcome
  measured = mesh.decimate_within(0.1, target, itself, (edit _, _) => {}, linear())
  expect measured.outcome == outcome and measured.error == 0.0
  expect counts(mesh) == (0, 0, 0)
}

test "a face that touches the boundary at just a corner is refused, and nothing changes" {
  (polygons, first, second) = each(
    // The two holes would meet at a point.
    (samples.grid(4, 4), 5, 10),
    // The hole would meet the rim at a point.
    (samples.grid(3, 3), 4, 0),
    // The faces around the top have to go in order.
    (Sample.octahedron.polygons(), 0, 2),
    // The rest of the strip would hang together by one vertex.
    (samples.halved(samples.grid(3, 1)), 1, 2),
  )

  var mesh = labeled(polygons)
  faces = mesh.faces()
  _ = mesh.remove_face(faces[first])
  before = copy mesh
  expect mesh.remove_face(faces[second]) fails :would_pinch_boundary
  expect counts(mesh) == counts(before)
  expect_part_of(mesh, before)
}

// Removes what it can of some faces, trying those that were refused again until none will go.
fn remove_patch(edit mesh: Solid, faces: [FaceId]) {
  loop {
    before = mesh.face_count()
    for face in faces {
      if not mesh.has_face(face) { continue }
      is_first = faces.all(other => mesh.has_face(other))
      is_beside_hole = mesh.sides(face).any(side => mesh.is_boundary_edge(side.edge()))
      if is_first or is_beside_hole {
        _ = mesh.remove_face(face) catch :would_pinch_boundary {}
      }
    }

    if mesh.face_count() == before { return }
  }
}

test "a large patch goes if it's worked outward from one face, in any order" (seed: u64) {
  var mesh = solids.sheet(10), rng = random.new(seed)
  var patch = mesh.faces().filter(face => {
    mesh.corners(face).all(corner => (mesh.vertex(corner) - vec3(5.0, 5.0, 0.0)).length() < 4.5)
  })

  rng.shuffle(edit patch)
  remove_patch(edit mesh, patch)
  expect mesh.face_count() == 200 - patch.size
}

test "a band of triangles can't be cut through" {
  var band = from_polygons(solids.grid_points(3, 1), samples.halved(samples.grid(3, 1)))
  expect band.remove_face(band.faces()[each(2, 3)]) fails :would_pinch_boundary
}

test "a tube or a torus goes only if holes are capped along the way" (seed: u64) {
  var rng = random.new(seed)
  var mesh = if each(true, false) { solids.torus(8, 6) } else { solids.crumpled(:tube, seed) }
  var faces = mesh.faces()
  rng.shuffle(edit faces)
  remove_patch(edit mesh, faces)
  expect mesh.face_count() > 0
  for _ in 0..4 {
    [rim, ..] = mesh.boundary_loops() else break
    _ = mesh.cap_hole(rim[0], ())

    // The triangles come before the caps, or a cap could just open its own hole again.
    remove_patch(edit mesh, mesh.faces().sorted_by(face => mesh.sides(face).size))
  }

  expect mesh.face_count() == 0
}
