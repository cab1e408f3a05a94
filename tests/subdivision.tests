import halfedge { Point, from_polygons }
import vectors { vec3 }
import ./checks { expect_sound }
import ./labeled { face_labels, labeled, spelling }
import ./model
import ./samples { Sample }
import ./solids { Solid, crumpled, is_all_triangles, itself, linear, points_of, shape_of }

fn has_point(mesh: Solid, x: F64, y: F64, z: F64) -> Bool {
  points_of(mesh).any(point => (point - vec3(x, y, z)).length() < 1e-12)
}

test "Catmull-Clark puts a cube's points where the textbook does" {
  var mesh = solids.cube()
  corner = mesh.vertices()[7]
  mesh.subdivide_catmull_clark(linear())
  expect (mesh.vertex_count(), mesh.face_count()) == (26, 24)
  expect (mesh.vertex(corner) - 5.0 / 9.0).length() < 1e-12
  expect has_point(mesh, 0.75, 0.0, -0.75) and has_point(mesh, 0.0, 1.0, 0.0)
}

test "Loop puts an octahedron's points where the textbook does" {
  var mesh = solids.octahedron()
  mesh.subdivide_loop(linear())
  expect (mesh.vertex_count(), mesh.face_count()) == (18, 32)

  // With four neighbors, each has a weight of 31/256.
  expect has_point(mesh, 0.0, 0.0, 132.0 / 256.0) and has_point(mesh, 0.375, -0.375, 0.0)
}

test "a boundary is smoothed by its own vertices alone, and its corners stay" {
  var points = solids.sheet_points(2)
  points[1].z = 8.0
  points[4].z = 100.0
  var mesh = from_polygons(points, samples.halved(samples.grid(2, 2)))
  if each(true, false) {
    mesh.subdivide_loop(linear())
  } else {
    mesh.subdivide_catmull_clark(linear())
  }

  expect has_point(mesh, 1.0, 0.0, 6.0) and has_point(mesh, 1.5, 0.0, 4.0)
  expect has_point(mesh, 2.0, 0.0, 0.0) and has_point(mesh, 0.125, 0.125, 1.0)
}

test "edges and faces hand their data on to their pieces" {
  var mesh = labeled([[0, 1, 2]])
  mesh.subdivide_loop(spelling())
  expect face_labels(mesh) == List.filled(4, "A*0.25")
  expect mesh.edges().map(edge => mesh.edge(edge)).sorted().join(" ")
    == "ab*0.5 ab*0.5 ac*0.5 ac*0.5 bc*0.5 bc*0.5 in A in A in A"

  mesh = labeled([[0, 1, 2, 3, 4]])
  mesh.subdivide_catmull_clark(spelling())
  expect face_labels(mesh) == List.filled(5, "A*0.2")
  expect mesh.edges().count(edge => mesh.edge(edge) == "in A") == 5
}

test "Loop refuses a mesh that has any other polygon" {
  var mesh = labeled([[0, 1, 2], [1, 0, 3, 4]])
  expect mesh.subdivide_loop(spelling()) fails :not_all_triangles
  expect mesh.to_polygons() == labeled([[0, 1, 2], [1, 0, 3, 4]]).to_polygons()
}

// The collapses leave gaps among the indexes, which the new elements then fill.
fn with_gaps(sample: Sample) -> Solid {
  var mesh = crumpled(sample, 1)
  for edge in mesh.edges().first_items(each(0, 4)) {
    if mesh.collapse_refusal(edge) is none {
      _ = mesh.collapse_edge(edge.halfedge(), 0.5, linear())
    }
  }

  mesh
}

test "Catmull-Clark keeps the shape, and leaves quads" {
  var mesh = with_gaps(each(Sample.all))
  before = copy mesh
  for _ in 0..2 { mesh.subdivide_catmull_clark(linear()) }
  expect_sound(mesh)
  expect shape_of(mesh) == shape_of(before)
  expect mesh.faces().all(face => mesh.sides(face).size == 4)
  expect mesh.face_count() == 4 * model.all_sides(before.to_polygons().polygons).size
  expect before.vertices()
    .all(vertex => mesh.neighbors(vertex).size == before.neighbors(vertex).size)
}

test "Loop keeps the shape, and leaves triangles" {
  var mesh = with_gaps(each(Sample.all))
  mesh.triangulate(itself, linear())
  before = copy mesh
  for _ in 0..2 { mesh.subdivide_loop(linear()) }
  expect_sound(mesh)
  expect shape_of(mesh) == shape_of(before)
  expect is_all_triangles(mesh) and mesh.face_count() == 16 * before.face_count()
  expect before.vertices()
    .all(vertex => mesh.neighbors(vertex).size == before.neighbors(vertex).size)
}
