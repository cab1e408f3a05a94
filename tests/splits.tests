import halfedge { blend_vertices, from_polygons }
import ./checks { expect_sound }
import ./labeled { between, edges_at, face_labels, face_on, labeled, named, spelling }
import ./samples { Sample }

test "splitting an edge cuts the triangles beside it, and shares out their data" {
  var mesh = labeled([[0, 1, 2], [1, 0, 3]])
  halfedge = between(mesh, "a", "b")
  middle = mesh.split_edge(halfedge, 0.25, spelling())
  expect_sound(mesh)
  expect mesh.vertex(middle) == "(a b 0.25)" and mesh.target(halfedge) == middle
  expect mesh.edge(halfedge.edge()) == "ab*0.25"
  expect edges_at(mesh, middle).sorted() == ["ab*0.25", "ab*0.75", "in A", "in B"]
  expect face_on(mesh, "c", "a") == "A*0.25" and face_on(mesh, "b", "c") == "A*0.75"
  expect face_on(mesh, "a", "d") == "B*0.25" and face_on(mesh, "d", "b") == "B*0.75"
}

test "splitting an edge only adds a corner to a larger face or to a hole" {
  var mesh = labeled([[0, 1, 2, 3]])
  _ = mesh.split_edge(between(mesh, "b", "a"), 0.5, spelling())
  expect_sound(mesh)
  expect mesh.to_polygons().polygons == [[0, 4, 1, 2, 3]] and face_labels(mesh) == ["A"]
}

test "a split has to be on its edge" {
  var mesh = labeled([[0, 1, 2]])
  fraction = each(-0.1, 1.1, F64.nan())
  expect mesh.split_edge(between(mesh, "a", "b"), fraction, spelling()) fails :fraction_out_of_range
}

test "a face is cut between two corners" {
  var mesh = labeled([[0, 1, 2, 3, 4]])
  face = mesh.faces()[0]
  cut = mesh.split_face(face, named(mesh, "e"), named(mesh, "b"), spelling())
  expect_sound(mesh)
  expect cut == between(mesh, "e", "b") and mesh.face_of(cut) == face
  expect mesh.edge(cut.edge()) == "in A"
  expect face_on(mesh, "a", "b") == "A*0.33" and face_on(mesh, "b", "c") == "A*0.67"
}

test "a cut that would double an edge is refused, even if that edge is in another face" {
  var mesh = labeled([[0, 1, 2, 3], [2, 1, 0], [3, 2, 4]])
  (face, at) = (mesh.faces()[0], mesh.vertices())
  expect mesh.split_face(face, at[0], at[1], spelling()) fails :already_joined
  expect mesh.split_face(face, at[0], at[2], spelling()) fails :already_joined
  expect mesh.split_face(face, at[1], at[1], spelling()) fails :same_corner
  expect mesh.split_face(face, at[1], at[4], spelling()) fails :not_a_corner
  expect mesh.split_face(face, at[1], at[3], spelling()) succeeds
}

test "a face is cut into a triangle for each side, around the mean of its corners" {
  var mesh = labeled([[0, 1, 2, 3]])
  center = mesh.split_face_at_center(mesh.faces()[0], spelling())
  expect_sound(mesh)
  expect mesh.vertex(center) == "(((a b 0.5) c 0.33) d 0.25)"
  expect edges_at(mesh, center) == List.filled(4, "in A")
  expect face_labels(mesh) == List.filled(4, "A*0.25")
}

fn mix(a: F64, b: F64, fraction: F64) -> F64 { a + (b - a) * fraction }

test "a mesh with data only on its vertices needs just one function" {
  var mesh = from_polygons([0.0, 3.0, 9.0, 0.0], Sample.tetrahedron.polygons())
  expect mesh.vertex(mesh.split_face_at_center(mesh.faces()[0], blend_vertices(mix))) == 4.0
}
