import halfedge { Refusal }
import ./checks { expect_sound }
import ./labeled { between, edges_at, face_labels, labeled, named, spelling }
import ./samples { Sample }

test "a collapse removes the triangles on the edge, and merges their other edges" {
  var mesh = labeled(Sample.octahedron.polygons())
  target = named(mesh, "b")
  expect mesh.collapse_edge(between(mesh, "a", "b"), 0.25, spelling()) == target
  expect_sound(mesh)
  expect mesh.vertex(target) == "(a b 0.25)"
  expect edges_at(mesh, target).sorted() == ["ad", "bc+ac", "be+ae", "bf"]
  expect face_labels(mesh) == ["B", "C", "E", "F", "G", "H"]
}

test "a larger face only loses a corner" {
  var mesh = labeled(Sample.cube.polygons())
  _ = mesh.collapse_edge(between(mesh, "a", "b"), 1.0, spelling())
  expect_sound(mesh)
  expect mesh.to_polygons().polygons.map(corners => corners.size) == [3, 4, 3, 4, 4, 4]
}

fn expect_refused(polygons: [List<Int>], origin: Str, target: Str, reason: Refusal) {
  var mesh = labeled(polygons)
  halfedge = if each(true, false) {
    between(mesh, origin, target)
  } else {
    between(mesh, target, origin)
  }

  expect mesh.collapse_refusal(halfedge.edge()) == reason
  _ = mesh.collapse_edge(halfedge, 0.5, spelling()) catch refusal {
    expect refusal == reason
    return
  }

  panic("the collapse was allowed")
}

test "a collapse that would spoil the surface is refused with the reason" {
  expect_refused([[0, 1, 2], [1, 0, 3]], "a", "b", :would_pinch_boundary)
  expect_refused(Sample.triangle.polygons(), "a", "b", :would_close_hole)
  expect_refused(Sample.octahedron.polygons()[1..], "a", "b", :would_close_hole)
  expect_refused(Sample.quad_torus.polygons(), "a", "b", :would_double_edge)
  expect_refused([[0, 2, 3, 1, 4, 5], [0, 1, 3, 2], [0, 5, 4, 1]], "a", "b", :would_pinch_face)
  expect_refused(Sample.tetrahedron.polygons(), "a", "b", :would_flatten)
  expect_refused([[0, 1, 2, 3], [3, 2, 1, 0]], "a", "b", :would_flatten)
}

test "a common neighbor is found among many" {
  // Two cones on one rim, with a further vertex in the triangle of the tip and the first two.
  var polygons: List<List<Int>> = [[0, 2, 22], [2, 3, 22], [3, 0, 22], [1, 3, 2]]
  for at in 1..20 {
    (here, next) = (2 + at, 2 + (at + 1) % 20)
    polygons.extend([[0, here, next].list(), [1, next, here].list()])
  }

  expect_refused(polygons, "a", each("c", "d"), :would_double_edge)
}

test "a collapse has to be on its edge" {
  var mesh = labeled(Sample.cube.polygons())
  halfedge = between(mesh, "a", "b")
  expect mesh.collapse_edge(
    halfedge,
    each(-0.1, 1.1, F64.nan()),
    spelling(),
  ) fails :fraction_out_of_range
}

test "ids of removed elements are caught, even after their memory is reused" {
  var mesh = labeled(Sample.octahedron.polygons())
  (vertex, halfedge, face) = (named(mesh, "a"), between(mesh, "a", "b"), mesh.faces()[0])
  _ = mesh.collapse_edge(halfedge, 0.5, spelling())
  if each(true, false) {
    _ = mesh.split_edge(between(mesh, "c", "d"), 0.5, spelling())
  }

  expect not (mesh.has_vertex(vertex) or mesh.has_edge(halfedge.edge()) or mesh.has_face(face))
  expect mesh.vertex(vertex) fails :removed_vertex
  expect mesh.neighbors(vertex) fails :removed_vertex
  expect mesh.edge(halfedge.edge()) fails :removed_edge
  expect mesh.next(halfedge.twin()) fails :removed_edge
  expect mesh.collapse_refusal(halfedge.edge()) == :removed_edge
  expect mesh.collapse_edge(halfedge, 0.5, spelling()) fails :removed_edge
  expect mesh.split_edge(halfedge, 0.5, spelling()) fails :removed_edge
  expect mesh.face(face) fails :removed_face
  expect mesh.split_face_at_center(face, spelling()) fails :removed_face
}
