import halfedge { Mesh, from_polygons, from_polygons_with }
import ./checks { expect_sound }
import ./samples { Sample }

// 6 7 8
// 3 4 5
// 0 1 2
fn window() -> Mesh<Int, (Int, Int), Int> {
  vertices = List.filled_by(9, at => Int(at))
  from_polygons_with(vertices, samples.grid(2, 2), (low, high) => (low, high), at => at)
}

test "every walk agrees with the polygon list" {
  polygons = each(Sample.all).polygons()
  expect_sound(from_polygons(List.filled(samples.vertex_count(polygons), ()), polygons))
}

test "neighbors go counterclockwise, and on a boundary from one side to the other" {
  mesh = window()
  at = mesh.vertices()
  expect mesh.neighbors(at[4]).map(vertex => mesh.vertex(vertex)) is [1, 5, 7, 3]
    | [5, 7, 3, 1]
    | [7, 3, 1, 5]
    | [3, 1, 5, 7]
  expect mesh.neighbors(at[1]).map(vertex => mesh.vertex(vertex)) == [2, 4, 0]
  expect mesh.faces_around(at[1]).map(face => mesh.face(face)) == [1, 0]
  expect mesh.outgoing(at[1]).map(side => mesh.edge(side.edge())) == [(1, 2), (1, 4), (0, 1)]
}

test "a boundary runs against the faces beside it" {
  mesh = window()
  at = mesh.vertices()
  rim = mesh.loop_from(try mesh.halfedge_between(at[1], at[0]))
  expect rim.map(side => mesh.vertex(mesh.origin(side))) == [1, 0, 3, 6, 7, 8, 5, 2]
  expect mesh.halfedge_between(at[0], at[4]) is none and mesh.halfedge_between(at[0], at[0]) is none
}

test "data can be changed in place" {
  var mesh = window()
  (vertex, edge, face) = (mesh.vertices()[8], mesh.edges()[0], mesh.faces()[3])
  mesh.vertex(vertex) += 10
  mesh.edge(edge).1 = 20
  mesh.face(face) = 30
  expect (mesh.vertex(vertex), mesh.edge(edge), mesh.face(face)) == (18, (0, 20), 30)
}
