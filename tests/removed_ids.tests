// Every call that takes an id, tried with one that has been removed.
import halfedge { FaceId, HalfedgeId, Point, VertexId }
import ./labeled { Labeled, between, labeled, named, spelling }
import ./samples { Sample }

data Removed { vertex: VertexId, halfedge: HalfedgeId, face: FaceId }

// Collapses an edge of a sheet. In half of the runs, splits then reuse each index that it freed.
fn after_collapse() -> (Labeled, Removed) {
  var mesh = labeled(Sample.sheet.polygons())
  halfedge = between(mesh, "b", "f")
  removed = Removed {
    vertex: mesh.origin(halfedge),
    halfedge: each(halfedge, halfedge.twin()),
    face: mesh.face_of(halfedge) else panic("that edge has two faces"),
  }

  _ = mesh.collapse_edge(halfedge, 0.5, spelling())
  if each(true, false) {
    _ = mesh.split_edge(between(mesh, "k", "l"), 0.5, spelling())
  }

  (mesh, removed)
}

fn nowhere(_vertex: Text) -> Point { Point.zero() }

test "every call refuses a removed vertex" {
  (edited, Removed { vertex, .. }) = after_collapse()
  var mesh = edited
  other = named(mesh, "k")
  face = mesh.faces_around(other)[0]
  expect not mesh.has_vertex(vertex)
  expect mesh.vertex(vertex) fails :removed_vertex
  expect mesh.outgoing(vertex) fails :removed_vertex
  expect mesh.neighbors(vertex) fails :removed_vertex
  expect mesh.faces_around(vertex) fails :removed_vertex
  expect mesh.is_boundary_vertex(vertex) fails :removed_vertex
  expect mesh.halfedge_between(vertex, other) fails :removed_vertex
  expect mesh.halfedge_between(other, vertex) fails :removed_vertex
  expect mesh.split_face(face, vertex, other, spelling()) fails :removed_vertex
  expect mesh.split_face(face, other, vertex, spelling()) fails :removed_vertex
}

test "every call refuses a removed edge" {
  (edited, Removed { halfedge, .. }) = after_collapse()
  var mesh = edited
  expect not mesh.has_edge(halfedge.edge())
  expect mesh.edge(halfedge.edge()) fails :removed_edge
  expect mesh.is_boundary_edge(halfedge.edge()) fails :removed_edge
  expect mesh.collapse_refusal(halfedge.edge()) == :removed_edge
  expect mesh.next(halfedge) fails :removed_edge
  expect mesh.previous(halfedge) fails :removed_edge
  expect mesh.origin(halfedge) fails :removed_edge
  expect mesh.target(halfedge) fails :removed_edge
  expect mesh.face_of(halfedge) fails :removed_edge
  expect mesh.loop_from(halfedge) fails :removed_edge
  expect mesh.split_edge(halfedge, 0.5, spelling()) fails :removed_edge
  expect mesh.collapse_edge(halfedge, 0.5, spelling()) fails :removed_edge
  expect mesh.cap_hole(halfedge, "lid") fails :removed_edge
  expect mesh.fill_hole(halfedge, "lid", nowhere, spelling()) fails :removed_edge
}

test "every call refuses a removed face" {
  (edited, Removed { face, .. }) = after_collapse()
  var mesh = edited
  expect not mesh.has_face(face)
  expect mesh.face(face) fails :removed_face
  expect mesh.sides(face) fails :removed_face
  expect mesh.corners(face) fails :removed_face
  expect mesh.split_face(face, named(mesh, "k"), named(mesh, "g"), spelling()) fails :removed_face
  expect mesh.split_face_at_center(face, spelling()) fails :removed_face
  expect mesh.triangulate_face(face, nowhere, spelling()) fails :removed_face
  expect mesh.remove_face(face) fails :removed_face
}
