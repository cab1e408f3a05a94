// Laws about several calls at once. This file is only here for its proofs.
import ./halfedge { EdgeId, FaceId, HalfedgeId, Mesh, VertexId }

type AnyMesh = Mesh<Int, Int, Int>

// Each edit claims that its mesh follows the one before. So a mesh follows all of its earlier
// selves.
pub proof fn follows_across_edits(first: AnyMesh, second: AnyMesh, third: AnyMesh) {
  require second.follows(first) and third.follows(second)
  claim third.follows(first)
}

// An id that was in a mesh, and then wasn't, is in no later one.
pub proof fn removed_ids_stay_removed(first: AnyMesh, second: AnyMesh, third: AnyMesh) {
  require second.follows(first) and third.follows(second)
  claim every vertex: VertexId {
    if first.has_vertex(vertex) and not second.has_vertex(vertex) { not third.has_vertex(vertex) }
  }

  claim every edge: EdgeId {
    if first.has_edge(edge) and not second.has_edge(edge) { not third.has_edge(edge) }
  }

  claim every face: FaceId {
    if first.has_face(face) and not second.has_face(face) { not third.has_face(face) }
  }
}

// A cap may reuse the index of the face that it replaces, but never has its id.
pub fn replace_face(edit mesh: AnyMesh, face: FaceId, rim: HalfedgeId) {
  claim if succeeds { not mesh.has_face(face) }

  removed = mesh.remove_face(face)
  _ = mesh.cap_hole(rim, removed)
}

// The calls that lend the user's data refuse just the ids that the mesh doesn't have.
pub fn read_data(mesh: AnyMesh, vertex: VertexId, edge: EdgeId, face: FaceId) -> (Int, Int, Int) {
  claim succeeds == (mesh.has_vertex(vertex) and mesh.has_edge(edge) and mesh.has_face(face))

  (mesh.vertex(vertex), mesh.edge(edge), mesh.face(face))
}

// No edge is doubled, no face has a corner twice, and a vertex is on a hole at most once.
pub proof fn nothing_meets_twice(mesh: AnyMesh, a: HalfedgeId, b: HalfedgeId) {
  require mesh.has_edge(a.edge()) and mesh.has_edge(b.edge())
  require a != b and mesh.origin(a) == mesh.origin(b)
  claim mesh.target(a) != mesh.target(b) and mesh.face_of(a) != mesh.face_of(b)
}
