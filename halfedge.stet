// Editable surface meshes that carry your own data on their vertices, edges and faces.
//
// A mesh is always a consistently oriented manifold, which may have a boundary. An edit that would
// make it anything else fails with a reason, and changes nothing.

pub module

part mesh/ids, mesh/polygons, mesh/walks

import ./core/pool { Pool }
import ./core/topology { Topology, edge_of, first_half, twin }
import ./core/wiring

pub type BuildError = wiring.BuildError

// V, E and F are the data on each vertex, edge and face. Use () for one that needs none.
pub type Mesh<V: Owned + Copy, E: Owned + Copy, F: Owned + Copy> {
  topology: Topology,
  vertex_pool: Pool<V>,
  edge_pool: Pool<E>,
  face_pool: Pool<F>,
}

// Why a call was refused.
pub type Refusal = removed_vertex | removed_edge | removed_face

pub Refusal is Shown {
  fn text(self) -> Text {
    match self {
      :removed_vertex => "the vertex is no longer in the mesh"
      :removed_edge => "the edge is no longer in the mesh"
      :removed_face => "the face is no longer in the mesh"
    }
  }
}

pub fn Mesh.vertex_count(self) -> Int { @vertex_pool.count() }
pub fn Mesh.edge_count(self) -> Int { @edge_pool.count() }
pub fn Mesh.face_count(self) -> Int { @face_pool.count() }
