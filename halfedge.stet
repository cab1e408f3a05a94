// Editable surface meshes that carry your own data on their vertices, edges and faces.
//
// A mesh is always a consistently oriented manifold, which may have a boundary. An edit that would
// make it anything else fails with a reason, and changes nothing.

pub module

part mesh/ids, mesh/polygons, mesh/walks, mesh/inputs
part mesh/blend, mesh/splits, mesh/collapses, mesh/removal, mesh/filling
part mesh/subdivision, mesh/decimation

import math
import ./core/agenda { Agenda }
import ./core/constraints { Constraints }
import ./core/decimator { Collapse }
import ./core/ears
import ./core/gauge { Fit }
import ./core/geometry
import ./core/job { Job }
import ./core/pool { Pool }
import ./core/topology {
  Merge, Topology, chord_joins, edge_of, ends_are_here, first_half, has_no_slits,
  have_different_origins, no_face, removal_keeps_shared_vertices, tips_are_new, turn_begins,
  turn_once, twin, two_spokes_are_made,
}
import ./core/wiring

pub type BuildError = wiring.BuildError

// A position, which is a Vec3<F64> from std's vectors.
pub type Point = geometry.Point

// V, E and F are the data on each vertex, edge and face. Use () for one that needs none.
pub type Mesh<V: Owned + Copy, E: Owned + Copy, F: Owned + Copy> {
  topology: Topology,
  vertex_pool: Pool<V>,
  edge_pool: Pool<E>,
  face_pool: Pool<F>,
}
  claim @topology.is_manifold()

  // The links and the pools agree on which elements there are.
  claim every vertex: Int { @vertex_pool.has(vertex) == @topology.has_vertex(vertex) }
  claim every face: Int { @face_pool.has(face) == @topology.has_face(face) }
  claim every h: Int { (h >= 0 and @edge_pool.has(h / 2)) == @topology.is_linked(h) }

  // No edit brings an id back. The methods that are left out only lend the user's data.
  claim every method except [vertex, edge, face] { @follows(old self) }

// Why a call was refused.
pub type Refusal =
  | removed_vertex
  | removed_edge
  | removed_face
  | fraction_out_of_range
  | not_a_corner
  | same_corner
  | already_joined
  | would_pinch_boundary
  | would_close_hole
  | would_double_edge
  | would_pinch_face
  | would_flatten
  | not_a_hole
  | position_not_finite
  | not_all_triangles

pub Refusal is Shown {
  fn text(self) -> Text {
    match self {
      :removed_vertex => "the vertex is no longer in the mesh"
      :removed_edge => "the edge is no longer in the mesh"
      :removed_face => "the face is no longer in the mesh"
      :fraction_out_of_range => "the fraction isn't from 0 to 1"
      :not_a_corner => "the vertex isn't a corner of the face"
      :same_corner => "an edge can't join a corner to itself"
      :already_joined => "the two vertices already share an edge"
      :would_pinch_boundary => "the boundary would pass through a vertex twice"
      :would_close_hole => "the edge is on a hole that has only three sides"
      :would_double_edge => "the edge's ends share a neighbor that isn't on a triangle with it"
      :would_pinch_face => "the edge's ends are both corners of another face"
      :would_flatten => "the result would be two triangles back to back"
      :not_a_hole => "the half-edge runs along a face, not a hole"
      :position_not_finite => "a vertex's position isn't finite"
      :not_all_triangles => "the mesh has a face that isn't a triangle"
    }
  }
}

pub fn Mesh.vertex_count(self) -> Int { @vertex_pool.count() }
pub fn Mesh.edge_count(self) -> Int { @edge_pool.count() }
pub fn Mesh.face_count(self) -> Int { @face_pool.count() }

// Vertices, less edges, plus faces. That's twice the components, less twice the tunnels, less the
// boundary loops.
pub spec fn Mesh.euler_characteristic(self) -> Int {
  @vertex_pool.count() - @edge_pool.count() + @face_pool.count()
}

// Whether each element here either was in the earlier mesh, or has an id that's newer than it.
pub spec fn Mesh.follows(self, earlier: Mesh<V, E, F>) -> Bool {
  @vertex_pool.follows(earlier.vertex_pool)
    and @edge_pool.follows(earlier.edge_pool)
    and @face_pool.follows(earlier.face_pool)
}
