// Removing faces.
part of halfedge

// Removes a face, along with the edges and vertices that only it used, and returns its data. Its
// other sides keep their ids, and run along the hole. It's refused if the face touches the boundary
// at a corner but along neither side there, since that vertex would be left with two fans.
pub fn Mesh.remove_face(edit self, face: FaceId) -> F fails Refusal {
  spec before = old self
  claim (fails :removed_face) == not before.has_face(face)
  claim succeeds == (before.has_face(face) and not before.topology.would_pinch_without(face.index))
  claim if fails { identical(self, before) }
  claim if succeeds { identical(result, before.face_pool.at(face.index)) }
  claim if succeeds { @topology.is_removal(before.topology, face.index) }
  claim if succeeds { @has_all_but(face, before) }
  claim @is_part_of(before)

  index = @face_index(face)
  sides = @topology.sides(index)
  if sides.any(side => would_pinch_corner(@topology, side)) { fail :would_pinch_boundary }

  corners = sides.map(side => @topology.origin(side))
  removed = @face_pool.at(index)
  @face_pool.remove(index)
  @topology.remove_face(index)
  proof removal_keeps_shared_vertices(old @topology, @topology, index)
  for at, side in sides {
    invariant @edge_pool.is_part_of(old @edge_pool) and @edge_pool.follows(old @edge_pool)
    invariant every edge: Int {
      @edge_pool.has(edge)
        == ((old @edge_pool).has(edge)
          and (@topology.is_linked(2 * edge)
            or not (sides[..at].has(2 * edge) or sides[..at].has(2 * edge + 1))))
    }

    if not @topology.is_linked(side) { @edge_pool.remove(edge_of(side)) }
  }

  for at, corner in corners {
    invariant @vertex_pool.is_part_of(old @vertex_pool) and @vertex_pool.follows(old @vertex_pool)
    invariant every vertex: Int {
      @vertex_pool.has(vertex)
        == ((old @vertex_pool).has(vertex)
          and (@topology.has_vertex(vertex) or not corners[..at].has(vertex)))
    }

    if not @topology.has_vertex(corner) { @vertex_pool.remove(corner) }
  }

  removed
}

// Whether the mesh has just the earlier one's other faces, and the edges and vertices that they
// use.
spec fn Mesh.has_all_but(self, face: FaceId, earlier: Mesh<V, E, F>) -> Bool {
  every other: FaceId {
    @has_face(other) == (earlier.has_face(other) and other != face)
  }
    and every edge: EdgeId {
      @has_edge(edge)
        == (earlier.has_edge(edge) and earlier.topology.is_edge_of_another(edge.index, face.index))
    }
    and every vertex: VertexId {
      @has_vertex(vertex)
        == (earlier.has_vertex(vertex)
          and earlier.topology.is_corner_of_another(vertex.index, face.index))
    }
}

// Whether every element here was in the earlier mesh, with the same id and data.
spec fn Mesh.is_part_of(self, earlier: Mesh<V, E, F>) -> Bool {
  @vertex_pool.is_part_of(earlier.vertex_pool)
    and @edge_pool.is_part_of(earlier.edge_pool)
    and @face_pool.is_part_of(earlier.face_pool)
}

// Whether a side's origin is on a hole that its face isn't next to there. The turn around the
// vertex comes last, so that removing all of a large fan in order takes linear time.
fn would_pinch_corner(topology: Topology, side: Int) -> Bool {
  spec is_sound = topology.is_surface() and topology.is_linked(side)
  claim if is_sound { result == topology.only_touches_hole(side) }

  not topology.is_on_hole(twin(side))
    and not topology.is_on_hole(topology.rotate(side))
    and topology.hole_at(topology.origin(side)) is not none
}
