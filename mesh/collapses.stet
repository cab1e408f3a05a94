// Collapsing edges.
part of halfedge

// Merges a half-edge's origin into its target, and returns that vertex, whose data is mixed a
// fraction of the way from the one to the other. A triangle beside the edge is removed, and its
// edge at the origin merges into its edge at the target. Any other face loses a corner.
pub fn Mesh.collapse_edge(
  edit self,
  halfedge: HalfedgeId,
  fraction: F64,
  blend: Blend<V, E, F>,
) -> VertexId fails Refusal {
  claim if succeeds {
    (old self).has_edge(halfedge.edge()) and not @has_edge(halfedge.edge())
  }

  claim if fails { identical(self, old self) }
  claim @euler_characteristic() == (old self).euler_characteristic()

  index = @halfedge_index(halfedge)
  if not 0.0 <= fraction <= 1.0 { fail :fraction_out_of_range }
  if collapse_refusal(@topology, index) is some(reason) { fail reason }

  @vertex_id(@merge_ends(index, @mix_along(index, fraction, blend), blend))
}

// Says why collapsing an edge would be refused, in either direction, or none if it wouldn't be.
pub fn Mesh.collapse_refusal(self, edge: EdgeId) -> Refusal? {
  claim (result == :removed_edge) == not @has_edge(edge)

  if @has_edge(edge) { collapse_refusal(@topology, first_half(edge.index)) } else { :removed_edge }
}

// This is the link condition, extended to polygons and boundaries. It allows just the collapses
// that leave a manifold with the same components, boundary loops and tunnels.
fn collapse_refusal(topology: Topology, halfedge: Int) -> Refusal? {
  sides = [halfedge, twin(halfedge)]
  (origin, target) = (topology.origin(halfedge), topology.target(halfedge))
  if sides.any(side => topology.is_on_hole(side) and topology.has_three_sides(side)) {
    return :would_close_hole
  }

  ends_on_boundary = topology.hole_at(origin) is not none and topology.hole_at(target) is not none
  if ends_on_boundary and not topology.is_on_boundary(halfedge) { return :would_pinch_boundary }

  // Each triangle on the edge gives its ends one neighbor in common, and each face on it is one
  // that they have in common. There mustn't be any others.
  common_neighbors = count_common(topology, origin, target, side => topology.target(side))
  if common_neighbors > sides.count(side => topology.is_on_triangle(side)) {
    return :would_double_edge
  }

  common_faces = count_common(topology, origin, target, side => topology.face(side))
  if common_faces > sides.count(side => not topology.is_on_hole(side)) { return :would_pinch_face }
  if topology.is_in_closed_four(origin) { return :would_flatten }
  none
}

// Counts the indexes that are found around both vertices, leaving out no_face.
fn count_common(topology: Topology, first: Int, second: Int, index_at: fn(Int) -> Int) -> Int {
  // Nearly every vertex's indexes fit in the array, which is much quicker than the Set. The Set
  // keeps the time linear for the rest.
  var few = [no_face; 12], size = 0, more = Set<Int>()
  topology.each_in_fan(topology.vertex_starts[first], halfedge => {
    if size < few.size { few[size] = index_at(halfedge) } else { more.add(index_at(halfedge)) }
    size += 1
  })

  var count = 0
  topology.each_in_fan(topology.vertex_starts[second], halfedge => {
    index = index_at(halfedge)
    if index != no_face and (few.has(index) or more.has(index)) { count += 1 }
  })

  count
}

// Makes a collapse that has been allowed, and returns the vertex that's left.
fn Mesh.merge_ends(edit self, halfedge: Int, take merged: V, blend: Blend<V, E, F>) -> Int {
  claim @euler_characteristic() == (old self).euler_characteristic()

  back = twin(halfedge)
  (gone, kept) = (@topology.origin(halfedge), @topology.origin(back))
  @edge_pool.remove(edge_of(halfedge))
  @vertex_pool.remove(gone)
  @vertex_pool.at(kept) = merged
  if @topology.is_on_triangle(halfedge) {
    merge_edges(edit @edge_pool, @topology.next(halfedge), @topology.previous(halfedge), blend)
    @face_pool.remove(@topology.face(halfedge))
  }

  if @topology.is_on_triangle(back) {
    merge_edges(edit @edge_pool, @topology.previous(back), @topology.next(back), blend)
    @face_pool.remove(@topology.face(back))
  }

  @topology.collapse(halfedge)
  kept
}

// Merges the data of one half-edge's edge into another's, and removes it.
fn merge_edges<V: Owned + Copy, E: Owned + Copy, F: Owned + Copy>(
  edit pool: Pool<E>,
  kept: Int,
  gone: Int,
  blend: Blend<V, E, F>,
) {
  pool.at(edge_of(kept)) = blend.merge_edges(pool.at(edge_of(kept)), pool.at(edge_of(gone)))
  pool.remove(edge_of(gone))
}
