// Collapsing edges.
part of halfedge

// Merges a half-edge's origin into its target, and returns that vertex, whose data is mixed a
// fraction of the way from the one to the other. A triangle beside the edge is removed, and its
// edge at the origin merges into its edge at the target. Any other face loses a corner.
pub fn Mesh.collapse_edge(
  edit self,
  halfedge: HalfedgeId,
  fraction: F64,
  blend: Blend<V, E, F>,
) -> VertexId fails Refusal {
  claim if succeeds {
    (old self).has_edge(halfedge.edge()) and not @has_edge(halfedge.edge())
  }

  claim if fails { identical(self, old self) }
  claim @euler_characteristic() == (old self).euler_characteristic()

  index = @halfedge_index(halfedge)
  if not 0.0 <= fraction <= 1.0 { fail :fraction_out_of_range }
  if collapse_refusal(@topology, index) is some(reason) { fail reason }

  @vertex_id(@merge_ends(index, @mix_along(index, fraction, blend), blend))
}

// Says why collapsing an edge would be refused, in either direction, or none if it wouldn't be.
pub fn Mesh.collapse_refusal(self, edge: EdgeId) -> Refusal? {
  claim (result == :removed_edge) == not @has_edge(edge)

  if @has_edge(edge) { collapse_refusal(@topology, first_half(edge.index)) } else { :removed_edge }
}

// This is the link condition, extended to polygons and boundaries. It allows just the collapses
// that leave a manifold with the same components, boundary loops and tunnels.
fn collapse_refusal(topology: Topology, halfedge: Int) -> Refusal? {
  spec is_sound = topology.is_manifold() and topology.is_linked(halfedge)
  claim if is_sound and result is none { topology.can_collapse(halfedge) }
  claim result != :removed_edge

  back = twin(halfedge)
  proof if is_sound { ends_are_here(topology, halfedge) }
  (origin, target) = (topology.origin(halfedge), topology.target(halfedge))
  if [halfedge, back].any(side => topology.is_on_hole(side) and topology.has_three_sides(side)) {
    return :would_close_hole
  }

  ends_on_boundary = topology.hole_at(origin) is not none and topology.hole_at(target) is not none
  if ends_on_boundary and not topology.is_on_boundary(halfedge) { return :would_pinch_boundary }

  // Each triangle on the edge gives its ends one neighbor in common, and each face on it is one
  // that they have in common. There mustn't be any others.
  tips = (topology.tip(halfedge), topology.tip(back))
  if share_another(topology, origin, target, :neighbor, tips) { return :would_double_edge }
  faces = (topology.face(halfedge), topology.face(back))
  if share_another(topology, origin, target, :face, faces) { return :would_pinch_face }
  if topology.is_in_closed_four(origin) { return :would_flatten }
  proof if is_sound {
    prove topology.ends_share_no_other_face(halfedge)
    prove topology.ends_share_no_other_neighbor(halfedge)
  }

  none
}

// What each half-edge that leaves a vertex puts next to it.
type Adjacent = neighbor | face

fn Adjacent.index_at(self, topology: Topology, halfedge: Int) -> Int {
  if self == :neighbor { topology.target(halfedge) } else { topology.face(halfedge) }
}

// Whether any index is found around both vertices, other than no_face and the two that are allowed.
fn share_another(
  topology: Topology,
  first: Int,
  second: Int,
  kind: Adjacent,
  allowed: (Int, Int),
) -> Bool {
  spec is_sound =
    topology.is_surface() and topology.has_vertex(first) and topology.has_vertex(second)
  claim if is_sound and not result {
    every a in 0..topology.links.size {
      every b in 0..topology.links.size {
        if topology.leaves(a, first)
            and topology.leaves(b, second)
            and kind.index_at(topology, a) == kind.index_at(topology, b) {
          is_excused(kind.index_at(topology, b), allowed)
        }
      }
    }
  }

  around_first = indexes_around(topology, first, kind)
  spec start = topology.vertex_starts.get(second) else no_face
  proof if is_sound { turn_begins(topology, second, start) }
  found = topology.find_in_fan(second, halfedge => {
    invariant if is_sound {
      topology.leaves(halfedge, second) and every h in 0..topology.links.size {
        if topology.has_turned_past(start, halfedge, h) {
          is_excused(kind.index_at(topology, h), allowed)
            or not around_first.has(kind.index_at(topology, h))
        }
      }
    }

    proof if is_sound { turn_once(topology, start, halfedge) }
    index = kind.index_at(topology, halfedge)
    not is_excused(index, allowed) and around_first.has(index)
  })

  found is not none
}

fn is_excused(index: Int, allowed: (Int, Int)) -> Bool {
  index == no_face or index == allowed.0 or index == allowed.1
}

fn indexes_around(topology: Topology, vertex: Int, kind: Adjacent) -> IndexSet {
  spec is_sound = topology.is_surface() and topology.has_vertex(vertex)
  claim if is_sound {
    every h in 0..topology.links.size {
      if topology.leaves(h, vertex) { result.has(kind.index_at(topology, h)) }
    }
  }

  start = topology.vertex_starts[vertex]
  proof if is_sound { turn_begins(topology, vertex, start) }
  var indexes = IndexSet {}
  topology.each_in_fan(start, halfedge => {
    invariant if is_sound {
      topology.leaves(halfedge, vertex) and every h in 0..topology.links.size {
        if topology.has_turned_past(start, halfedge, h) { indexes.has(kind.index_at(topology, h)) }
      }
    }

    proof if is_sound { turn_once(topology, start, halfedge) }
    indexes.add(kind.index_at(topology, halfedge))
  })

  indexes
}

// Nearly every vertex's indexes fit in the array, which is much quicker than the Set. The Set keeps
// the time linear for the rest.
type IndexSet { few: [Int; 12] = [no_face; 12], size: Size = 0, more: Set<Int> = Set() }
  where size <= 12

fn IndexSet.has(self, index: Int) -> Bool { @few[..@size].has(index) or @more.has(index) }

fn IndexSet.add(edit self, index: Int) {
  claim every other: Int { @has(other) == (other == index or (old self).has(other)) }

  if @size == @few.size {
    @more.add(index)
  } else {
    @few[@size] = index
    @size += 1
  }
}

// Makes a collapse that has been allowed, and returns the vertex that's left. A triangle's edge at
// the origin merges into its edge at the target, or the other way if it's the spared edge.
fn Mesh.merge_ends(
  edit self,
  halfedge: Int,
  take merged: V,
  blend: Blend<V, E, F>,
  spared: Size? = none,
) -> Int {
  proved require @topology.can_collapse(halfedge)
  claim result == (old @topology).target(halfedge)
    and not @vertex_pool.has((old @topology).origin(halfedge))
  claim every vertex: Int {
    if vertex != (old @topology).origin(halfedge) {
      @vertex_pool.has(vertex) == (old @vertex_pool).has(vertex)
    }
  }

  claim every vertex: Int {
    if @vertex_pool.has(vertex)
        and (vertex != result or identical(old merged, (old @vertex_pool).at(vertex))) {
      @vertex_pool.is_same_at(vertex, old @vertex_pool)
    }
  }

  claim @euler_characteristic() == (old self).euler_characteristic()

  back = twin(halfedge)
  (gone, kept) = (@topology.origin(halfedge), @topology.origin(back))
  @edge_pool.remove(edge_of(halfedge))
  @vertex_pool.remove(gone)
  @vertex_pool.at(kept) = merged
  if @topology.is_on_triangle(halfedge) {
    merge_edges(edit @edge_pool, @topology.left_merge(halfedge, spared), blend)
    @face_pool.remove(@topology.face(halfedge))
  }

  if @topology.is_on_triangle(back) {
    merge_edges(edit @edge_pool, @topology.right_merge(halfedge, spared), blend)
    @face_pool.remove(@topology.face(back))
  }

  @topology.collapse(halfedge, spared)
  kept
}

// Merges the data of one half-edge's edge into another's, and removes it.
fn merge_edges<V: Owned + Copy, E: Owned + Copy, F: Owned + Copy>(
  edit pool: Pool<E>,
  merge: Merge,
  blend: Blend<V, E, F>,
) {
  claim every edge: Int {
    pool.has(edge) == (edge != merge.gone / 2 and (old pool).has(edge))
  }

  claim pool.count() == (old pool).count() - 1 and pool.follows(old pool)

  (kept, gone) = (edge_of(merge.kept), edge_of(merge.gone))
  pool.at(kept) = blend.merge_edges(pool.at(kept), pool.at(gone))
  pool.remove(gone)
}
