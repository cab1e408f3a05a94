// Moving around a mesh. A single step takes constant time, and doesn't allocate.
part of halfedge

// The half-edge that follows this one around its face or hole.
pub fn Mesh.next(self, halfedge: HalfedgeId) -> HalfedgeId fails Refusal {
  claim succeeds == @has_edge(halfedge.edge())
  claim if succeeds { @has_edge(result.edge()) }

  proof if @has_edge(halfedge.edge()) { ends_are_here(@topology, halfedge.index) }
  @halfedge_id(@topology.next(@halfedge_index(halfedge)))
}

pub fn Mesh.previous(self, halfedge: HalfedgeId) -> HalfedgeId fails Refusal {
  claim succeeds == @has_edge(halfedge.edge())
  claim if succeeds { @has_edge(result.edge()) }

  proof if @has_edge(halfedge.edge()) { ends_are_here(@topology, halfedge.index) }
  @halfedge_id(@topology.previous(@halfedge_index(halfedge)))
}

pub fn Mesh.origin(self, halfedge: HalfedgeId) -> VertexId fails Refusal {
  claim succeeds == @has_edge(halfedge.edge())
  claim if succeeds { @has_vertex(result) }

  proof if @has_edge(halfedge.edge()) { ends_are_here(@topology, halfedge.index) }
  @vertex_id(@topology.origin(@halfedge_index(halfedge)))
}

pub fn Mesh.target(self, halfedge: HalfedgeId) -> VertexId fails Refusal {
  claim succeeds == @has_edge(halfedge.edge())
  claim if succeeds { @has_vertex(result) }

  proof if @has_edge(halfedge.edge()) { ends_are_here(@topology, halfedge.index) }
  @vertex_id(@topology.target(@halfedge_index(halfedge)))
}

// Returns none if the half-edge runs along a hole.
pub fn Mesh.face_of(self, halfedge: HalfedgeId) -> FaceId? fails Refusal {
  claim succeeds == @has_edge(halfedge.edge())
  claim if succeeds and result is some(face) { @has_face(face) }

  proof if @has_edge(halfedge.edge()) { ends_are_here(@topology, halfedge.index) }
  index = @halfedge_index(halfedge)
  if @topology.is_on_hole(index) { none } else { @face_id(@topology.face(index)) }
}

// Takes time in proportion to the fewer of the two vertices' edges.
pub fn Mesh.halfedge_between(self, origin: VertexId, target: VertexId) -> HalfedgeId?
    fails Refusal {
  claim succeeds == (@has_vertex(origin) and @has_vertex(target))
  claim if succeeds {
    (result is not none) == @topology.are_joined(origin.index, target.index)
  }

  claim if succeeds and result is some(found) {
    @leaves(found, origin) and @leaves(found.twin(), target)
  }

  @halfedge_id(try @topology.between(@vertex_index(origin), @vertex_index(target)))
}

// The half-edges that leave a vertex, turning the way that faces wind. On a boundary, they go from
// one side of the fan to the other, so the last one runs along the hole.
pub fn Mesh.outgoing(self, vertex: VertexId) -> List<HalfedgeId> fails Refusal {
  claim succeeds == @has_vertex(vertex)
  claim if succeeds {
    every halfedge: HalfedgeId { result.has(halfedge) == @leaves(halfedge, vertex) }
  }

  @topology.fan(@vertex_index(vertex)).map(halfedge => @halfedge_id(halfedge))
}

// The vertices that share an edge with this one, in the order of outgoing.
pub fn Mesh.neighbors(self, vertex: VertexId) -> List<VertexId> fails Refusal {
  claim succeeds == @has_vertex(vertex)

  @topology.fan(@vertex_index(vertex)).map(halfedge => @vertex_id(@topology.target(halfedge)))
}

// The faces that meet at a vertex, in the order of outgoing.
pub fn Mesh.faces_around(self, vertex: VertexId) -> List<FaceId> fails Refusal {
  claim succeeds == @has_vertex(vertex)

  @topology.fan(@vertex_index(vertex))
    .filter(halfedge => not @topology.is_on_hole(halfedge))
    .map(halfedge => @face_id(@topology.face(halfedge)))
}

// A face's half-edges, in order.
pub fn Mesh.sides(self, face: FaceId) -> List<HalfedgeId> fails Refusal {
  claim succeeds == @has_face(face)
  claim if succeeds {
    every halfedge: HalfedgeId { result.has(halfedge) == @is_side_of(halfedge, face) }
  }

  @topology.sides(@face_index(face)).map(side => @halfedge_id(side))
}

// A face's vertices, which are the origins of its sides.
pub fn Mesh.corners(self, face: FaceId) -> List<VertexId> fails Refusal {
  claim succeeds == @has_face(face)

  @topology.sides(@face_index(face)).map(side => @vertex_id(@topology.origin(side)))
}

// The half-edges around a face or a hole, beginning with this one.
pub fn Mesh.loop_from(self, start: HalfedgeId) -> List<HalfedgeId> fails Refusal {
  claim succeeds == @has_edge(start.edge())

  @topology.loop_from(@halfedge_index(start)).map(halfedge => @halfedge_id(halfedge))
}

pub fn Mesh.is_boundary_vertex(self, vertex: VertexId) -> Bool fails Refusal {
  claim succeeds == @has_vertex(vertex)

  @topology.hole_at(@vertex_index(vertex)) is not none
}

pub fn Mesh.is_boundary_edge(self, edge: EdgeId) -> Bool fails Refusal {
  claim succeeds == @has_edge(edge)

  @topology.is_on_boundary(first_half(@edge_index(edge)))
}

// The half-edges around each hole, in order. An open surface's outer rim counts as a hole. This
// looks at the whole mesh.
pub fn Mesh.boundary_loops(self) -> List<List<HalfedgeId>> {
  var loops = List<List<HalfedgeId>>(), is_seen = List.filled(@topology.links.size, false)
  for start in 0..@topology.links.size {
    if is_seen[start] or not @edge_pool.has(edge_of(start)) or not @topology.is_on_hole(start) {
      continue
    }

    rim = @topology.loop_from(start)
    for halfedge in rim { is_seen[halfedge] = true }
    loops.push(rim.map(halfedge => @halfedge_id(halfedge)))
  }

  loops
}

spec fn Mesh.leaves(self, halfedge: HalfedgeId, vertex: VertexId) -> Bool {
  @has_edge(halfedge.edge()) and @topology.leaves(halfedge.index, vertex.index)
}

spec fn Mesh.is_side_of(self, halfedge: HalfedgeId, face: FaceId) -> Bool {
  @has_edge(halfedge.edge()) and @topology.is_side_of(halfedge.index, face.index)
}
