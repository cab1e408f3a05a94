// Words for what a change to the links adds, and what it leaves alone.
part of topology

spec fn Topology.has_same_halfedges(self, earlier: Topology) -> Bool {
  @links.size == earlier.links.size
    and every h in 0..@links.size { @is_linked(h) == earlier.is_linked(h) }
}

spec fn Topology.has_same_starts(self, earlier: Topology) -> Bool {
  identical(@vertex_starts, earlier.vertex_starts) and identical(@face_starts, earlier.face_starts)
}

spec fn Topology.has_same_order(self, earlier: Topology) -> Bool {
  @links.size == earlier.links.size and every h in 0..@links.size {
    @next(h) == earlier.next(h) and @previous(h) == earlier.previous(h)
  }
}

spec fn Topology.has_same_origins(self, earlier: Topology) -> Bool {
  @links.size == earlier.links.size
    and every h in 0..@links.size { @origin(h) == earlier.origin(h) }
}

spec fn Topology.has_same_faces(self, earlier: Topology) -> Bool {
  @links.size == earlier.links.size and every h in 0..@links.size { @face(h) == earlier.face(h) }
}

// Whether the edge is here, along with just what was here earlier, unchanged.
spec fn Topology.has_gained(self, edge: Int, earlier: Topology) -> Bool {
  @has_one_more_edge(edge, earlier) and every h in 0..earlier.links.size {
    if earlier.is_linked(h) { @links[h] == earlier.links[h] }
  }
}

pub spec fn Topology.has_one_more_edge(self, edge: Int, earlier: Topology) -> Bool {
  @is_linked(2 * edge)
    and @is_linked(2 * edge + 1)
    and not earlier.is_linked(2 * edge)
    and not earlier.is_linked(2 * edge + 1)
    and @links.size >= earlier.links.size
    and every h in 0..@links.size { h / 2 == edge or @is_linked(h) == earlier.is_linked(h) }
}

pub spec fn Topology.has_same_vertex_set(self, earlier: Topology) -> Bool {
  every v: Int { @has_vertex(v) == earlier.has_vertex(v) }
}

pub spec fn Topology.has_same_face_set(self, earlier: Topology) -> Bool {
  every f: Int { @has_face(f) == earlier.has_face(f) }
}

pub spec fn Topology.has_one_more_vertex(self, vertex: Int, earlier: Topology) -> Bool {
  @has_vertex(vertex)
    and not earlier.has_vertex(vertex)
    and every v: Int { v == vertex or @has_vertex(v) == earlier.has_vertex(v) }
}

pub spec fn Topology.has_one_more_face(self, face: Int, earlier: Topology) -> Bool {
  @has_face(face)
    and not earlier.has_face(face)
    and every f: Int { f == face or @has_face(f) == earlier.has_face(f) }
}
