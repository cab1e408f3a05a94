// Why putting a vertex on an edge leaves a manifold.
part of topology

// The edge may be doubled, as it is on the way to putting a vertex inside a face.
pub spec fn Topology.can_split_edge(self, halfedge: Int, vertex: Int) -> Bool {
  @is_surface()
    and @has_no_triangles_back_to_back()
    and @is_linked(halfedge)
    and not @has_vertex(vertex)
    and @is_doubled_only_by(halfedge / 2)
    and not @is_between_slits(halfedge)
}

// All that split_edge does.
pub spec fn Topology.is_edge_split(
  self,
  before: Topology,
  halfedge: Int,
  vertex: Int,
  edge: Int,
) -> Bool {
  @has_edge_split_links(before, halfedge, vertex, edge)
    and @is_oriented()
    and @has_vertex_starts()
    and @has_face_starts()
    and @has_one_more_vertex(vertex, before)
    and @has_same_face_set(before)
}

spec fn Topology.has_edge_split_links(
  self,
  before: Topology,
  halfedge: Int,
  vertex: Int,
  edge: Int,
) -> Bool {
  (back, onward, arriving) = (twin(halfedge), 2 * edge, 2 * edge + 1)
  before.is_linked(halfedge)
    and @has_one_more_edge(edge, before)
    and @next(onward) == before.next(halfedge)
    and @next(arriving) == back
    and @origin(onward) == vertex
    and @origin(arriving) == before.target(halfedge)
    and @face(onward) == before.face(halfedge)
    and @face(arriving) == before.face(back)
    and every h in 0..before.links.size {
      if before.is_linked(h) {
        @next(h)
            == (if h == halfedge {
              onward
            } else if h == before.previous(back) {
              arriving
            } else {
              before.next(h)
            })
          and @origin(h) == (if h == back { vertex } else { before.origin(h) })
          and @face(h) == before.face(h)
      }
    }
}

proof fn edge_split_keeps_fans(
  before: Topology,
  after: Topology,
  halfedge: Int,
  vertex: Int,
  edge: Int,
) {
  require before.is_surface(), after.is_edge_split(before, halfedge, vertex, edge)
  claim after.has_one_fan_per_vertex()

  // The new edge's second half takes the place of the half-edge's twin.
  (back, onward, arriving) = (twin(halfedge), 2 * edge, 2 * edge + 1)
  turns_stay_in_fans(after)
  prove every h in 0..before.links.size {
    if before.is_linked(h) {
      after.rotate(if h == back { arriving } else { h })
        == if before.rotate(h) == back { arriving } else { before.rotate(h) }
    }
  }

  spreads_around_vertices(before, h => after.fan_name(if h == back { arriving } else { h }))
  prove after.rotate(onward) == back
  prove every h in 0..after.links.size {
    if after.is_linked(h) { after.has_vertex(after.origin(h)) }
  }

  prove every a in 0..after.links.size {
    every b in 0..after.links.size {
      if after.is_linked(a) and after.is_linked(b) and after.origin(a) == after.origin(b) {
        after.fan_name(a) == after.fan_name(b)
      }
    }
  }
}

proof fn edge_split_keeps_loops(
  before: Topology,
  after: Topology,
  halfedge: Int,
  vertex: Int,
  edge: Int,
) {
  require before.is_surface(), after.is_edge_split(before, halfedge, vertex, edge)
  claim after.has_one_loop_per_face()

  nexts_stay_in_loops(after)
  spreads_around_faces(before, h => after.loop_name(h))
  prove after.loop_name(2 * edge) == after.loop_name(halfedge)
  prove every a in 0..after.links.size {
    every b in 0..after.links.size {
      if after.is_linked(a)
          and after.is_linked(b)
          and after.face(a) == after.face(b)
          and not after.is_on_hole(a) {
        after.loop_name(a) == after.loop_name(b)
      }
    }
  }
}

// Whether the loops on both sides of an edge have only two sides.
spec fn Topology.is_between_slits(self, h: Int) -> Bool {
  @next(@next(h)) == h and @next(@next(twin(h))) == twin(h)
}

proof fn edge_split_adds_no_pair(
  before: Topology,
  after: Topology,
  halfedge: Int,
  vertex: Int,
  edge: Int,
  a: Int,
  b: Int,
  c: Int,
) {
  require before.is_oriented(),
    after.is_oriented(),
    after.has_edge_split_links(before, halfedge, vertex, edge)
  require not before.is_between_slits(halfedge),
    before.face(halfedge) != before.face(twin(halfedge))
  require after.are_back_to_back(a, b, c)
  claim before.are_back_to_back(a, b, c)

  wired_at(before, halfedge)
  wired_at(before, twin(halfedge))
  wired_at(after, halfedge)
  wired_at(after, a)
  wired_at(after, b)
  wired_at(after, c)
  wired_at(after, twin(a))
  wired_at(after, twin(b))
  wired_at(after, twin(c))
  prove a / 2 != edge
  prove b / 2 != edge
  prove c / 2 != edge
}

proof fn edge_split_makes_manifold(
  before: Topology,
  after: Topology,
  halfedge: Int,
  vertex: Int,
  edge: Int,
) {
  require before.can_split_edge(halfedge, vertex),
    after.is_edge_split(before, halfedge, vertex, edge)
  claim after.is_manifold()

  edge_split_keeps_fans(before, after, halfedge, vertex, edge)
  edge_split_keeps_loops(before, after, halfedge, vertex, edge)
  prove after.has_no_repeated_corner()
  prove after.edges_have_two_sides()
  prove every h in 0..after.links.size {
    if after.is_linked(h) {
      if h / 2 == edge or h / 2 == halfedge / 2 {
        after.origin(h) == vertex or after.target(h) == vertex
      } else {
        before.is_linked(h)
          and after.origin(h) == before.origin(h)
          and after.target(h) == before.target(h)
          and after.origin(h) != vertex
          and after.target(h) != vertex
      }
    }
  }

  prove every h in 0..after.links.size {
    if after.is_linked(h) and not after.is_on_boundary(h) { not after.is_flat_at(h) }
  } by {
    if after.is_flat_at(h) {
      edge_split_adds_no_pair(
        before,
        after,
        halfedge,
        vertex,
        edge,
        h,
        after.next(h),
        after.next(after.next(h)),
      )
    }
  }
}

// Whether there would be no doubled edge without this one.
pub spec fn Topology.is_doubled_only_by(self, edge: Int) -> Bool {
  every a in 0..@links.size {
    every b in 0..@links.size {
      if @is_linked(a) and @is_linked(b) and a != b and a / 2 != edge and b / 2 != edge {
        @origin(a) != @origin(b) or @target(a) != @target(b)
      }
    }
  }
}

// The new vertex isn't yet joined to the tip of either triangle, and those are different.
pub proof fn tips_are_new(
  before: Topology,
  after: Topology,
  halfedge: Int,
  vertex: Int,
  edge: Int,
) {
  spec back = twin(halfedge)

  require before.is_manifold(), after.is_edge_split(before, halfedge, vertex, edge)

  claim every h in 0..after.links.size {
    if after.leaves(h, vertex) {
      after.target(h) == before.origin(halfedge) or after.target(h) == before.target(halfedge)
    }
  }

  claim if before.is_on_triangle(halfedge) {
    after.is_clear_of(before, halfedge, before.previous(halfedge))
  }

  claim if before.is_on_triangle(back) {
    after.is_clear_of(before, halfedge, before.previous(back))
  }

  claim if before.is_on_triangle(halfedge) and before.is_on_triangle(back) {
    after.origin(before.previous(halfedge)) != after.origin(before.previous(back))
  }

  sound_at(before, halfedge)
  wired_at(before, halfedge)

  if before.is_on_triangle(back) { triangle_at(before, back) }

  if before.is_on_triangle(halfedge) and before.is_on_triangle(back) {
    tips_differ(before, halfedge)
  }
}

// Whether h leaves an old vertex that isn't an end of the half-edge.
pub spec fn Topology.is_clear_of(self, before: Topology, halfedge: Int, h: Int) -> Bool {
  @is_linked(h)
    and before.has_vertex(@origin(h))
    and @origin(h) != before.origin(halfedge)
    and @origin(h) != before.target(halfedge)
}

pub proof fn has_no_slits(t: Topology, h: Int) {
  require t.is_manifold(), t.is_linked(h)
  claim t.is_linked(t.next(h)) and t.next(t.next(h)) != h

  sound_at(t, h)
}
