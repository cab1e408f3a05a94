// Why removing a face leaves a manifold.
part of topology

// Whether a side's origin is on a hole, though neither of the face's edges there is.
pub spec fn Topology.only_touches_hole(self, side: Int) -> Bool {
  not @is_on_hole(twin(side))
    and not @is_on_hole(twin(@previous(side)))
    and any h in 0..@links.size { @leaves(h, @origin(side)) and @is_on_hole(h) }
}

pub spec fn Topology.would_pinch_without(self, face: Int) -> Bool {
  any side in 0..@links.size { @is_side_of(side, face) and @only_touches_hole(side) }
}

// Whether a half-edge runs along a face other than this one.
pub spec fn Topology.is_on_another(self, h: Int, face: Int) -> Bool {
  @is_linked(h) and not @is_on_hole(h) and @face(h) != face
}

pub spec fn Topology.is_edge_of_another(self, edge: Int, face: Int) -> Bool {
  @is_on_another(2 * edge, face) or @is_on_another(2 * edge + 1, face)
}

// All that remove_face does.
pub spec fn Topology.is_removal(self, before: Topology, face: Int) -> Bool {
  @is_partial_removal(before, face) and every h in 0..@links.size {
    @is_linked(h) == (before.is_on_another(h, face) or before.is_on_another(twin(h), face))
  }
}

// Whether a face has become a hole, and any edges that have gone since had no other face.
spec fn Topology.is_partial_removal(self, before: Topology, face: Int) -> Bool {
  @is_oriented()
    and @has_one_fan_per_vertex()
    and @has_face_starts()
    and before.has_one_more_face(face, self)
    and @links.size == before.links.size
    and every h in 0..@links.size {
      if @is_linked(h) {
        before.is_linked(h)
          and @origin(h) == before.origin(h)
          and @face(h) == (if before.face(h) == face { no_face } else { before.face(h) })
      }
    }
    and every h in 0..@links.size {
      if before.is_on_another(h, face) { @is_linked(h) and @next(h) == before.next(h) }
    }
}

// Whether the edges that have gone are just those of these sides that had a hole across them.
spec fn Topology.has_lost_just(self, before: Topology, sides: [Int]) -> Bool {
  every h in 0..before.links.size {
    if before.is_linked(h) {
      @is_linked(h)
        == not ((sides.has(h) and before.is_on_hole(twin(h)))
          or (sides.has(twin(h)) and before.is_on_hole(h)))
    }
  }
}

// Whether a half-edge's edge joins two vertices, and has no face.
spec fn Topology.is_bare(self, halfedge: Int) -> Bool {
  @is_linked(halfedge)
    and @is_on_hole(halfedge)
    and @is_on_hole(twin(halfedge))
    and @origin(halfedge) != @target(halfedge)
}

proof fn side_is_still_here(before: Topology, now: Topology, face: Int, sides: [Int], at: Int) {
  require before.is_surface(), 0 <= at < sides.size, has_no_repeats(sides)
  require every side in sides { before.is_side_of(side, face) }
  require now.is_partial_removal(before, face), now.has_lost_just(before, sides[..at])
  claim now.is_linked(sides[at]) and now.is_linked(twin(sides[at]))
  claim now.is_on_hole(twin(sides[at])) == before.is_on_hole(twin(sides[at]))
  claim if now.is_on_hole(twin(sides[at])) { now.is_bare(sides[at]) }
}

// Only half-edges on holes led into a bare edge, so the other faces' loops are as they were.
proof fn erasure_goes_on_removing(
  before: Topology,
  earlier: Topology,
  after: Topology,
  face: Int,
  side: Int,
) {
  require earlier.is_partial_removal(before, face), earlier.is_bare(side)
  require after.is_oriented(), after.has_one_fan_per_vertex(), after.has_erased_links(earlier, side)
  require identical(after.face_starts, earlier.face_starts)
  claim after.is_partial_removal(before, face)
}

proof fn last_side_ends_removal(before: Topology, after: Topology, face: Int, sides: [Int]) {
  require before.is_surface(), after.is_partial_removal(before, face)
  require after.has_lost_just(before, sides)
  require every side in sides { before.is_side_of(side, face) }
  require every h in 0..before.links.size {
    if before.is_side_of(h, face) { sides.has(h) }
  }

  claim after.is_removal(before, face)
}

// Whether an edge has gone, and the loops that led into it at each end now go straight on.
spec fn Topology.has_erased_links(self, before: Topology, halfedge: Int) -> Bool {
  back = twin(halfedge)
  before.is_linked(halfedge)
    and before.has_one_more_edge(halfedge / 2, self)
    and @links.size == before.links.size
    and every h in 0..@links.size {
      if @is_linked(h) {
        @next(h)
            == (if h == before.previous(halfedge) {
              before.next(back)
            } else if h == before.previous(back) {
              before.next(halfedge)
            } else {
              before.next(h)
            })
          and @origin(h) == before.origin(h)
          and @face(h) == before.face(h)
      }
    }
}

// Each end's fan closes up where the edge was.
proof fn erasure_keeps_fans(before: Topology, after: Topology, halfedge: Int) {
  require before.is_oriented(), before.has_one_fan_per_vertex()
  require after.is_oriented(), after.has_erased_links(before, halfedge)
  require before.origin(halfedge) != before.target(halfedge)
  claim every a in 0..after.links.size {
    every b in 0..after.links.size {
      if after.is_linked(a) and after.is_linked(b) and after.origin(a) == after.origin(b) {
        after.fan_name(a) == after.fan_name(b)
      }
    }
  }

  back = twin(halfedge)
  wired_at(before, halfedge)
  wired_at(before, back)
  turns_stay_in_fans(after)
  stand_in = StandIns {
    first: halfedge,
    for_first: before.rotate(halfedge),
    second: back,
    for_second: before.rotate(back),
  }

  prove every h in 0..before.links.size {
    if before.is_linked(h) {
      after.fan_name(stand_in.of(before.rotate(h))) == after.fan_name(stand_in.of(h))
    }
  } by {
    if before.is_linked(h) {
      wired_at(before, h)
      if after.is_linked(before.previous(h)) { wired_at(after, before.previous(h)) }
      if after.is_linked(before.previous(halfedge)) { wired_at(after, before.previous(halfedge)) }
    }
  }

  spreads_around_vertices(before, h => after.fan_name(stand_in.of(h)))
  prove every h in 0..after.links.size {
    if after.is_linked(h) { before.is_linked(h) and stand_in.of(h) == h }
  }
}

// A half-edge that turns into itself is the only one that leaves its vertex.
proof fn fan_of_one(t: Topology, lone: Int) {
  require t.is_oriented(), t.has_one_fan_per_vertex(), t.is_linked(lone)
  claim if t.rotate(lone) == lone {
    every h in 0..t.links.size {
      if t.leaves(h, t.origin(lone)) { h == lone }
    }
  }

  if t.rotate(lone) == lone { spreads_around_vertices(t, h => Int(h == lone)) }
}

proof fn removal_keeps_loops(before: Topology, after: Topology, face: Int) {
  require before.is_oriented(), before.has_one_loop_per_face(), after.is_removal(before, face)
  claim after.has_one_loop_per_face()

  nexts_stay_in_loops(after)

  spreads_around_faces(before, h => if before.is_on_another(h, face) {
    after.loop_name(h)
  } else {
    0
  })
}

// Whether a face other than this one has the vertex as a corner.
pub spec fn Topology.is_corner_of_another(self, vertex: Int, face: Int) -> Bool {
  any h in 0..@links.size { @leaves(h, vertex) and @is_on_another(h, face) }
}

pub proof fn removal_keeps_shared_vertices(before: Topology, after: Topology, face: Int) {
  require before.is_surface(), after.is_removal(before, face)
  claim every vertex: Int {
    after.has_vertex(vertex) == before.is_corner_of_another(vertex, face)
  } by {
    if after.has_vertex(vertex) { wired_at(before, twin(after.vertex_starts[vertex])) }
  }

  // Only the face's own corners can go.
  claim every vertex: Int {
    if after.has_vertex(vertex) != before.has_vertex(vertex) {
      before.has_vertex(vertex) and any side in 0..before.links.size {
        before.leaves(side, vertex) and before.is_side_of(side, face)
      }
    }
  } by {
    if before.has_vertex(vertex) {
      start = before.vertex_starts[vertex]
      prove before.leaves(before.next(twin(start)), vertex)
    }
  }
}

// If a side and a hole leave one vertex, they're next to each other, so one of them goes.
proof fn removal_pinches_nothing(before: Topology, after: Topology, face: Int) {
  require before.is_surface(), not before.would_pinch_without(face), after.is_removal(before, face)
  claim after.has_no_repeated_corner()

  prove every side in 0..after.links.size {
    every rim in 0..after.links.size {
      if after.is_linked(side)
          and after.is_linked(rim)
          and before.face(side) == face
          and before.is_on_hole(rim) {
        before.origin(side) != before.origin(rim)
      }
    }
  } by {
    if before.is_linked(side) { wired_at(before, side) }
  }
}

proof fn removal_makes_manifold(before: Topology, after: Topology, face: Int) {
  require before.is_manifold(), not before.would_pinch_without(face), after.is_removal(before, face)
  claim after.is_manifold()

  removal_keeps_loops(before, after, face)
  removal_pinches_nothing(before, after, face)
  prove every h in 0..after.links.size {
    if after.is_linked(h) {
      after.is_linked(twin(h)) and after.target(h) == before.target(h)
    }
  }

  prove every h in 0..after.links.size {
    if after.is_linked(h) and not after.is_on_boundary(h) { not after.is_flat_at(h) }
  }
}
