// Why contracting an edge, or dissolving a face that has two sides, leaves a surface.
part of topology

// The edge's ends have no face in common but those beside it, counting all holes as one face.
pub spec fn Topology.ends_share_no_other_face(self, halfedge: Int) -> Bool {
  every a in 0..@links.size {
    every b in 0..@links.size {
      if @is_linked(a)
          and @is_linked(b)
          and @origin(a) == @origin(halfedge)
          and @origin(b) == @target(halfedge)
          and @face(a) == @face(b) {
        @face(a) == @face(halfedge) or @face(a) == @face(twin(halfedge))
      }
    }
  }
}

pub spec fn Topology.can_contract(self, halfedge: Int) -> Bool {
  @is_manifold() and @is_linked(halfedge) and @ends_share_no_other_face(halfedge)
}

// All that contract does.
pub spec fn Topology.is_contraction(self, before: Topology, halfedge: Int) -> Bool {
  @has_contracted_links(before, halfedge)
    and @is_oriented()
    and @has_vertex_starts()
    and @has_face_starts()
    and before.has_one_more_vertex(before.origin(halfedge), self)
    and @has_same_face_set(before)
}

spec fn Topology.has_contracted_links(self, before: Topology, halfedge: Int) -> Bool {
  before.is_linked(halfedge)
    and before.has_one_more_edge(halfedge / 2, self)
    and @skips_edge(before, halfedge)
    and every h in 0..@links.size {
      if @is_linked(h) {
        @origin(h) == before.merged_origin(halfedge, h) and @face(h) == before.face(h)
      }
    }
}

// The vertex that h leaves once the half-edge's origin has merged into its target.
pub spec fn Topology.merged_origin(self, halfedge: Int, h: Int) -> Int {
  if @origin(h) == @origin(halfedge) { @target(halfedge) } else { @origin(h) }
}

spec fn Topology.skips_edge(self, before: Topology, halfedge: Int) -> Bool {
  back = twin(halfedge)
  every h in 0..@links.size {
    if @is_linked(h) {
      @next(h)
        == if h == before.previous(halfedge) {
          before.next(halfedge)
        } else if h == before.previous(back) {
          before.next(back)
        } else {
          before.next(h)
        }
    }
  }
}

// A renaming of half-edges, in which two that are removed have others stand in for them.
spec data StandIns { first: Int, for_first: Int, second: Int, for_second: Int }

spec fn StandIns.of(self, h: Int) -> Int {
  if h == @first { @for_first } else if h == @second { @for_second } else { h }
}

proof fn contraction_keeps_fans(before: Topology, after: Topology, halfedge: Int) {
  require before.is_oriented(),
    before.has_one_fan_per_vertex(),
    after.is_contraction(before, halfedge)
  require before.origin(halfedge) != before.target(halfedge),
    before.face(halfedge) != before.face(twin(halfedge))
  claim after.has_one_fan_per_vertex()

  (back, gone) = (twin(halfedge), before.origin(halfedge))
  wired_at(before, halfedge)
  wired_at(before, back)
  wired_at(before, before.previous(halfedge))
  wired_at(before, before.previous(back))
  turns_stay_in_fans(after)

  // Each end's fan is cut open where the edge was, and the two are tied into one.
  (last_gone, last_kept) = (before.next(back), before.next(halfedge))
  stand_in = StandIns { first: halfedge, for_first: last_gone, second: back, for_second: last_kept }

  // Each fan's last half-edge now turns into the other fan.
  prove after.fan_name(last_gone) == after.fan_name(before.rotate(back)) by {
    wired_at(after, before.previous(back))
  }

  prove after.fan_name(last_kept) == after.fan_name(before.rotate(halfedge)) by {
    wired_at(after, before.previous(halfedge))
  }

  prove every h in 0..before.links.size {
    if before.is_linked(h) {
      before.origin(before.rotate(h)) == before.origin(h)
        and before.is_linked(before.rotate(h))
        and (h == halfedge
          or h == back
          or after.fan_name(stand_in.of(before.rotate(h))) == after.fan_name(h))
    }
  } by {
    wired_at(before, h)
    if after.is_linked(before.previous(h)) { wired_at(after, before.previous(h)) }
  }

  spreads_past_turn(before, halfedge, h => if before.is_linked(h) and before.origin(h) == gone {
    after.fan_name(stand_in.of(h))
  } else {
    0
  })

  prove after.fan_name(last_gone) == after.fan_name(last_kept)
  spreads_around_vertices(before, h => after.fan_name(stand_in.of(h)))
  prove every h in 0..after.links.size {
    if after.is_linked(h) {
      before.is_linked(h) and stand_in.of(h) == h and after.has_vertex(after.origin(h))
    }
  }

  prove every h in 0..after.links.size {
    if after.is_linked(h) and after.origin(h) == before.target(halfedge) {
      after.fan_name(h) == after.fan_name(last_kept)
    }
  } by {
    // It came from the fan of one end or the other.
    if before.origin(h) == gone {
      prove after.fan_name(stand_in.of(h)) == after.fan_name(stand_in.of(halfedge))
    } else {
      prove after.fan_name(stand_in.of(h)) == after.fan_name(stand_in.of(back))
    }
  }

  prove every a in 0..after.links.size {
    every b in 0..after.links.size {
      if after.is_linked(a) and after.is_linked(b) and after.origin(a) == after.origin(b) {
        after.fan_name(a) == after.fan_name(b)
      }
    }
  }
}

proof fn contraction_keeps_loops(before: Topology, after: Topology, halfedge: Int) {
  require before.is_oriented(),
    before.has_one_loop_per_face(),
    after.is_contraction(before, halfedge)
  require before.origin(halfedge) != before.target(halfedge),
    before.face(halfedge) != before.face(twin(halfedge))
  claim after.has_one_loop_per_face()

  back = twin(halfedge)
  wired_at(before, halfedge)
  wired_at(before, back)
  nexts_stay_in_loops(after)
  stand_in = StandIns {
    first: halfedge,
    for_first: before.next(halfedge),
    second: back,
    for_second: before.next(back),
  }

  prove every h in 0..before.links.size {
    if before.is_linked(h) {
      after.loop_name(stand_in.of(before.next(h))) == after.loop_name(stand_in.of(h))
    }
  }

  spreads_around_faces(before, h => after.loop_name(stand_in.of(h)))
  prove every a in 0..after.links.size {
    every b in 0..after.links.size {
      if after.is_linked(a)
          and after.is_linked(b)
          and after.face(a) == after.face(b)
          and not after.is_on_hole(a) {
        after.loop_name(a) == after.loop_name(b)
      }
    }
  }
}

proof fn contraction_makes_surface(before: Topology, after: Topology, halfedge: Int) {
  require before.can_contract(halfedge), after.is_contraction(before, halfedge)
  claim after.is_surface()

  contraction_keeps_fans(before, after, halfedge)
  contraction_keeps_loops(before, after, halfedge)
  wired_at(before, halfedge)
  prove every h in 0..after.links.size {
    if after.is_linked(h) {
      after.origin(h) != after.target(h) and after.face(h) != after.face(twin(h))
    }
  } by {
    wired_at(after, h)
  }
}

// Whether a side's face has only one other, and the two lie between different faces.
pub spec fn Topology.is_slit(self, side: Int) -> Bool {
  @is_linked(side)
    and @is_linked(@next(side))
    and not @is_on_hole(side)
    and @next(@next(side)) == side
    and @origin(side) != @target(side)
    and @face(twin(side)) != @face(side)
    and @face(twin(side)) != @face(twin(@next(side)))
}

// All that dissolve does.
pub spec fn Topology.is_dissolution(self, before: Topology, side: Int) -> Bool {
  @has_dissolved_links(before, side)
    and @is_oriented()
    and @has_vertex_starts()
    and @has_face_starts()
    and @has_same_vertex_set(before)
    and before.has_one_more_face(before.face(side), self)
}

spec fn Topology.has_dissolved_links(self, before: Topology, side: Int) -> Bool {
  if not before.is_linked(side) { return false }
  (back, heir) = (twin(side), before.next(side))
  before.is_linked(side)
    and before.has_one_more_edge(side / 2, self)
    and every h in 0..@links.size {
      if @is_linked(h) {
        @next(h)
            == (if h == heir {
              before.next(back)
            } else if h == before.previous(back) {
              heir
            } else {
              before.next(h)
            })
          and @origin(h) == before.origin(h)
          and @face(h) == (if h == heir { before.face(back) } else { before.face(h) })
      }
    }
}

proof fn dissolution_keeps_fans(before: Topology, after: Topology, side: Int) {
  require before.is_oriented(),
    before.has_one_fan_per_vertex(),
    after.is_dissolution(before, side),
    before.is_slit(side)
  claim after.has_one_fan_per_vertex()

  (back, heir) = (twin(side), before.next(side))
  wired_at(before, side)
  wired_at(before, back)
  wired_at(before, heir)
  stand_in = StandIns { first: side, for_first: twin(heir), second: back, for_second: heir }
  wired_at(after, heir)
  wired_at(after, before.previous(back))
  turns_stay_in_fans(after)
  prove every h in 0..before.links.size {
    if before.is_linked(h) {
      after.fan_name(stand_in.of(before.rotate(h))) == after.fan_name(stand_in.of(h))
    }
  }

  spreads_around_vertices(before, h => after.fan_name(stand_in.of(h)))
  prove every h in 0..after.links.size {
    if after.is_linked(h) {
      before.is_linked(h) and stand_in.of(h) == h and after.has_vertex(after.origin(h))
    }
  }

  prove every a in 0..after.links.size {
    every b in 0..after.links.size {
      if after.is_linked(a) and after.is_linked(b) and after.origin(a) == after.origin(b) {
        after.fan_name(a) == after.fan_name(b)
      }
    }
  }
}

proof fn dissolution_keeps_loops(before: Topology, after: Topology, side: Int) {
  require before.is_oriented(),
    before.has_one_loop_per_face(),
    after.is_dissolution(before, side),
    before.is_slit(side)
  claim after.has_one_loop_per_face()

  (back, heir) = (twin(side), before.next(side))
  wired_at(before, side)
  wired_at(before, back)
  wired_at(before, heir)
  stand_in = StandIns { first: side, for_first: heir, second: back, for_second: heir }
  loop_of_two(before, side)
  prove every h in 0..before.links.size {
    if before.is_linked(h) and before.face(h) == before.face(side) { h == side or h == heir }
  }

  nexts_stay_in_loops(after)

  spreads_around_faces(before, h => after.loop_name(stand_in.of(h)))
  prove every a in 0..after.links.size {
    every b in 0..after.links.size {
      if after.is_linked(a)
          and after.is_linked(b)
          and after.face(a) == after.face(b)
          and not after.is_on_hole(a) {
        after.loop_name(a) == after.loop_name(b)
      }
    }
  }
}

proof fn dissolution_makes_surface(before: Topology, after: Topology, side: Int) {
  require before.is_surface(), before.is_slit(side), after.is_dissolution(before, side)
  claim after.is_surface()

  dissolution_keeps_fans(before, after, side)
  dissolution_keeps_loops(before, after, side)
  wired_at(before, side)
}
