// What the lemmas about rings say of fans and loops, and what a surface says of one half-edge.
//
// The rules that follow links are opaque, since a search that opens them can go on from each link
// to the next. So a proof names the half-edges that it needs, with wired_at and sound_at.
part of topology

proof fn turns_are_one_to_one(t: Topology) {
  require t.is_chained()
  claim rings.is_one_to_one(t.turns()) and t.turns().size == t.links.size
  claim every h in 0..t.links.size {
    t.turns()[h] == if t.is_linked(h) { t.rotate(h) } else { h }
  }
}

proof fn nexts_are_one_to_one(t: Topology) {
  require t.is_chained()
  claim rings.is_one_to_one(t.nexts()) and t.nexts().size == t.links.size
  claim every h in 0..t.links.size {
    t.nexts()[h] == if t.is_linked(h) { t.next(h) } else { h }
  }
}

pub proof fn turns_stay_in_fans(t: Topology) {
  require t.is_chained()
  claim every h in 0..t.links.size {
    if t.is_linked(h) { t.fan_name(t.rotate(h)) == t.fan_name(h) }
  } by {
    rings.steps_keep_names(t.turns())
  }
}

pub proof fn nexts_stay_in_loops(t: Topology) {
  require t.is_chained()
  claim every h in 0..t.links.size {
    if t.is_linked(h) { t.loop_name(t.next(h)) == t.loop_name(h) }
  } by {
    rings.steps_keep_names(t.nexts())
  }
}

// A label that no turn changes depends only on the fan.
proof fn spreads_in_fans(t: Topology, label: fn(Int) -> Int) {
  require t.is_chained()
  require every h in 0..t.links.size {
    if t.is_linked(h) { label(t.rotate(h)) == label(h) }
  }

  claim every h in 0..t.links.size {
    0 <= t.fan_name(h) < t.links.size and label(t.fan_name(h)) == label(h)
  } by {
    rings.spreads(t.turns(), label)
  }
}

// A label that no step along a loop changes depends only on the loop.
proof fn spreads_in_loops(t: Topology, label: fn(Int) -> Int) {
  require t.is_chained()
  require every h in 0..t.links.size {
    if t.is_linked(h) { label(t.next(h)) == label(h) }
  }

  claim every h in 0..t.links.size {
    0 <= t.loop_name(h) < t.links.size and label(t.loop_name(h)) == label(h)
  } by {
    rings.spreads(t.nexts(), label)
  }
}

// A label that no turn changes is the same all around a vertex.
proof fn spreads_around_vertices(t: Topology, label: fn(Int) -> Int) {
  require t.is_chained(), t.has_one_fan_per_vertex()
  require every h in 0..t.links.size {
    if t.is_linked(h) { label(t.rotate(h)) == label(h) }
  }

  claim every a in 0..t.links.size {
    every b in 0..t.links.size {
      if t.is_linked(a) and t.is_linked(b) and t.origin(a) == t.origin(b) { label(a) == label(b) }
    }
  }

  spreads_in_fans(t, label)
}

// A label that no step along a loop changes is the same all around a face.
proof fn spreads_around_faces(t: Topology, label: fn(Int) -> Int) {
  require t.is_chained(), t.has_one_loop_per_face()
  require every h in 0..t.links.size {
    if t.is_linked(h) { label(t.next(h)) == label(h) }
  }

  claim every a in 0..t.links.size {
    every b in 0..t.links.size {
      if t.is_linked(a) and t.is_linked(b) and t.face(a) == t.face(b) and not t.is_on_hole(a) {
        label(a) == label(b)
      }
    }
  }

  spreads_in_loops(t, label)
}

// What being oriented says about one half-edge.
pub proof fn wired_at(t: Topology, h: Int) {
  require t.is_oriented(), t.is_linked(h)
  claim t.is_linked(twin(h)) and t.is_linked(t.next(h)) and t.is_linked(t.previous(h))
  claim t.previous(t.next(h)) == h and t.next(t.previous(h)) == h
  claim t.origin(t.next(h)) == t.target(h) and t.target(t.previous(h)) == t.origin(h)
  claim t.face(t.next(h)) == t.face(h) and t.face(t.previous(h)) == t.face(h)
  claim t.is_linked(t.rotate(h)) and t.links.size % 2 == 0
}

// Where just two edges meet, a fan has nothing else.
proof fn fan_of_two(t: Topology, arriving: Int, leaving: Int) {
  require t.is_oriented(), t.is_linked(arriving)
  require t.next(arriving) == leaving, t.next(twin(leaving)) == twin(arriving)
  claim every h in 0..t.links.size {
    (t.fan_name(h) == t.fan_name(twin(arriving))) == (h == leaving or h == twin(arriving))
  }

  spreads_in_fans(t, h => Int(h == leaving or h == twin(arriving)))
  turns_stay_in_fans(t)
}

// How many steps along a loop it takes to get from start to a half-edge, or -1 if none will do.
spec fn Topology.steps_to(self, start: Int, halfedge: Int) -> Int {
  opaque
  rings.distance(@nexts(), start, halfedge)
}

proof fn steps_count_up(t: Topology, start: Int) {
  require t.is_chained(), t.is_linked(start)
  claim t.steps_to(start, start) == 0
  claim every h in 0..t.links.size {
    (t.steps_to(start, h) >= 0) == (t.loop_name(h) == t.loop_name(start))
  }

  claim every h in 0..t.links.size {
    if t.is_linked(h) and t.steps_to(start, h) >= 0 and t.next(h) != start {
      t.steps_to(start, t.next(h)) == t.steps_to(start, h) + 1
    }
  }

  claim every a in 0..t.links.size {
    every b in 0..t.links.size {
      if t.is_linked(a) and t.steps_to(start, a) >= 0 and a != b {
        t.steps_to(start, a) != t.steps_to(start, b)
          and (t.next(a) != start or t.steps_to(start, b) < t.steps_to(start, a))
      }
    }
  }

  rings.distances_count_up(t.nexts(), start)
}

// What being a surface says about one half-edge.
pub proof fn sound_at(t: Topology, h: Int) {
  require t.is_surface(), t.is_linked(h)
  claim t.is_oriented() and t.origin(h) != t.target(h) and t.face(h) != t.face(twin(h))
  claim t.has_vertex(t.origin(h)) and (t.is_on_hole(h) or t.has_face(t.face(h)))
}

// A half-edge's fan has just the half-edges that leave its origin.
pub proof fn fan_is_whole(t: Topology, start: Int) {
  require t.is_surface(), t.is_linked(start)
  claim every h in 0..t.links.size {
    (t.fan_name(h) == t.fan_name(start)) == (t.is_linked(h) and t.origin(h) == t.origin(start))
  }

  prove every h in 0..t.links.size {
    if t.is_linked(h) {
      t.is_linked(t.rotate(h)) and t.origin(t.rotate(h)) == t.origin(h)
    }
  } by {
    wired_at(t, h)
  }

  vertex = t.origin(start)
  spreads_in_fans(t, h => Int(t.is_linked(h) and t.origin(h) == vertex))
}

proof fn loop_of_two(t: Topology, side: Int) {
  require t.is_oriented(), t.is_linked(side), t.next(t.next(side)) == side
  claim every h in 0..t.links.size {
    (t.loop_name(h) == t.loop_name(side)) == (h == side or h == t.next(side))
  }

  other = t.next(side)
  spreads_in_loops(t, h => Int(h == side or h == other))
  nexts_stay_in_loops(t)
}

// If a label changed at one turn, it would have to change back at another.
proof fn spreads_past_turn(t: Topology, gap: Int, label: fn(Int) -> Int) {
  require t.is_chained(), t.is_linked(gap)
  require every h in 0..t.links.size {
    if t.is_linked(h) and h != gap { label(t.rotate(h)) == label(h) }
  }

  claim label(t.rotate(gap)) == label(gap)

  turns_are_one_to_one(t)
  rings.spreads_past(t.turns(), gap, label)
}

pub spec fn Topology.leaves(self, h: Int, vertex: Int) -> Bool {
  @is_linked(h) and @origin(h) == vertex
}

pub spec fn Topology.is_side_of(self, h: Int, face: Int) -> Bool {
  @is_linked(h) and @face(h) == face
}

// Whether a turn from start passes h before it gets to at.
pub spec fn Topology.has_turned_past(self, start: Int, at: Int, h: Int) -> Bool {
  opaque
  0 <= rings.distance(@turns(), start, h) < rings.distance(@turns(), start, at)
}

// Whether a walk along a loop from start passes h before it gets to at.
pub spec fn Topology.has_walked_past(self, start: Int, at: Int, h: Int) -> Bool {
  opaque
  0 <= @steps_to(start, h) < @steps_to(start, at)
}

pub proof fn turn_begins(t: Topology, vertex: Int, start: Int) {
  require t.is_surface(),
    t.has_vertex(vertex),
    start == t.vertex_starts[vertex] or t.leaves(start, vertex)
  claim t.leaves(start, vertex)
  claim every h in 0..t.links.size { not t.has_turned_past(start, start, h) }

  rings.distances_count_up(t.turns(), start)
}

// Each turn passes one more half-edge, and is back at start once it has passed them all.
pub proof fn turn_once(t: Topology, start: Int, at: Int) {
  require t.is_surface(), t.is_linked(start), t.leaves(at, t.origin(start))
  claim t.leaves(t.rotate(at), t.origin(start)) and not t.has_turned_past(start, at, at)
  claim every h in 0..t.links.size {
    (h == at or t.has_turned_past(start, at, h))
      == if t.rotate(at) == start {
        t.leaves(h, t.origin(start))
      } else {
        t.has_turned_past(start, t.rotate(at), h)
      }
  }

  wired_at(t, at)
  fan_is_whole(t, start)
  turns_are_one_to_one(t)
  rings.distances_count_up(t.turns(), start)
}

proof fn walk_begins(t: Topology, start: Int) {
  require t.is_oriented(), t.is_linked(start)
  claim every h in 0..t.links.size { not t.has_walked_past(start, start, h) }

  steps_count_up(t, start)
}

// Each step passes one more half-edge, and is back at start once it has passed its whole loop.
proof fn walk_once(t: Topology, start: Int, at: Int) {
  require t.is_oriented(),
    t.is_linked(start),
    t.is_linked(at),
    t.loop_name(at) == t.loop_name(start)
  claim t.is_side_of(t.next(at), t.face(at))
    and t.loop_name(t.next(at)) == t.loop_name(start)
    and not t.has_walked_past(start, at, at)
  claim every h in 0..t.links.size {
    (h == at or t.has_walked_past(start, at, h))
      == if t.next(at) == start {
        t.loop_name(h) == t.loop_name(start)
      } else {
        t.has_walked_past(start, t.next(at), h)
      }
  }

  steps_count_up(t, start)
}

pub spec fn has_no_repeats(halfedges: [Int]) -> Bool {
  every j in 0..halfedges.size {
    every i in 0..j { halfedges[i] != halfedges[j] }
  }
}

pub proof fn joined_both_ways(t: Topology, origin: Int, target: Int) {
  require t.is_oriented()
  claim if t.are_joined(origin, target) { t.are_joined(target, origin) }
}

pub proof fn ends_are_here(t: Topology, h: Int) {
  require t.is_surface(), t.is_linked(h)
  claim t.is_linked(twin(h)) and t.has_vertex(t.origin(h)) and t.has_vertex(t.target(h))
  claim t.is_linked(t.next(h)) and t.is_linked(t.previous(h))
  claim t.is_on_hole(h) or t.has_face(t.face(h))
}
