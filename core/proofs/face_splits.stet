// Why cutting a face in two, or making a face of a hole, leaves a manifold.
part of topology

pub spec fn Topology.can_split_face(self, first: Int, rest: Int, face: Int) -> Bool {
  @is_manifold()
    and @is_linked(first)
    and @is_linked(rest)
    and first != rest
    and @face(first) == @face(rest)
    and not @is_on_hole(first)
    and not @has_face(face)
}

// All that split_face does.
pub spec fn Topology.is_face_split(
  self,
  before: Topology,
  first: Int,
  rest: Int,
  edge: Int,
  face: Int,
) -> Bool {
  @has_face_split_links(before, first, rest, edge, face)
    and @is_oriented()
    and @has_vertex_starts()
    and @has_face_starts()
    and identical(@vertex_starts, before.vertex_starts)
    and @has_one_more_face(face, before)
}

spec fn Topology.has_face_split_links(
  self,
  before: Topology,
  first: Int,
  rest: Int,
  edge: Int,
  face: Int,
) -> Bool {
  @has_chord(before, first, rest, edge)
    and @face(first) == face
    and @face(2 * edge + 1) == face
    and @face(rest) == before.face(rest)
    and @face(2 * edge) == before.face(rest)
    and every h in 0..before.links.size {
      if before.is_linked(h) {
        @face(h) == before.face(h) or (@face(h) == face and before.face(h) == before.face(rest))
      }
    }
}

spec fn Topology.has_chord(self, before: Topology, first: Int, rest: Int, edge: Int) -> Bool {
  (across, back) = (2 * edge, 2 * edge + 1)
  before.is_linked(first)
    and before.is_linked(rest)
    and @has_one_more_edge(edge, before)
    and @next(across) == rest
    and @next(back) == first
    and @origin(across) == before.origin(first)
    and @origin(back) == before.origin(rest)
    and every h in 0..before.links.size {
      if before.is_linked(h) {
        @next(h)
            == (if h == before.previous(first) {
              across
            } else if h == before.previous(rest) {
              back
            } else {
              before.next(h)
            })
          and @origin(h) == before.origin(h)
      }
    }
}

// The sides from first up to rest make a loop of their own.
proof fn chord_parts_loop(before: Topology, after: Topology, first: Int, rest: Int, edge: Int) {
  require before.is_oriented(), after.is_oriented(), after.has_chord(before, first, rest, edge)
  require first != rest, before.loop_name(first) == before.loop_name(rest)
  claim after.loop_name(first) != after.loop_name(rest)
  claim after.loop_name(2 * edge) == after.loop_name(rest)
    and after.loop_name(2 * edge + 1) == after.loop_name(first)
  claim every h in 0..after.links.size {
    if after.loop_name(h) == after.loop_name(first) {
      after.is_linked(h) and after.face(h) == after.face(first)
    }
  }

  steps_count_up(before, first)
  nexts_stay_in_loops(before)
  wired_at(before, first)
  prove every h in 0..after.links.size {
    if after.is_linked(h) {
      is_cut_off(before, first, rest, edge, after.next(h))
        == is_cut_off(before, first, rest, edge, h)
    }
  }

  spreads_in_loops(after, h => Int(is_cut_off(before, first, rest, edge, h)))
  nexts_stay_in_loops(after)
  loops_have_one_face(after)
}

spec fn is_cut_off(before: Topology, first: Int, rest: Int, edge: Int, h: Int) -> Bool {
  h == 2 * edge + 1
    or (before.is_linked(h) and 0 <= before.steps_to(first, h) < before.steps_to(first, rest))
}

proof fn loops_have_one_face(t: Topology) {
  require t.is_oriented()
  claim every h in 0..t.links.size {
    0 <= t.loop_name(h) < t.links.size
      and t.is_linked(t.loop_name(h)) == t.is_linked(h)
      and t.face(t.loop_name(h)) == t.face(h)
  }

  spreads_in_loops(t, h => Int(t.is_linked(h)))
  spreads_in_loops(t, h => if 0 <= h < t.links.size { t.face(h) } else { no_face })
}

proof fn face_split_keeps_fans(
  before: Topology,
  after: Topology,
  first: Int,
  rest: Int,
  edge: Int,
) {
  require before.is_oriented(), before.has_one_fan_per_vertex(), first != rest
  require after.is_oriented(),
    after.has_chord(before, first, rest, edge),
    identical(after.vertex_starts, before.vertex_starts)
  claim after.has_one_fan_per_vertex()

  turns_stay_in_fans(after)
  prove after.fan_name(2 * edge) == after.fan_name(first)
    and after.fan_name(2 * edge + 1) == after.fan_name(rest)
  prove every h in 0..before.links.size {
    if before.is_linked(h) { after.fan_name(before.rotate(h)) == after.fan_name(h) }
  } by {
    wired_at(before, h)
    wired_at(after, before.previous(h))
    wired_at(before, first)
    wired_at(before, rest)
  }

  spreads_around_vertices(before, h => after.fan_name(h))
}

proof fn face_split_keeps_loops(
  before: Topology,
  after: Topology,
  first: Int,
  rest: Int,
  edge: Int,
  face: Int,
) {
  require before.is_oriented(),
    before.has_one_loop_per_face(),
    first != rest,
    before.is_linked(first),
    before.is_linked(rest)
  require before.face(first) == before.face(rest), not before.is_on_hole(first)
  require after.is_face_split(before, first, rest, edge, face)
  claim after.has_one_loop_per_face()

  prove every h in 0..after.links.size {
    if after.is_linked(h) and not after.is_on_hole(h) {
      after.has_face(after.face(h))
        and after.loop_name(h) == after.loop_name(after.face_starts[after.face(h)])
    }
  } by {
    if after.is_linked(h) and not after.is_on_hole(h) {
      // The chord's halves are in the loops of first and rest, so those can stand in for them.
      side = stand_in(first, rest, edge, h)
      stand_in_is_in_loop(before, after, first, rest, edge, face, h)
      start = after.face_starts[after.face(h)]
      stand_in_is_in_loop(before, after, first, rest, edge, face, start)
      other_side = stand_in(first, rest, edge, start)
      pieces_make_one_loop(before, after, first, rest, edge, side, other_side)
      one_face_per_loop_name(after, side, first)
      one_face_per_loop_name(after, side, rest)
      one_face_per_loop_name(after, other_side, first)
      one_face_per_loop_name(after, other_side, rest)
    }
  }
}

// An old half-edge that's in the same loop as h, once the chord is drawn.
spec fn stand_in(first: Int, rest: Int, edge: Int, h: Int) -> Int {
  if h == 2 * edge { rest } else if h == 2 * edge + 1 { first } else { h }
}

proof fn stand_in_is_in_loop(
  before: Topology,
  after: Topology,
  first: Int,
  rest: Int,
  edge: Int,
  face: Int,
  h: Int,
) {
  require after.is_oriented(), after.has_face_split_links(before, first, rest, edge, face)
  require after.is_linked(h)

  spec side = stand_in(first, rest, edge, h)
  claim before.is_linked(side) and after.is_linked(side)
  claim after.loop_name(side) == after.loop_name(h) and after.face(side) == after.face(h)

  nexts_stay_in_loops(after)
}

proof fn one_face_per_loop_name(t: Topology, a: Int, b: Int) {
  require t.is_oriented(), t.is_linked(a), t.is_linked(b)
  claim if t.loop_name(a) == t.loop_name(b) { t.face(a) == t.face(b) }

  loops_have_one_face(t)
}

// Counting the two pieces as one, any two sides of an old face are still in one loop.
proof fn pieces_make_one_loop(
  before: Topology,
  after: Topology,
  first: Int,
  rest: Int,
  edge: Int,
  a: Int,
  b: Int,
) {
  require before.is_oriented(), before.has_one_loop_per_face(), first != rest
  require after.is_oriented(), after.has_chord(before, first, rest, edge)
  require before.is_linked(a), before.is_linked(b)
  require before.face(a) == before.face(b), not before.is_on_hole(a)

  spec one = after.loop_name(first)
  spec other = after.loop_name(rest)
  claim merged(after.loop_name(a), one, other) == merged(after.loop_name(b), one, other)

  nexts_stay_in_loops(after)

  // An old step from one side to the next stays in its loop, unless it goes from piece to piece.
  prove every h in 0..before.links.size {
    if before.is_linked(h) {
      merged(after.loop_name(before.next(h)), one, other) == merged(after.loop_name(h), one, other)
    }
  } by {
    wired_at(before, first)
    wired_at(before, rest)
  }

  spreads_around_faces(before, h => merged(after.loop_name(h), one, other))
}

spec fn merged(name: Int, one: Int, other: Int) -> Int {
  if name == one { other } else { name }
}

proof fn face_split_adds_no_pair(
  before: Topology,
  after: Topology,
  first: Int,
  rest: Int,
  edge: Int,
  a: Int,
  b: Int,
  c: Int,
) {
  require before.is_oriented(), before.has_no_repeated_corner(), first != rest
  require after.is_oriented(),
    after.has_chord(before, first, rest, edge),
    before.face(first) == before.face(rest)
  require after.are_back_to_back(a, b, c)
  claim before.are_back_to_back(a, b, c)

  wired_at(before, first)
  wired_at(before, rest)

  // If the pieces were back to back, the face would have come twice to their third corner.
  prove not after.is_flat_at(2 * edge) by {
    wired_at(before, before.next(rest))
    wired_at(before, before.next(first))
    wired_at(after, 2 * edge)
    wired_at(after, 2 * edge + 1)
  }

  prove a / 2 != edge
  prove b / 2 != edge
  prove c / 2 != edge
}

proof fn face_split_makes_surface(
  before: Topology,
  after: Topology,
  first: Int,
  rest: Int,
  edge: Int,
  face: Int,
) {
  require before.can_split_face(first, rest, face),
    after.is_face_split(before, first, rest, edge, face)
  claim after.is_surface() and after.has_no_triangles_back_to_back()
  claim after.is_doubled_only_by(edge) and not after.is_between_slits(2 * edge)
  claim if not before.are_joined(before.origin(first), before.origin(rest)) {
    after.has_no_doubled_edge()
  }

  face_split_keeps_fans(before, after, first, rest, edge)
  face_split_keeps_loops(before, after, first, rest, edge, face)
  prove after.has_no_repeated_corner()
  prove every h in 0..before.links.size {
    if before.is_linked(h) {
      before.is_linked(twin(h)) and after.target(h) == before.target(h)
    }
  }

  prove after.edges_have_two_sides()
  prove every h in 0..after.links.size {
    if after.is_linked(h) and not after.is_on_boundary(h) { not after.is_flat_at(h) }
  } by {
    if after.is_flat_at(h) {
      face_split_adds_no_pair(
        before,
        after,
        first,
        rest,
        edge,
        h,
        after.next(h),
        after.next(after.next(h)),
      )
    }
  }

  wired_at(before, first)
  wired_at(before, rest)
}

// Whether a half-edge is on a hole, and not the one behind a lone triangle.
pub spec fn Topology.is_closable(self, start: Int) -> Bool {
  @is_linked(start) and @is_on_hole(start) and not @is_flat_at(start)
}

pub spec fn Topology.can_cap(self, start: Int, face: Int) -> Bool {
  @is_manifold() and @is_closable(start) and not @has_face(face)
}

// All that add_face does.
pub spec fn Topology.is_cap(self, before: Topology, start: Int, face: Int) -> Bool {
  @is_oriented()
    and @has_same_halfedges(before)
    and @has_same_order(before)
    and @has_same_origins(before)
    and every h in 0..@links.size {
      @face(h) == if before.loop_name(h) == before.loop_name(start) { face } else { before.face(h) }
    }
    and identical(@vertex_starts, before.vertex_starts)
    and @has_one_more_face(face, before)
    and every f, side in @face_starts {
      side == if f == face { start } else { before.face_starts.get(f) else unlinked }
    }
}

proof fn same_order_makes_same_rings(before: Topology, after: Topology) {
  require before.is_chained(), after.is_chained(), after.has_same_order(before)
  claim every h in 0..after.links.size {
    after.fan_name(h) == before.fan_name(h) and after.loop_name(h) == before.loop_name(h)
  } by {
    turns_are_one_to_one(after)
    nexts_are_one_to_one(before)
    nexts_are_one_to_one(after)
  }
}

proof fn cap_makes_manifold(before: Topology, after: Topology, start: Int, face: Int) {
  require before.can_cap(start, face), after.is_cap(before, start, face)
  claim after.is_manifold()

  unfold before.is_surface()
  same_order_makes_same_rings(before, after)
  prove every h in 0..before.links.size {
    if before.loop_name(h) == before.loop_name(start) {
      before.is_linked(h) and before.is_on_hole(h)
    }
  } by {
    loops_have_one_face(before)
  }

  prove after.has_one_fan_per_vertex()
  prove after.has_one_loop_per_face()
  prove after.edges_have_two_sides() by {
    prove every h in 0..before.links.size {
      if before.is_linked(h) { before.is_linked(twin(h)) }
    }
  }

  prove after.has_no_doubled_edge()
  prove every h in 0..after.links.size {
    if after.is_linked(h) and not after.is_on_boundary(h) { not after.is_flat_at(h) }
  } by {
    if after.is_flat_at(h) {
      flat_all_around(before, h, start)
      flat_all_around(before, twin(h), start)
    }
  }
}

proof fn flat_all_around(t: Topology, a: Int, other: Int) {
  require t.is_oriented(), t.is_linked(a), t.is_linked(other), t.is_flat_at(a)
  claim if t.loop_name(other) == t.loop_name(a) { t.is_flat_at(other) }

  (b, c) = (t.next(a), t.next(t.next(a)))

  spreads_in_loops(t, h => Int(h == a or h == b or h == c))
}

pub spec fn have_different_origins(t: Topology, sides: [Int]) -> Bool {
  every side in sides { t.is_linked(side) } and every j in 0..sides.size {
    every i in 0..j { t.origin(sides[i]) != t.origin(sides[j]) }
  }
}

// Whether an edge has been added between two vertices, and every other still joins the same ones.
pub spec fn Topology.has_joined(
  self,
  before: Topology,
  across: Int,
  origin: Int,
  target: Int,
) -> Bool {
  @leaves(across, origin)
    and @leaves(twin(across), target)
    and every h in 0..before.links.size {
      if before.is_linked(h) { @is_linked(h) and @origin(h) == before.origin(h) }
    }
    and every h in 0..@links.size {
      if @is_linked(h) and h != across and h != twin(across) {
        before.is_linked(h) and before.is_linked(twin(h)) and @target(h) == before.target(h)
      }
    }
}

pub spec fn Topology.can_join(self, first: Int, rest: Int) -> Bool {
  @is_linked(first) and @is_linked(rest) and not @are_joined(@origin(first), @origin(rest))
}

pub proof fn chord_joins(before: Topology, after: Topology, first: Int, rest: Int, edge: Int) {
  require before.is_surface(), after.has_chord(before, first, rest, edge)
  claim after.has_joined(before, 2 * edge, before.origin(first), before.origin(rest))
}

// Whether a spoke leaves a new vertex, which is joined to nothing but the origins of first and
// rest.
pub spec fn Topology.has_two_spokes(
  self,
  before: Topology,
  spoke: Int,
  first: Int,
  rest: Int,
) -> Bool {
  @is_linked(spoke)
    and before.is_linked(first)
    and before.is_linked(rest)
    and every h in 0..before.links.size {
      if before.is_linked(h) {
        @leaves(h, before.origin(h)) and @origin(h) != @origin(spoke)
      }
    }
    and every h in 0..@links.size {
      if @leaves(h, @origin(spoke)) {
        @target(h) == before.origin(first) or @target(h) == before.origin(rest)
      }
    }
}

pub proof fn two_spokes_are_made(
  before: Topology,
  halfway: Topology,
  after: Topology,
  first: Int,
  rest: Int,
  chord: Int,
  vertex: Int,
  edge: Int,
) {
  require halfway.is_surface(),
    halfway.has_chord(before, first, rest, chord),
    not halfway.has_vertex(vertex)
  require after.has_edge_split_links(halfway, 2 * chord, vertex, edge)
  claim after.has_two_spokes(before, 2 * edge, first, rest)
}

// Whether a spoke leaves a vertex that isn't yet joined to the origins of the sides from at on.
pub spec fn Topology.is_hub(
  self,
  start: Topology,
  spoke: Int,
  vertex: Int,
  sides: [Int],
  at: Int,
) -> Bool {
  0 <= at and @leaves(spoke, vertex) and every i in at..sides.size {
    start.is_linked(sides[i])
      and @leaves(sides[i], start.origin(sides[i]))
      and start.origin(sides[i]) != vertex
      and not @are_joined(vertex, start.origin(sides[i]))
  }
}
