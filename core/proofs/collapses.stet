// Why a collapse that meets the link condition leaves a manifold.
part of topology

pub spec fn Topology.can_collapse(self, halfedge: Int) -> Bool {
  @can_contract(halfedge)
    and @ends_share_no_other_neighbor(halfedge)
    and not (@is_on_hole(halfedge) and @has_three_sides(halfedge))
    and not (@is_on_hole(twin(halfedge)) and @has_three_sides(twin(halfedge)))
    and @has_more_than_four_around(@origin(halfedge))
}

// The edge's ends have no neighbor in common but the tips of the triangles beside it.
pub spec fn Topology.ends_share_no_other_neighbor(self, halfedge: Int) -> Bool {
  every a in 0..@links.size {
    every b in 0..@links.size {
      if @is_linked(a)
          and @is_linked(b)
          and @origin(a) == @origin(halfedge)
          and @origin(b) == @target(halfedge)
          and @target(a) == @target(b) {
        @target(a) == @tip(halfedge) or @target(a) == @tip(twin(halfedge))
      }
    }
  }
}

// Four vertices, which needn't be different.
pub spec data Four { a: Int, b: Int, c: Int, d: Int }

pub spec fn Four.has(self, vertex: Int) -> Bool {
  vertex == @a or vertex == @b or vertex == @c or vertex == @d
}

// Whether no edge leads away from the vertices, and no hole touches them.
pub spec fn Topology.is_closed_off(self, four: Four) -> Bool {
  opaque
  every h in 0..@links.size {
    if @is_linked(h) and four.has(@origin(h)) { four.has(@target(h)) and not @is_on_hole(h) }
  }
}

// Whether a vertex's component has a boundary, or more than four vertices.
pub spec fn Topology.has_more_than_four_around(self, vertex: Int) -> Bool {
  opaque
  every four: Four { not (@is_closed_off(four) and four.has(vertex)) }
}

// What collapse does to the vertices, edges and faces.
pub spec fn Topology.is_collapse(self, before: Topology, halfedge: Int, spared: Size?) -> Bool {
  @has_collapsed_links(before, halfedge, spared)
    and before.has_one_more_vertex(before.origin(halfedge), self)
    and every f: Int {
      @has_face(f) == (before.has_face(f) and not before.loses_face(halfedge, f))
    }
}

spec fn Topology.has_collapsed_links(self, before: Topology, halfedge: Int, spared: Size?) -> Bool {
  before.is_linked(halfedge)
    and @links.size <= before.links.size
    and every h in 0..before.links.size {
      @is_linked(h) == (before.is_linked(h) and not before.loses_edge(halfedge, spared, h / 2))
    }
    and every h in 0..@links.size {
      if @is_linked(h) {
        @origin(h) == before.merged_origin(halfedge, h)
          and @face(h) == before.face(before.place_taken(halfedge, spared, h))
      }
    }
}

pub spec fn Topology.loses_edge(self, halfedge: Int, spared: Size?, edge: Int) -> Bool {
  edge == halfedge / 2
    or (@is_on_triangle(halfedge) and edge == @left_merge(halfedge, spared).gone / 2)
    or (@is_on_triangle(twin(halfedge)) and edge == @right_merge(halfedge, spared).gone / 2)
}

pub spec fn Topology.loses_face(self, halfedge: Int, face: Int) -> Bool {
  (@is_on_triangle(halfedge) and face == @face(halfedge))
    or (@is_on_triangle(twin(halfedge)) and face == @face(twin(halfedge)))
}

// The half-edge whose place h has after a collapse, which is nearly always its own.
spec fn Topology.place_taken(self, halfedge: Int, spared: Size?, h: Int) -> Int {
  (left, right) = (@left_merge(halfedge, spared), @right_merge(halfedge, spared))
  if @is_on_triangle(halfedge) and h == left.kept { return twin(left.gone) }
  if @is_on_triangle(twin(halfedge)) and h == right.kept { twin(right.gone) } else { h }
}

pub proof fn same_corner(t: Topology, a: Int, b: Int) {
  require t.is_surface(), t.is_linked(a), t.is_linked(b)
  claim if t.origin(a) == t.origin(b) and t.face(a) == t.face(b) { a == b }
}

// What a loop of three sides looks like.
pub proof fn triangle_at(t: Topology, h: Int) {
  require t.is_surface(), t.is_linked(h), t.has_three_sides(h)
  claim t.is_linked(t.next(h))
    and t.is_linked(t.previous(h))
    and t.next(t.previous(h)) == h
    and t.previous(t.previous(h)) == t.next(h)
  claim t.origin(t.next(h)) == t.target(h)
    and t.target(t.previous(h)) == t.origin(h)
    and t.origin(t.previous(h)) == t.target(t.next(h))
  claim t.origin(h) != t.target(h)
    and t.origin(t.previous(h)) != t.origin(h)
    and t.origin(t.previous(h)) != t.target(h)
  claim t.face(t.next(h)) == t.face(h) and t.face(t.previous(h)) == t.face(h)
  claim t.is_linked(twin(t.next(h))) and t.is_linked(twin(t.previous(h)))
  claim t.face(twin(t.next(h))) != t.face(h) and t.face(twin(t.previous(h))) != t.face(h)

  sound_at(t, h)
}

// Three-sided loops on both sides of an edge would be back to back if they had the same tip.
pub proof fn same_tips_are_flat(t: Topology, h: Int) {
  require t.is_surface(), t.has_no_doubled_edge(), t.is_linked(h), t.is_linked(twin(h))
  require t.has_three_sides(h), t.has_three_sides(twin(h))
  claim if t.target(t.next(h)) == t.target(t.next(twin(h))) { t.is_flat_at(h) }

  triangle_at(t, h)
  triangle_at(t, twin(h))
}

pub proof fn tips_differ(t: Topology, h: Int) {
  require t.is_manifold(),
    t.is_linked(h),
    t.is_linked(twin(h)),
    t.is_on_triangle(h),
    t.is_on_triangle(twin(h))
  claim t.target(t.next(h)) != t.target(t.next(twin(h)))

  same_tips_are_flat(t, h)
}

// If one loop were across both of a triangle's other edges, it would be a triangle behind it.
proof fn far_sides_differ(t: Topology, h: Int) {
  require t.is_manifold(), t.is_linked(h), t.is_linked(twin(h)), t.is_on_triangle(h)
  require t.ends_share_no_other_face(h) or t.ends_share_no_other_face(twin(h))
  require not (t.is_on_hole(twin(h)) and t.has_three_sides(twin(h)))
  claim t.face(twin(t.next(h))) != t.face(twin(t.previous(h)))

  triangle_at(t, h)
  sound_at(t, h)
  (back, from_origin, to_target) = (twin(h), twin(t.previous(h)), twin(t.next(h)))
  if t.face(from_origin) == t.face(to_target) {
    wired_at(t, back)
    wired_at(t, from_origin)
    wired_at(t, to_target)
    prove t.face(from_origin) == t.face(back)

    // That loop comes to each corner only once, so it has no other sides.
    prove t.is_flat_at(h) and t.has_three_sides(back) by {
      same_corner(t, from_origin, t.next(back))
      same_corner(t, t.next(from_origin), to_target)
      same_corner(t, t.next(to_target), back)
    }
  }
}

proof fn contraction_leaves_slits(before: Topology, after: Topology, halfedge: Int) {
  require before.can_collapse(halfedge), after.is_contraction(before, halfedge)
  claim if before.is_on_triangle(halfedge) {
    after.is_slit(before.previous(halfedge))
      and after.next(before.previous(halfedge)) == before.next(halfedge)
  }

  claim if before.is_on_triangle(twin(halfedge)) {
    after.is_slit(before.next(twin(halfedge)))
      and after.next(before.next(twin(halfedge))) == before.previous(twin(halfedge))
  }

  claim if before.is_on_triangle(halfedge) and before.is_on_triangle(twin(halfedge)) {
    after.are_apart(before.previous(halfedge), before.next(twin(halfedge)))
  }

  back = twin(halfedge)
  sound_at(before, halfedge)
  wired_at(before, halfedge)
  wired_at(before, back)
  if before.is_on_triangle(halfedge) {
    triangle_at(before, halfedge)
    far_sides_differ(before, halfedge)
    wired_at(after, before.previous(halfedge))
    prove after.is_slit(before.previous(halfedge))
  }

  if before.is_on_triangle(back) {
    triangle_at(before, back)
    far_sides_differ(before, back)
    wired_at(after, before.next(back))
    prove after.is_slit(before.next(back))
    if before.is_on_triangle(halfedge) { tips_differ(before, halfedge) }
  }
}

proof fn either_side_can_go(before: Topology, after: Topology, halfedge: Int, spared: Size?) {
  spec left = before.left_merge(halfedge, spared)
  spec right = before.right_merge(halfedge, spared)

  require before.can_collapse(halfedge), after.is_contraction(before, halfedge), after.is_surface()

  claim if before.is_on_triangle(halfedge) {
    after.is_slit(left.gone) and after.next(left.gone) == left.kept
  }

  claim if before.is_on_triangle(twin(halfedge)) {
    after.is_slit(right.gone) and after.next(right.gone) == right.kept
  }

  claim if before.is_on_triangle(halfedge) and before.is_on_triangle(twin(halfedge)) {
    after.are_apart(left.gone, right.gone)
  }

  contraction_leaves_slits(before, after, halfedge)
}

// Whether two slits have no edge in common.
spec fn Topology.are_apart(self, a: Int, b: Int) -> Bool {
  @is_linked(a)
    and @is_linked(b)
    and a / 2 != b / 2
    and a / 2 != @next(b) / 2
    and @next(a) / 2 != b / 2
    and @next(a) / 2 != @next(b) / 2
}

proof fn slit_outlasts_another(before: Topology, after: Topology, first: Int, second: Int) {
  require before.is_surface(),
    before.is_slit(first),
    before.is_slit(second),
    before.are_apart(first, second)
  require after.is_dissolution(before, first)
  claim after.is_slit(second) and after.next(second) == before.next(second)

  wired_at(before, twin(first))
  wired_at(before, before.next(second))
  prove after.is_linked(second) and after.is_linked(twin(second))
}

// What dissolving a side does to the vertices, edges and faces, if there's one to dissolve.
spec fn Topology.has_dropped(self, before: Topology, drops: Bool, side: Int, heir: Int) -> Bool {
  opaque
  if not drops { return identical(self, before) }
  before.is_linked(side)
    and before.is_linked(twin(side))
    and before.has_one_more_edge(side / 2, self)
    and @has_same_vertex_set(before)
    and before.has_one_more_face(before.face(side), self)
    and every h in 0..@links.size {
      if @is_linked(h) {
        @origin(h) == before.origin(h)
          and @face(h) == before.face(if h == heir { twin(side) } else { h })
      }
    }
}

proof fn steps_make_collapse(
  before: Topology,
  contracted: Topology,
  halfway: Topology,
  after: Topology,
  halfedge: Int,
  spared: Size?,
) {
  spec back = twin(halfedge)
  spec left = before.left_merge(halfedge, spared)
  spec right = before.right_merge(halfedge, spared)

  require before.is_linked(halfedge),
    before.is_linked(back),
    contracted.is_contraction(before, halfedge)
  require halfway.has_dropped(contracted, before.is_on_triangle(halfedge), left.gone, left.kept)
  require after.has_dropped(halfway, before.is_on_triangle(back), right.gone, right.kept)
  require if before.is_on_triangle(halfedge) and before.is_on_triangle(back) {
    right.kept / 2 != left.kept / 2 and right.gone / 2 != left.kept / 2
  }

  require before.is_oriented()

  claim after.is_collapse(before, halfedge, spared)

  wired_at(before, halfedge)
  wired_at(before, back)
  unfold halfway.has_dropped(contracted, before.is_on_triangle(halfedge), left.gone, left.kept)
  unfold after.has_dropped(halfway, before.is_on_triangle(back), right.gone, right.kept)
  prove every h in 0..before.links.size {
    after.is_linked(h) == (before.is_linked(h) and not before.loses_edge(halfedge, spared, h / 2))
  }

  prove every h in 0..after.links.size {
    if after.is_linked(h) {
      halfway.is_linked(h) and contracted.is_linked(h) and after.origin(h) == contracted.origin(h)
    }
  }

  prove every h in 0..after.links.size {
    if after.is_linked(h) {
      after.face(h) == before.face(before.place_taken(halfedge, spared, h))
    }
  }

  prove every f: Int {
    after.has_face(f) == (before.has_face(f) and not before.loses_face(halfedge, f))
  }
}

proof fn collapse_doubles_no_edge(before: Topology, after: Topology, halfedge: Int, spared: Size?) {
  require before.can_collapse(halfedge),
    after.is_surface(),
    after.has_collapsed_links(before, halfedge, spared)
  claim after.has_no_doubled_edge()

  prove every a in 0..after.links.size {
    every b in 0..after.links.size {
      if after.is_linked(a) and after.is_linked(b) and a != b {
        after.origin(a) != after.origin(b) or after.target(a) != after.target(b)
      }
    }
  } by {
    wired_at(after, b)
    edges_stay_apart(before, halfedge, spared, a, b)
    edges_stay_apart(before, halfedge, spared, b, a)
    edges_stay_apart(before, halfedge, spared, twin(a), twin(b))
    edges_stay_apart(before, halfedge, spared, twin(b), twin(a))
  }
}

// Of two edges that go from the two ends to one neighbor, the collapse removes one.
proof fn edges_stay_apart(t: Topology, halfedge: Int, spared: Size?, a: Int, b: Int) {
  require t.can_collapse(halfedge), t.is_linked(a), t.is_linked(b)
  claim if t.origin(a) == t.origin(halfedge)
      and t.origin(b) == t.target(halfedge)
      and t.target(a) == t.target(b) {
    t.loses_edge(halfedge, spared, a / 2) or t.loses_edge(halfedge, spared, b / 2)
  }

  sound_at(t, twin(a))
  if t.is_on_triangle(halfedge) { triangle_at(t, halfedge) }
  if t.is_on_triangle(twin(halfedge)) { triangle_at(t, twin(halfedge)) }
}

// Two triangles back to back are a whole component.
proof fn pair_is_alone(t: Topology, a: Int, b: Int, c: Int) {
  require t.is_surface(), t.are_back_to_back(a, b, c)
  claim every h in 0..t.links.size {
    if t.is_linked(h)
        and (t.origin(h) == t.origin(a)
          or t.origin(h) == t.origin(b)
          or t.origin(h) == t.origin(c)) {
      is_on_edges(h, a, b, c)
    }
  }

  fan_of_two(t, a, b)
  fan_of_two(t, b, c)
  fan_of_two(t, c, a)
}

spec fn is_on_edges(h: Int, a: Int, b: Int, c: Int) -> Bool {
  h / 2 == a / 2 or h / 2 == b / 2 or h / 2 == c / 2
}

proof fn pair_is_closed_off(t: Topology, a: Int, b: Int, c: Int) {
  require t.is_surface(), t.are_back_to_back(a, b, c), not t.is_on_boundary(a)
  claim t.is_closed_off(Four { a: t.origin(a), b: t.origin(b), c: t.origin(c), d: t.origin(c) })

  pair_is_alone(t, a, b, c)
  sound_at(t, a)
}

// Three vertices that are closed off after a collapse came from at most four that were before it.
proof fn closed_off_before(
  before: Topology,
  after: Topology,
  halfedge: Int,
  spared: Size?,
  three: Four,
  four: Four,
) {
  require before.is_manifold(),
    after.is_surface(),
    after.has_collapsed_links(before, halfedge, spared),
    after.is_closed_off(three)
  require not three.has(before.origin(halfedge))
  require four.a == three.a, four.b == three.b, four.c == three.c, three.d == three.c
  require four.d
    == if three.has(before.target(halfedge)) { before.origin(halfedge) } else { three.c }
  claim before.is_closed_off(four)

  prove every h in 0..before.links.size {
    if before.is_linked(h) and four.has(before.origin(h)) {
      four.has(before.target(h)) and not before.is_on_hole(h)
    }
  } by {
    survivor(before, after, halfedge, spared, h)
    stand_in = before.survivor_of(halfedge, spared, h)
    closed_off_at(after, three, twin(stand_in))
  }
}

pub proof fn closed_off_at(t: Topology, four: Four, h: Int) {
  require t.is_closed_off(four), t.is_linked(h)
  claim if four.has(t.origin(h)) { four.has(t.target(h)) and not t.is_on_hole(h) }
}

// A half-edge that outlasts the collapse, and is on a hole if h was. Unless h is on the collapsed
// edge itself, it has the same ends.
spec fn Topology.survivor_of(self, halfedge: Int, spared: Size?, h: Int) -> Int {
  opaque
  back = twin(halfedge)
  if h == halfedge { return @heir_of(halfedge, spared, @next(halfedge)) }
  @heir_of(halfedge, spared, if h == back { @previous(back) } else { h })
}

// The half-edge that h merges into, or else h itself.
spec fn Topology.heir_of(self, halfedge: Int, spared: Size?, h: Int) -> Int {
  opaque
  back = twin(halfedge)
  (left, right) = (@left_merge(halfedge, spared), @right_merge(halfedge, spared))
  if @is_on_triangle(halfedge) and h == left.gone { return twin(left.kept) }
  if @is_on_triangle(halfedge) and h == twin(left.gone) { return left.kept }
  if @is_on_triangle(back) and h == right.gone { return twin(right.kept) }
  if @is_on_triangle(back) and h == twin(right.gone) { right.kept } else { h }
}

proof fn survivor(before: Topology, after: Topology, halfedge: Int, spared: Size?, h: Int) {
  spec stand_in = before.survivor_of(halfedge, spared, h)

  require before.is_manifold(),
    after.is_surface(),
    after.has_collapsed_links(before, halfedge, spared),
    before.is_linked(h)

  claim after.is_linked(stand_in) and after.is_linked(twin(stand_in))
  claim if before.is_on_hole(h) { after.is_on_hole(stand_in) }
  claim if h / 2 == halfedge / 2 {
    after.origin(stand_in) == before.target(halfedge)
      or after.target(stand_in) == before.target(halfedge)
  } else {
    after.origin(stand_in) == before.merged_origin(halfedge, h)
      and after.target(stand_in) == before.merged_origin(halfedge, twin(h))
  }

  back = twin(halfedge)
  wired_at(before, halfedge)
  wired_at(before, back)
  if h == halfedge {
    heir_survives(before, after, halfedge, spared, before.next(halfedge))
  } else if h == back {
    heir_survives(before, after, halfedge, spared, before.previous(back))
  } else {
    heir_survives(before, after, halfedge, spared, h)
  }
}

proof fn heir_survives(before: Topology, after: Topology, halfedge: Int, spared: Size?, h: Int) {
  spec heir = before.heir_of(halfedge, spared, h)

  require before.is_manifold(),
    after.is_surface(),
    after.has_collapsed_links(before, halfedge, spared)
  require before.is_linked(h), h / 2 != halfedge / 2

  claim after.is_linked(heir) and after.is_linked(twin(heir))
  claim if before.is_on_hole(h) { after.is_on_hole(heir) }
  claim after.origin(heir) == before.merged_origin(halfedge, h)
    and after.target(heir) == before.merged_origin(halfedge, twin(h))

  back = twin(halfedge)
  sound_at(before, halfedge)
  wired_at(before, halfedge)
  wired_at(before, h)
  if before.is_on_triangle(halfedge) { triangle_at(before, halfedge) }
  if before.is_on_triangle(back) { triangle_at(before, back) }
  if before.is_on_triangle(halfedge) and before.is_on_triangle(back) {
    tips_differ(before, halfedge)
  }
}

// A pair that's away from the collapse was there already.
proof fn pair_was_there(
  before: Topology,
  after: Topology,
  halfedge: Int,
  spared: Size?,
  three: Four,
  a: Int,
) {
  require before.is_manifold(),
    after.is_surface(),
    after.has_collapsed_links(before, halfedge, spared)
  require after.is_closed_off(three),
    before.is_closed_off(three),
    not three.has(before.target(halfedge)),
    not three.has(before.origin(halfedge))
  require after.is_linked(a), three.has(after.origin(a))
  claim before.is_linked(a) and before.next(a) == after.next(a) and before.face(a) == after.face(a)
  claim three.has(after.target(a)) and three.has(after.origin(after.next(a)))

  wired_at(before, halfedge)
  wired_at(before, twin(halfedge))
  wired_at(after, a)
  wired_at(after, after.next(a))
  wired_at(before, a)
  closed_off_at(after, three, a)
  closed_off_at(after, three, after.next(a))
  prove before.face(a) == after.face(a)
  prove before.face(after.next(a)) == after.face(a)
  same_corner(before, before.next(a), after.next(a))
}

proof fn collapse_adds_no_pair(
  before: Topology,
  after: Topology,
  halfedge: Int,
  spared: Size?,
  a: Int,
) {
  require before.can_collapse(halfedge),
    after.is_surface(),
    after.has_collapsed_links(before, halfedge, spared)
  require after.is_linked(a), not after.is_on_boundary(a)
  claim not after.is_flat_at(a)

  if after.is_flat_at(a) {
    (b, c) = (after.next(a), after.next(after.next(a)))
    three = Four { a: after.origin(a), b: after.origin(b), c: after.origin(c), d: after.origin(c) }
    is_near = three.has(before.target(halfedge))
    four = Four {
      a: three.a,
      b: three.b,
      c: three.c,
      d: if is_near { before.origin(halfedge) } else { three.c },
    }

    sound_at(before, halfedge)
    pair_is_closed_off(after, a, b, c)
    closed_off_before(before, after, halfedge, spared, three, four)

    pair_was_there(before, after, halfedge, spared, three, a)
    pair_was_there(before, after, halfedge, spared, three, b)
    pair_was_there(before, after, halfedge, spared, three, c)
    pair_was_there(before, after, halfedge, spared, three, twin(a))
    pair_was_there(before, after, halfedge, spared, three, twin(b))
    pair_was_there(before, after, halfedge, spared, three, twin(c))
    prove before.is_flat_at(a)
  }
}

proof fn collapse_makes_manifold(before: Topology, after: Topology, halfedge: Int, spared: Size?) {
  require before.can_collapse(halfedge),
    after.is_surface(),
    after.has_collapsed_links(before, halfedge, spared)
  claim after.is_manifold()

  collapse_doubles_no_edge(before, after, halfedge, spared)
  prove every h in 0..after.links.size {
    if after.is_linked(h) and not after.is_on_boundary(h) { not after.is_flat_at(h) }
  } by {
    collapse_adds_no_pair(before, after, halfedge, spared, h)
  }
}

// Whether the first few vertices are all different, and in any closed-off four that has start.
spec fn Topology.are_reached(self, start: Int, found: [Int; 4], count: Int) -> Bool {
  1 <= count <= 4
    and every i in 0..count { @has_vertex(found[i]) and @is_tied_to(start, found[i]) }
    and every j in 0..count {
      every i in 0..j { found[i] != found[j] }
    }
}

spec fn Topology.is_tied_to(self, start: Int, vertex: Int) -> Bool {
  opaque

  every four: Four {
    if @is_closed_off(four) and four.has(start) { four.has(vertex) }
  }
}

// A half-edge from a vertex that has been reached leads to another, or else shows a way out.
proof fn reach_along(t: Topology, start: Int, found: [Int; 4], count: Int, h: Int) {
  require t.is_surface(),
    t.are_reached(start, found, count),
    t.is_linked(h),
    t.is_tied_to(start, t.origin(h))
  claim t.has_vertex(t.target(h)) and t.is_tied_to(start, t.target(h))
  claim if t.is_on_hole(h) or (count == 4 and every i in 0..4 { found[i] != t.target(h) }) {
    t.has_more_than_four_around(start)
  }
}
