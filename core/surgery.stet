// The few changes to links that every edit is made of. They refuse nothing, so their callers have
// to prove first that the result will be a manifold. New elements get indexes that the caller has
// chosen.
part of topology

// Puts a new vertex on a half-edge, which then ends there. The new edge's first half goes on from
// the vertex to where the half-edge used to end.
pub fn Topology.split_edge(edit self, halfedge: Int, vertex: Int, edge: Int) {
  require @is_linked(halfedge) and @is_vacant(edge)
  proved require @can_split_edge(halfedge, vertex)
  claim @is_manifold() and @is_edge_split(old self, halfedge, vertex, edge)

  (back, onward) = (twin(halfedge), first_half(edge))
  end = @origin(back)
  proof sound_at(self, halfedge)
  proof wired_at(self, halfedge)
  @relink_split_edge(halfedge, vertex, edge)
  @vertex_starts[end] = twin(onward)
  put(edit @vertex_starts, vertex, onward)

  // The face keeps its first corner.
  hand_over(edit @face_starts, @face(back), back, twin(onward))
  proof {
    prove @has_edge_split_links(old self, halfedge, vertex, edge)
    prove @has_one_more_vertex(vertex, old self)
    prove @has_same_face_set(old self)
    prove @has_vertex_starts()
    prove @has_face_starts()
    edge_split_makes_manifold(old self, self, halfedge, vertex, edge)
  }
}

fn Topology.relink_split_edge(edit self, halfedge: Int, vertex: Int, edge: Int) {
  proved require @is_oriented() and @is_linked(halfedge) and @is_vacant(edge)
  claim @is_oriented() and @has_same_starts(old self)
  claim if (old self).face(halfedge) != (old self).face(twin(halfedge)) {
    @has_edge_split_links(old self, halfedge, vertex, edge)
  }

  (back, onward) = (twin(halfedge), first_half(edge))
  proof wired_at(self, halfedge)
  proof wired_at(self, back)
  @add_ring(edge, @origin(back), @face(halfedge), @face(back))
  @splice(halfedge, onward)
  proof wired_at(self, back)
  spec behind = @previous(back)
  @splice(@previous(back), twin(onward))
  proof if @face(halfedge) != @face(back) { fan_of_two(self, halfedge, onward) }
  @set_origins(back, vertex)
  proof if (old self).face(halfedge) != (old self).face(back) {
    prove behind == (old self).previous(back)
    prove @has_one_more_edge(edge, old self)
    prove @origin(onward) == vertex and @origin(2 * edge + 1) == (old self).target(halfedge)
    prove @next(onward) == (old self).next(halfedge) and @next(2 * edge + 1) == back
  }
}

// Draws a new edge across a face, whose first half goes from first's origin to rest's. The sides
// from first up to rest go to the new face, and only those are visited.
pub fn Topology.split_face(edit self, first: Int, rest: Int, edge: Int, face: Int) {
  require @is_linked(first) and @is_linked(rest) and @is_vacant(edge)
  require first != rest and @face(first) == @face(rest) and not @is_on_hole(first)
  proved require @is_manifold() and not @has_face(face)
  claim @is_face_split(old self, first, rest, edge, face) and @is_surface()
  claim @has_no_triangles_back_to_back()
    and @is_doubled_only_by(edge)
    and not @is_between_slits(2 * edge)
  claim if not (old self).are_joined((old self).origin(first), (old self).origin(rest)) {
    @is_manifold()
  }

  kept = @face(first)
  proof unfold @is_surface()
  @relink_split_face(first, rest, edge, face)
  @face_starts[kept] = first_half(edge)
  put(edit @face_starts, face, first)
  proof {
    prove @has_face_split_links(old self, first, rest, edge, face)
    prove @has_one_more_face(face, old self)
    prove @has_vertex_starts()
    prove @has_face_starts()
    face_split_makes_surface(old self, self, first, rest, edge, face)
  }
}

fn Topology.relink_split_face(edit self, first: Int, rest: Int, edge: Int, face: Int) {
  proved require @is_oriented() and @is_linked(first) and @is_linked(rest) and @is_vacant(edge)
  proved require @face(first) == @face(rest)
  claim @is_oriented() and @has_same_starts(old self)
  claim if first != rest and (old self).loop_name(first) == (old self).loop_name(rest) {
    @has_face_split_links(old self, first, rest, edge, face)
  }

  @draw_chord(first, rest, edge)
  spec drawn = self
  @set_faces(first, face)
  proof if first != rest and (old self).loop_name(first) == (old self).loop_name(rest) {
    chord_parts_loop(old self, drawn, first, rest, edge)
    prove @has_chord(old self, first, rest, edge)
  }
}

// Draws an edge from first's origin to rest's, which has their face on both sides.
fn Topology.draw_chord(edit self, first: Int, rest: Int, edge: Int) {
  proved require @is_oriented() and @is_linked(first) and @is_linked(rest) and @is_vacant(edge)
  proved require @face(first) == @face(rest)
  claim @is_oriented() and @has_same_starts(old self) and @has_one_more_edge(edge, old self)
  claim if first != rest { @has_chord(old self, first, rest, edge) }
  claim every h in 0..(old self).links.size {
    if (old self).is_linked(h) { @face(h) == (old self).face(h) }
  }

  across = first_half(edge)
  proof wired_at(self, first)
  proof wired_at(self, rest)
  @add_stick(edge, @origin(first), @origin(rest), @face(first))
  @splice(@previous(first), twin(across))
  proof wired_at(self, rest)
  proof if first != rest { prove @previous(rest) == (old self).previous(rest) }
  @splice(@previous(rest), across)
}

// Makes a half-edge's whole loop the sides of a new face.
pub fn Topology.add_face(edit self, start: Int, face: Int) {
  proved require @can_cap(start, face)
  claim @is_manifold() and @is_cap(old self, start, face)

  proof sound_at(self, start)
  @set_faces(start, face)
  put(edit @face_starts, face, start)
  proof cap_makes_manifold(old self, self, start, face)
}

// Merges a half-edge's origin into its target. A triangle beside the edge is removed, along with
// its edge at the origin.
pub fn Topology.collapse(edit self, halfedge: Int) {
  proved require @can_collapse(halfedge)
  claim @is_manifold() and @is_collapse(old self, halfedge)

  back = twin(halfedge)
  (drops_left, drops_right) = (@is_on_triangle(halfedge), @is_on_triangle(back))
  (left, right) = (@previous(halfedge), @next(back))
  proof sound_at(self, halfedge)
  @contract(halfedge)
  spec contracted = self
  proof contraction_leaves_slits(old self, self, halfedge)
  if drops_left { @dissolve(left) }
  spec halfway = self
  proof if drops_left and drops_right { slit_outlasts_another(contracted, self, left, right) }
  if drops_right { @dissolve(right) }
  proof {
    prove halfway.has_dropped(contracted, drops_left, left, (old self).next(halfedge)) by {
      unfold halfway.has_dropped(contracted, drops_left, left, (old self).next(halfedge))
    }

    prove @has_dropped(halfway, drops_right, right, (old self).previous(back)) by {
      unfold @has_dropped(halfway, drops_right, right, (old self).previous(back))
    }

    steps_make_collapse(old self, contracted, halfway, self, halfedge)
    collapse_makes_manifold(old self, self, halfedge)
  }
}

// Removes a half-edge's edge and its origin, whose other edges go to its target. A triangle beside
// the edge is left with two sides, and has to be dissolved.
fn Topology.contract(edit self, halfedge: Int) {
  proved require @can_contract(halfedge)
  claim @is_surface() and @is_contraction(old self, halfedge)

  proof unfold @is_surface()
  back = twin(halfedge)
  (gone, kept) = (@origin(halfedge), @origin(back))
  (after_halfedge, after_back) = (@next(halfedge), @next(back))
  (left_face, right_face) = (@face(halfedge), @face(back))
  proof wired_at(self, halfedge)
  proof wired_at(self, back)
  @relink_contract(halfedge)
  @vertex_starts[kept] = after_halfedge
  @vertex_starts[gone] = unlinked
  hand_over(edit @face_starts, left_face, halfedge, after_halfedge)
  hand_over(edit @face_starts, right_face, back, after_back)
  proof {
    prove @has_contracted_links(old self, halfedge)
    prove (old self).has_one_more_vertex(gone, self)
    prove @has_same_face_set(old self)
    prove @has_vertex_starts()
    prove @has_face_starts()
    contraction_makes_surface(old self, self, halfedge)
  }
}

fn Topology.relink_contract(edit self, halfedge: Int) {
  proved require @is_oriented() and @is_linked(halfedge)
  claim @is_oriented() and @has_same_starts(old self)
  claim if (old self).is_surface() { @has_contracted_links(old self, halfedge) }

  proof if @is_surface() {
    fan_is_whole(self, halfedge)
    sound_at(self, halfedge)
  }

  proof wired_at(self, halfedge)
  proof wired_at(self, twin(halfedge))
  @set_origins(halfedge, @target(halfedge))
  prove @origin(twin(halfedge)) == @origin(halfedge)
  @cut_out(halfedge)
}

// Removes an edge from a vertex to itself, and closes the loops that its halves were in.
fn Topology.cut_out(edit self, halfedge: Int) {
  proved require @is_oriented() and @is_linked(halfedge) and @origin(halfedge) == @target(halfedge)
  claim @is_oriented()
    and @has_same_starts(old self)
    and (old self).has_one_more_edge(halfedge / 2, self)
  claim every h in 0..@links.size {
    if @is_linked(h) {
      @origin(h) == (old self).origin(h) and @face(h) == (old self).face(h)
    }
  }

  claim if (old self).face(halfedge) != (old self).face(twin(halfedge)) {
    @skips_edge(old self, halfedge)
  }

  back = twin(halfedge)
  proof wired_at(self, halfedge)
  proof wired_at(self, back)
  @splice(@previous(halfedge), halfedge)
  proof wired_at(self, back)
  proof if @face(halfedge) != @face(back) { prove @previous(back) == (old self).previous(back) }
  @splice(@previous(back), back)
  @remove_loose(halfedge)
}

// Removes a face that has only two sides, along with the edge of one of them. The other side takes
// that edge's place in the loop across it.
fn Topology.dissolve(edit self, side: Int) {
  proved require @is_surface() and @is_slit(side)
  claim @is_surface() and @is_dissolution(old self, side)

  proof unfold @is_surface()
  (back, heir) = (twin(side), @next(side))
  (origin, target, face, across) = (@origin(side), @origin(back), @face(side), @face(back))
  proof wired_at(self, side)
  proof wired_at(self, heir)
  @relink_dissolve(side)
  @vertex_starts[origin] = twin(heir)
  @vertex_starts[target] = heir
  @face_starts[face] = unlinked
  hand_over(edit @face_starts, across, back, heir)
  proof {
    prove @has_dissolved_links(old self, side)
    prove @has_same_vertex_set(old self)
    prove (old self).has_one_more_face(face, self)
    prove @has_vertex_starts()
    prove @has_face_starts()
    dissolution_makes_surface(old self, self, side)
  }
}

fn Topology.relink_dissolve(edit self, side: Int) {
  proved require @is_oriented() and @is_linked(side)
  claim @is_oriented() and @has_same_starts(old self)
  claim if (old self).is_slit(side) { @has_dissolved_links(old self, side) }

  back = twin(side)
  proof wired_at(self, side)
  proof wired_at(self, back)
  proof wired_at(self, @next(side))
  proof if @is_slit(side) { loop_of_two(self, side) }
  @set_faces(side, @face(back))
  proof if (old self).is_slit(side) {
    prove every h in 0..@links.size {
      @face(h)
        == if h == side or h == @next(side) { (old self).face(back) } else { (old self).face(h) }
    }
  }

  @close_slit(side)
}

// Removes one side of a loop that has two, and puts the other in the place of its twin.
fn Topology.close_slit(edit self, side: Int) {
  proved require @is_oriented() and @is_linked(side) and @face(side) == @face(twin(side))
  claim @is_oriented()
    and @has_same_starts(old self)
    and (old self).has_one_more_edge(side / 2, self)
  claim every h in 0..@links.size {
    if @is_linked(h) {
      @origin(h) == (old self).origin(h) and @face(h) == (old self).face(h)
    }
  }

  claim every h in 0..@links.size {
    (back, heir) = (twin(side), (old self).next(side))
    if @is_linked(h)
        and (old self).next(heir) == side
        and (old self).origin(side) != (old self).target(side)
        and heir != back {
      @next(h)
        == if h == heir {
          (old self).next(back)
        } else if h == (old self).previous(back) {
          heir
        } else {
          (old self).next(h)
        }
    }
  }

  back = twin(side)
  proof wired_at(self, side)
  proof wired_at(self, back)
  proof wired_at(self, @next(side))
  spec behind = @previous(back)
  @splice(@previous(side), back)
  proof wired_at(self, back)
  proof wired_at(self, behind)
  @splice(@previous(back), side)
  @remove_loose(side)
}

// Swaps what follows two half-edges that end at one vertex and have one face. As in Guibas and
// Stolfi's splice, that joins two loops into one, or parts one into two.
fn Topology.splice(edit self, a: Int, b: Int) {
  proved require @is_oriented() and @is_linked(a) and @is_linked(b)
  proved require @target(a) == @target(b) and @face(a) == @face(b)
  claim @is_oriented() and @has_same_halfedges(old self)
  claim @has_same_starts(old self)
  claim @has_same_origins(old self) and @has_same_faces(old self)
  claim every h in 0..@links.size {
    @next(h)
      == if h == a {
        (old self).next(b)
      } else if h == b {
        (old self).next(a)
      } else {
        (old self).next(h)
      }
  }

  (after_a, after_b) = (@next(a), @next(b))
  @chain(a, after_b)
  @chain(b, after_a)
}

// Adds an edge from a vertex to itself, each half of which is a loop of its own.
fn Topology.add_ring(edit self, edge: Int, origin: Int, first_face: Int, second_face: Int) {
  proved require @is_oriented() and @is_vacant(edge)
  claim @is_oriented() and @has_gained(edge, old self)
  claim @has_same_starts(old self)
  claim @origin(2 * edge) == origin and @origin(2 * edge + 1) == origin
  claim @face(2 * edge) == first_face and @face(2 * edge + 1) == second_face
  claim @next(2 * edge) == 2 * edge and @next(2 * edge + 1) == 2 * edge + 1

  (first, second) = (first_half(edge), first_half(edge) + 1)
  put(edit @links, first, Link { next: first, previous: first, origin, face: first_face })
  put(edit @links, second, Link { next: second, previous: second, origin, face: second_face })
}

// Adds an edge whose two halves make one loop.
fn Topology.add_stick(edit self, edge: Int, origin: Int, target: Int, face: Int) {
  proved require @is_oriented() and @is_vacant(edge)
  claim @is_oriented() and @has_gained(edge, old self)
  claim @has_same_starts(old self)
  claim @origin(2 * edge) == origin and @origin(2 * edge + 1) == target
  claim @face(2 * edge) == face and @face(2 * edge + 1) == face
  claim @next(2 * edge) == 2 * edge + 1 and @next(2 * edge + 1) == 2 * edge

  (first, second) = (first_half(edge), first_half(edge) + 1)
  put(edit @links, first, Link { next: second, previous: second, origin, face })
  put(edit @links, second, Link { next: first, previous: first, origin: target, face })
}

// Removes an edge that has been spliced out of every other edge's loop.
fn Topology.remove_loose(edit self, halfedge: Int) {
  proved require @is_oriented() and @is_linked(halfedge)
  require @next(halfedge) == halfedge or @next(halfedge) == twin(halfedge)
  require @next(twin(halfedge)) == halfedge or @next(twin(halfedge)) == twin(halfedge)
  claim @is_oriented() and (old self).has_gained(halfedge / 2, self)
  claim @has_same_starts(old self) and @links.size == (old self).links.size

  @links[halfedge] = Link {}
  @links[twin(halfedge)] = Link {}
}

// Sets the face of each half-edge in a loop.
fn Topology.set_faces(edit self, start: Int, face: Int) {
  proved require @is_oriented() and @is_linked(start)
  claim @is_oriented() and @has_same_halfedges(old self) and @face(start) == face
  claim @has_same_starts(old self)
  claim @has_same_order(old self) and @has_same_origins(old self)
  claim every h in 0..@links.size {
    is_in_loop = (old self).loop_name(h) == (old self).loop_name(start)
    @face(h) == if is_in_loop { face } else { (old self).face(h) }
  }

  proof nexts_stay_in_loops(self)
  var side = start
  loop {
    invariant @has_same_order(old self) and @has_same_origins(old self)
    invariant (old self).loop_name(side) == (old self).loop_name(start)
    invariant every h in 0..@links.size {
      (old self).loop_name(h) == (old self).loop_name(start) or @face(h) == (old self).face(h)
    }

    // The face changes along the loop only at the two ends of the run that has been set.
    invariant @is_chained() and @loops_are_unbroken() and @has_same_halfedges(old self)
    invariant @is_linked(side) and (side == start or @face(start) == face)
    invariant every h in 0..@links.size {
      if @is_linked(h) and h != @previous(start) and h != @previous(side) {
        @face(@next(h)) == @face(h)
      }
    }

    invariant @face(@previous(side)) == if side == start { @face(start) } else { face }

    @links[side].face = face
    side = @next(side)
    if side == start { break }
  }

  proof spreads_in_loops(old self, h => Int(@is_linked(h) and @face(h) == face))
}

// Sets the origin of each half-edge in a fan.
fn Topology.set_origins(edit self, start: Int, vertex: Int) {
  proved require @is_oriented() and @is_linked(start)
  claim @is_oriented() and @has_same_halfedges(old self) and @origin(start) == vertex
  claim @has_same_starts(old self)
  claim @has_same_order(old self) and @has_same_faces(old self)
  claim every h in 0..@links.size {
    is_in_fan = (old self).fan_name(h) == (old self).fan_name(start)
    @origin(h) == if is_in_fan { vertex } else { (old self).origin(h) }
  }

  proof turns_stay_in_fans(self)
  var leaving = start
  loop {
    invariant @has_same_order(old self) and @has_same_faces(old self)
    invariant (old self).fan_name(leaving) == (old self).fan_name(start)
    invariant every h in 0..@links.size {
      (old self).fan_name(h) == (old self).fan_name(start) or @origin(h) == (old self).origin(h)
    }

    // Loops are broken only at the two ends of the run that has been set.
    invariant @is_chained() and @has_one_face_per_loop() and @has_same_halfedges(old self)
    invariant @is_linked(leaving) and (leaving == start or @origin(start) == vertex)

    invariant every h in 0..@links.size {
      if @is_linked(h) and h != twin(start) and h != twin(leaving) { @meets_next(h) }
    }

    invariant @origin(@next(twin(leaving)))
      == if leaving == start { @origin(start) } else { vertex }

    @links[leaving].origin = vertex
    leaving = @rotate(leaving)
    if leaving == start { break }
  }

  proof spreads_in_fans(old self, h => Int(@is_linked(h) and @origin(h) == vertex))
}

// If a face starts at one side, has it start at the heir.
fn hand_over(edit face_starts: [Int], face: Int, side: Int, heir: Int) {
  if face != no_face and face_starts[face] == side { face_starts[face] = heir }
}

// A new element's index is either one that's being reused, or the next one.
fn put<T: Plain>(edit items: List<T>, index: Int, item: T) {
  if index == items.size { items.push(item) } else { items[index] = item }
}

spec fn Topology.has_same_halfedges(self, earlier: Topology) -> Bool {
  @links.size == earlier.links.size
    and every h in 0..@links.size { @is_linked(h) == earlier.is_linked(h) }
}

spec fn Topology.has_same_starts(self, earlier: Topology) -> Bool {
  identical(@vertex_starts, earlier.vertex_starts) and identical(@face_starts, earlier.face_starts)
}

spec fn Topology.has_same_order(self, earlier: Topology) -> Bool {
  @links.size == earlier.links.size and every h in 0..@links.size {
    @next(h) == earlier.next(h) and @previous(h) == earlier.previous(h)
  }
}

spec fn Topology.has_same_origins(self, earlier: Topology) -> Bool {
  @links.size == earlier.links.size
    and every h in 0..@links.size { @origin(h) == earlier.origin(h) }
}

spec fn Topology.has_same_faces(self, earlier: Topology) -> Bool {
  @links.size == earlier.links.size and every h in 0..@links.size { @face(h) == earlier.face(h) }
}

// Whether the edge is here, along with just what was here earlier, unchanged.
spec fn Topology.has_gained(self, edge: Int, earlier: Topology) -> Bool {
  @has_one_more_edge(edge, earlier) and every h in 0..earlier.links.size {
    if earlier.is_linked(h) { @links[h] == earlier.links[h] }
  }
}

pub spec fn Topology.has_one_more_edge(self, edge: Int, earlier: Topology) -> Bool {
  @is_linked(2 * edge)
    and @is_linked(2 * edge + 1)
    and not earlier.is_linked(2 * edge)
    and not earlier.is_linked(2 * edge + 1)
    and @links.size >= earlier.links.size
    and every h in 0..@links.size { h / 2 == edge or @is_linked(h) == earlier.is_linked(h) }
}

pub spec fn Topology.has_same_vertex_set(self, earlier: Topology) -> Bool {
  every v: Int { @has_vertex(v) == earlier.has_vertex(v) }
}

pub spec fn Topology.has_same_face_set(self, earlier: Topology) -> Bool {
  every f: Int { @has_face(f) == earlier.has_face(f) }
}

pub spec fn Topology.has_one_more_vertex(self, vertex: Int, earlier: Topology) -> Bool {
  @has_vertex(vertex)
    and not earlier.has_vertex(vertex)
    and every v: Int { v == vertex or @has_vertex(v) == earlier.has_vertex(v) }
}

pub spec fn Topology.has_one_more_face(self, face: Int, earlier: Topology) -> Bool {
  @has_face(face)
    and not earlier.has_face(face)
    and every f: Int { f == face or @has_face(f) == earlier.has_face(f) }
}
