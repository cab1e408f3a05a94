// The steps by which surgery changes the links. Each keeps the half-edges oriented, and claims just
// what it changes. None of them touches where a vertex or a face starts.
part of topology

// What split_edge does to the links.
fn Topology.relink_split_edge(edit self, halfedge: Int, vertex: Int, edge: Int) {
  proved require @is_oriented() and @is_linked(halfedge) and @is_vacant(edge)
  claim @is_oriented() and @has_same_starts(old self)
  claim if (old self).face(halfedge) != (old self).face(twin(halfedge)) {
    @has_edge_split_links(old self, halfedge, vertex, edge)
  }

  (back, onward) = (twin(halfedge), first_half(edge))
  proof wired_at(self, halfedge)
  proof wired_at(self, back)
  @add_ring(edge, @origin(back), @face(halfedge), @face(back))
  @splice(halfedge, onward)
  proof wired_at(self, back)
  spec behind = @previous(back)
  @splice(@previous(back), twin(onward))
  proof if @face(halfedge) != @face(back) { fan_of_two(self, halfedge, onward) }
  @set_origins(back, vertex)
  proof if (old self).face(halfedge) != (old self).face(back) {
    prove behind == (old self).previous(back)
    prove @has_one_more_edge(edge, old self)
    prove @origin(onward) == vertex and @origin(2 * edge + 1) == (old self).target(halfedge)
    prove @next(onward) == (old self).next(halfedge) and @next(2 * edge + 1) == back
  }
}

// What split_face does to the links.
fn Topology.relink_split_face(edit self, first: Int, rest: Int, edge: Int, face: Int) {
  proved require @is_oriented() and @is_linked(first) and @is_linked(rest) and @is_vacant(edge)
  proved require @face(first) == @face(rest)
  claim @is_oriented() and @has_same_starts(old self)
  claim if first != rest and (old self).loop_name(first) == (old self).loop_name(rest) {
    @has_face_split_links(old self, first, rest, edge, face)
  }

  @draw_chord(first, rest, edge)
  spec drawn = self
  @set_faces(first, face)
  proof if first != rest and (old self).loop_name(first) == (old self).loop_name(rest) {
    chord_parts_loop(old self, drawn, first, rest, edge)
    prove @has_chord(old self, first, rest, edge)
  }
}

// Draws an edge from first's origin to rest's, which has their face on both sides.
fn Topology.draw_chord(edit self, first: Int, rest: Int, edge: Int) {
  proved require @is_oriented() and @is_linked(first) and @is_linked(rest) and @is_vacant(edge)
  proved require @face(first) == @face(rest)
  claim @is_oriented() and @has_same_starts(old self) and @has_one_more_edge(edge, old self)
  claim if first != rest { @has_chord(old self, first, rest, edge) }
  claim every h in 0..(old self).links.size {
    if (old self).is_linked(h) { @face(h) == (old self).face(h) }
  }

  across = first_half(edge)
  proof wired_at(self, first)
  proof wired_at(self, rest)
  @add_stick(edge, @origin(first), @origin(rest), @face(first))
  @splice(@previous(first), twin(across))
  proof wired_at(self, rest)
  proof if first != rest { prove @previous(rest) == (old self).previous(rest) }
  @splice(@previous(rest), across)
}

// What contract does to the links.
fn Topology.relink_contract(edit self, halfedge: Int) {
  proved require @is_oriented() and @is_linked(halfedge)
  claim @is_oriented() and @has_same_starts(old self)
  claim if (old self).is_surface() { @has_contracted_links(old self, halfedge) }

  proof if @is_surface() { fan_is_whole(self, halfedge) }

  @set_origins(halfedge, @target(halfedge))
  @cut_out(halfedge)
}

// Removes an edge from a vertex to itself, and closes the loops that its halves were in.
fn Topology.cut_out(edit self, halfedge: Int) {
  proved require @is_oriented() and @is_linked(halfedge) and @origin(halfedge) == @target(halfedge)
  claim @is_oriented()
    and @has_same_starts(old self)
    and (old self).has_one_more_edge(halfedge / 2, self)
  claim every h in 0..@links.size {
    if @is_linked(h) {
      @origin(h) == (old self).origin(h) and @face(h) == (old self).face(h)
    }
  }

  claim if (old self).face(halfedge) != (old self).face(twin(halfedge)) {
    @skips_edge(old self, halfedge)
  }

  back = twin(halfedge)
  proof wired_at(self, halfedge)
  proof wired_at(self, back)
  @splice(@previous(halfedge), halfedge)
  proof if @face(halfedge) != @face(back) { prove @previous(back) == (old self).previous(back) }
  @splice(@previous(back), back)
  @remove_loose(halfedge)
}

// What dissolve does to the links.
fn Topology.relink_dissolve(edit self, side: Int) {
  proved require @is_oriented() and @is_linked(side)
  claim @is_oriented() and @has_same_starts(old self)
  claim if (old self).is_slit(side) { @has_dissolved_links(old self, side) }

  back = twin(side)
  proof if @is_slit(side) { loop_of_two(self, side) }
  @set_faces(side, @face(back))
  proof if (old self).is_slit(side) {
    prove every h in 0..@links.size {
      @face(h)
        == if h == side or h == @next(side) { (old self).face(back) } else { (old self).face(h) }
    }
  }

  @erase_edge(side)
}

// Removes an edge that has one face, or holes, on both sides. At each of its ends, the half-edge
// that led into it goes on to the one that led out.
fn Topology.erase_edge(edit self, side: Int) {
  proved require @is_oriented() and @is_linked(side) and @face(side) == @face(twin(side))
  claim @is_oriented()
    and @has_same_starts(old self)
    and (old self).has_one_more_edge(side / 2, self)
  claim every h in 0..@links.size {
    if @is_linked(h) {
      @origin(h) == (old self).origin(h) and @face(h) == (old self).face(h)
    }
  }

  claim if (old self).origin(side) != (old self).target(side) { @has_erased_links(old self, side) }

  back = twin(side)
  proof wired_at(self, side)
  proof wired_at(self, back)
  spec behind = @previous(back)
  @splice(@previous(side), back)
  proof wired_at(self, back)
  proof wired_at(self, behind)
  @splice(@previous(back), side)
  @remove_loose(side)
}

// Swaps what follows two half-edges that end at one vertex and have one face. As in Guibas and
// Stolfi's splice, that joins two loops into one, or parts one into two.
fn Topology.splice(edit self, a: Int, b: Int) {
  proved require @is_oriented() and @is_linked(a) and @is_linked(b)
  proved require @target(a) == @target(b) and @face(a) == @face(b)
  claim @is_oriented() and @has_same_halfedges(old self)
  claim @has_same_starts(old self)
  claim @has_same_origins(old self) and @has_same_faces(old self)
  claim every h in 0..@links.size {
    @next(h)
      == if h == a {
        (old self).next(b)
      } else if h == b {
        (old self).next(a)
      } else {
        (old self).next(h)
      }
  }

  (after_a, after_b) = (@next(a), @next(b))
  @chain(a, after_b)
  @chain(b, after_a)
}

// Adds an edge from a vertex to itself, each half of which is a loop of its own.
fn Topology.add_ring(edit self, edge: Int, origin: Int, first_face: Int, second_face: Int) {
  proved require @is_oriented() and @is_vacant(edge)
  claim @is_oriented() and @has_gained(edge, old self)
  claim @has_same_starts(old self)
  claim @origin(2 * edge) == origin and @origin(2 * edge + 1) == origin
  claim @face(2 * edge) == first_face and @face(2 * edge + 1) == second_face
  claim @next(2 * edge) == 2 * edge and @next(2 * edge + 1) == 2 * edge + 1

  (first, second) = (first_half(edge), first_half(edge) + 1)
  put(edit @links, first, Link { next: first, previous: first, origin, face: first_face })
  put(edit @links, second, Link { next: second, previous: second, origin, face: second_face })
}

// Adds an edge whose two halves make one loop.
fn Topology.add_stick(edit self, edge: Int, origin: Int, target: Int, face: Int) {
  proved require @is_oriented() and @is_vacant(edge)
  claim @is_oriented() and @has_gained(edge, old self)
  claim @has_same_starts(old self)
  claim @origin(2 * edge) == origin and @origin(2 * edge + 1) == target
  claim @face(2 * edge) == face and @face(2 * edge + 1) == face
  claim @next(2 * edge) == 2 * edge + 1 and @next(2 * edge + 1) == 2 * edge

  (first, second) = (first_half(edge), first_half(edge) + 1)
  put(edit @links, first, Link { next: second, previous: second, origin, face })
  put(edit @links, second, Link { next: first, previous: first, origin: target, face })
}

// Removes an edge that has been spliced out of every other edge's loop.
fn Topology.remove_loose(edit self, halfedge: Int) {
  proved require @is_oriented() and @is_linked(halfedge)
  require @next(halfedge) == halfedge or @next(halfedge) == twin(halfedge)
  require @next(twin(halfedge)) == halfedge or @next(twin(halfedge)) == twin(halfedge)
  claim @is_oriented() and (old self).has_gained(halfedge / 2, self)
  claim @has_same_starts(old self) and @links.size == (old self).links.size

  @links[halfedge] = Link {}
  @links[twin(halfedge)] = Link {}
}

// Sets the face of each half-edge in a loop.
fn Topology.set_faces(edit self, start: Int, face: Int) {
  proved require @is_oriented() and @is_linked(start)
  claim @is_oriented() and @has_same_halfedges(old self) and @face(start) == face
  claim @has_same_starts(old self)
  claim @has_same_order(old self) and @has_same_origins(old self)
  claim every h in 0..@links.size {
    is_in_loop = (old self).loop_name(h) == (old self).loop_name(start)
    @face(h) == if is_in_loop { face } else { (old self).face(h) }
  }

  proof nexts_stay_in_loops(self)
  var side = start
  loop {
    invariant every h in 0..@links.size {
      (old self).loop_name(h) == (old self).loop_name(start) or @face(h) == (old self).face(h)
    }

    // The face changes along the loop only at the two ends of the run that has been set.
    invariant @is_chained() and @loops_are_unbroken() and @has_same_halfedges(old self)
    invariant @is_linked(side) and (side == start or @face(start) == face)
    invariant every h in 0..@links.size {
      if @is_linked(h) and h != @previous(start) and h != @previous(side) {
        @face(@next(h)) == @face(h)
      }
    }

    invariant @face(@previous(side)) == if side == start { @face(start) } else { face }

    @links[side].face = face
    side = @next(side)
    if side == start { break }
  }

  proof spreads_in_loops(old self, h => Int(@is_linked(h) and @face(h) == face))
}

// Sets the origin of each half-edge in a fan.
fn Topology.set_origins(edit self, start: Int, vertex: Int) {
  proved require @is_oriented() and @is_linked(start)
  claim @is_oriented() and @has_same_halfedges(old self) and @origin(start) == vertex
  claim @has_same_starts(old self)
  claim @has_same_order(old self) and @has_same_faces(old self)
  claim every h in 0..@links.size {
    is_in_fan = (old self).fan_name(h) == (old self).fan_name(start)
    @origin(h) == if is_in_fan { vertex } else { (old self).origin(h) }
  }

  proof turns_stay_in_fans(self)
  var leaving = start
  loop {
    invariant @has_same_order(old self) and @has_same_faces(old self)
    invariant (old self).fan_name(leaving) == (old self).fan_name(start)
    invariant every h in 0..@links.size {
      (old self).fan_name(h) == (old self).fan_name(start) or @origin(h) == (old self).origin(h)
    }

    // Loops are broken only at the two ends of the run that has been set.
    invariant @is_chained() and @has_one_face_per_loop() and @has_same_halfedges(old self)
    invariant @is_linked(leaving) and (leaving == start or @origin(start) == vertex)

    invariant every h in 0..@links.size {
      if @is_linked(h) and h != twin(start) and h != twin(leaving) { @meets_next(h) }
    }

    invariant @origin(@next(twin(leaving)))
      == if leaving == start { @origin(start) } else { vertex }

    @links[leaving].origin = vertex
    leaving = @rotate(leaving)
    if leaving == start { break }
  }

  proof spreads_in_fans(old self, h => Int(@is_linked(h) and @origin(h) == vertex))
}
