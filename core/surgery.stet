// The few changes to links that every edit is made of. They refuse nothing, so their callers have
// to prove first that the result will be a manifold. New elements get indexes that the caller has
// chosen.
part of topology

// Puts a new vertex on a half-edge, which then ends there. The new edge's first half goes on from
// the vertex to where the half-edge used to end.
pub fn Topology.split_edge(edit self, halfedge: Int, vertex: Int, edge: Int) {
  require @is_linked(halfedge) and @is_vacant(edge)
  proved require @can_split_edge(halfedge, vertex)
  claim @is_manifold() and @is_edge_split(old self, halfedge, vertex, edge)

  (back, onward) = (twin(halfedge), first_half(edge))
  end = @origin(back)
  @relink_split_edge(halfedge, vertex, edge)
  @vertex_starts[end] = twin(onward)
  put(edit @vertex_starts, vertex, onward)

  // The face keeps its first corner.
  hand_over(edit @face_starts, @face(back), back, twin(onward))
  proof {
    prove @has_edge_split_links(old self, halfedge, vertex, edge)
    prove @has_one_more_vertex(vertex, old self)
    prove @has_same_face_set(old self)
    prove @has_vertex_starts()
    prove @has_face_starts()
    edge_split_makes_manifold(old self, self, halfedge, vertex, edge)
  }
}

// Draws a new edge across a face, whose first half goes from first's origin to rest's. The sides
// from first up to rest go to the new face, and only those are visited.
pub fn Topology.split_face(edit self, first: Int, rest: Int, edge: Int, face: Int) {
  require @is_linked(first) and @is_linked(rest) and @is_vacant(edge)
  require first != rest and @face(first) == @face(rest) and not @is_on_hole(first)
  proved require @is_manifold() and not @has_face(face)
  claim @is_face_split(old self, first, rest, edge, face) and @is_surface()
  claim @has_no_triangles_back_to_back()
    and @is_doubled_only_by(edge)
    and not @is_between_slits(2 * edge)
  claim if not (old self).are_joined((old self).origin(first), (old self).origin(rest)) {
    @is_manifold()
  }

  kept = @face(first)
  proof unfold @is_surface()
  @relink_split_face(first, rest, edge, face)
  @face_starts[kept] = first_half(edge)
  put(edit @face_starts, face, first)
  proof {
    prove @has_face_split_links(old self, first, rest, edge, face)
    prove @has_one_more_face(face, old self)
    prove @has_vertex_starts()
    prove @has_face_starts()
    face_split_makes_surface(old self, self, first, rest, edge, face)
  }
}

// Makes a half-edge's whole loop the sides of a new face.
pub fn Topology.add_face(edit self, start: Int, face: Int) {
  proved require @can_cap(start, face)
  claim @is_manifold() and @is_cap(old self, start, face)

  @set_faces(start, face)
  put(edit @face_starts, face, start)
  proof cap_makes_manifold(old self, self, start, face)
}

// Makes a hole of a face. An edge that's left with a hole on both sides goes, and so does a vertex
// that's left with no edge.
pub fn Topology.remove_face(edit self, face: Int) {
  proved require @is_manifold() and @has_face(face) and not @would_pinch_without(face)
  claim @is_manifold() and @is_removal(old self, face)

  sides = @sides(face)
  @open_face(face)
  for at, side in sides {
    // This isn't a surface until the last bare edge has gone, but each vertex keeps one fan.
    invariant @is_partial_removal(old self, face) and @has_lost_just(old self, sides[..at])

    proof side_is_still_here(old self, self, face, sides, at)
    spec earlier = self
    if @is_on_hole(twin(side)) {
      @remove_bare_edge(side)
      proof erasure_goes_on_removing(old self, earlier, self, face, side)
    }
  }

  proof {
    last_side_ends_removal(old self, self, face, sides)
    removal_makes_manifold(old self, self, face)
  }
}

// Makes a face's loop a hole, which may leave edges that have no face.
fn Topology.open_face(edit self, face: Int) {
  proved require @is_surface() and @has_face(face)
  claim @is_partial_removal(old self, face) and @has_same_halfedges(old self)

  proof loops_have_one_face(self)
  @set_faces(@face_starts[face], no_face)
  @face_starts[face] = unlinked
  proof {
    same_order_makes_same_rings(old self, self)
    prove @has_one_fan_per_vertex()
    prove @has_face_starts()
  }
}

// Removes an edge that has no face, and either end of it that has no other edge.
fn Topology.remove_bare_edge(edit self, halfedge: Int) {
  proved require @is_oriented() and @has_one_fan_per_vertex() and @is_bare(halfedge)
  claim @is_oriented() and @has_one_fan_per_vertex() and @has_erased_links(old self, halfedge)
  claim identical(@face_starts, old @face_starts)

  back = twin(halfedge)
  (origin, target) = (@origin(halfedge), @origin(back))
  (at_origin, at_target) = (@other_in_fan(halfedge), @other_in_fan(back))
  proof wired_at(self, halfedge)
  proof wired_at(self, back)
  @erase_edge(halfedge)
  @vertex_starts[origin] = at_origin
  @vertex_starts[target] = at_target
  proof {
    erasure_keeps_fans(old self, self, halfedge)
    fan_of_one(old self, halfedge)
    fan_of_one(old self, back)
    prove @has_vertex_starts()
  }
}

// Another half-edge that leaves the same vertex, or unlinked if there's none.
fn Topology.other_in_fan(self, halfedge: Int) -> Int {
  if @rotate(halfedge) == halfedge { unlinked } else { @rotate(halfedge) }
}

// Two sides of a triangle, whose edges become one when its third side is collapsed.
pub data Merge { kept: Int, gone: Int }

// The edge at the collapse's target stays, unless the one at its origin is to be spared.
fn Merge.of(at_origin: Int, at_target: Int, spared: Size?) -> Merge {
  if spared == edge_of(at_origin) {
    Merge { kept: at_origin, gone: at_target }
  } else {
    Merge { kept: at_target, gone: at_origin }
  }
}

// For the triangle on a half-edge that's to be collapsed.
pub fn Topology.left_merge(self, halfedge: Int, spared: Size?) -> Merge {
  Merge.of(@previous(halfedge), @next(halfedge), spared)
}

// For the triangle on its twin.
pub fn Topology.right_merge(self, halfedge: Int, spared: Size?) -> Merge {
  Merge.of(@next(twin(halfedge)), @previous(twin(halfedge)), spared)
}

// Merges a half-edge's origin into its target. A triangle beside the edge is removed, along with
// its edge at the origin. If that's the spared edge, its edge at the target goes instead.
pub fn Topology.collapse(edit self, halfedge: Int, spared: Size?) {
  proved require @can_collapse(halfedge)
  claim @is_manifold() and @is_collapse(old self, halfedge, spared)

  back = twin(halfedge)
  (drops_left, drops_right) = (@is_on_triangle(halfedge), @is_on_triangle(back))
  (left, right) = (@left_merge(halfedge, spared).gone, @right_merge(halfedge, spared).gone)
  @contract(halfedge)
  spec contracted = self
  proof either_side_can_go(old self, self, halfedge, spared)
  if drops_left { @dissolve(left) }
  spec halfway = self
  proof if drops_left and drops_right { slit_outlasts_another(contracted, self, left, right) }
  if drops_right { @dissolve(right) }
  proof {
    steps_make_collapse(old self, contracted, halfway, self, halfedge, spared)
    collapse_makes_manifold(old self, self, halfedge, spared)
  }
}

// Removes a half-edge's edge and its origin, whose other edges go to its target. A triangle beside
// the edge is left with two sides, and has to be dissolved.
fn Topology.contract(edit self, halfedge: Int) {
  proved require @can_contract(halfedge)
  claim @is_surface() and @is_contraction(old self, halfedge)

  back = twin(halfedge)
  (gone, kept) = (@origin(halfedge), @origin(back))
  (after_halfedge, after_back) = (@next(halfedge), @next(back))
  (left_face, right_face) = (@face(halfedge), @face(back))
  proof wired_at(self, halfedge)
  proof wired_at(self, back)
  @relink_contract(halfedge)
  @vertex_starts[kept] = after_halfedge
  @vertex_starts[gone] = unlinked
  hand_over(edit @face_starts, left_face, halfedge, after_halfedge)
  hand_over(edit @face_starts, right_face, back, after_back)
  proof {
    prove @has_contracted_links(old self, halfedge)
    prove (old self).has_one_more_vertex(gone, self)
    prove @has_same_face_set(old self)
    prove @has_vertex_starts()
    prove @has_face_starts()
    contraction_makes_surface(old self, self, halfedge)
  }
}

// Removes a face that has only two sides, along with the edge of one of them. The other side takes
// that edge's place in the loop across it.
fn Topology.dissolve(edit self, side: Int) {
  proved require @is_surface() and @is_slit(side)
  claim @is_surface() and @is_dissolution(old self, side)

  (back, heir) = (twin(side), @next(side))
  (origin, target, face, across) = (@origin(side), @origin(back), @face(side), @face(back))
  proof wired_at(self, side)
  @relink_dissolve(side)
  @vertex_starts[origin] = twin(heir)
  @vertex_starts[target] = heir
  @face_starts[face] = unlinked
  hand_over(edit @face_starts, across, back, heir)
  proof {
    prove @has_dissolved_links(old self, side)
    prove @has_same_vertex_set(old self)
    prove (old self).has_one_more_face(face, self)
    prove @has_vertex_starts()
    prove @has_face_starts()
    dissolution_makes_surface(old self, self, side)
  }
}

// If a face starts at one side, has it start at the heir.
fn hand_over(edit face_starts: [Int], face: Int, side: Int, heir: Int) {
  if face != no_face and face_starts[face] == side { face_starts[face] = heir }
}

// A new element's index is either one that's being reused, or the next one.
fn put<T: Plain>(edit items: List<T>, index: Int, item: T) {
  if index == items.size { items.push(item) } else { items[index] = item }
}
