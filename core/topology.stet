// The links between a mesh's elements, with none of the user's data.
//
// Edge e is made of the half-edges 2e and 2e + 1, which run in opposite directions. Each half-edge
// is in one loop, which goes around either a face or a hole.

part manifold, surgery, relinking
part proofs/walks, proofs/changes, proofs/edge_splits, proofs/face_splits
part proofs/collapse_steps, proofs/collapses, proofs/removals

import ./proofs/rings

// The face of a half-edge that runs along a hole.
pub const no_face = -1

// Marks a link that leads nowhere, since its element has been removed or isn't wired up yet.
pub const unlinked = -1

pub data Link {
  next: Int = unlinked,
  previous: Int = unlinked,
  origin: Int = unlinked,
  face: Int = no_face,
}

pub data Topology {
  // One for each half-edge.
  links: List<Link> = [],
  // For each vertex, a half-edge that leaves it.
  vertex_starts: List<Int> = [],
  // For each face, a half-edge in its loop.
  face_starts: List<Int> = [],
}

pub fn twin(halfedge: Int) -> Int {
  if halfedge % 2 == 0 { halfedge + 1 } else { halfedge - 1 }
}

pub fn edge_of(halfedge: Int) -> Int { halfedge / 2 }
pub fn first_half(edge: Int) -> Int { edge * 2 }

pub fn Topology.next(self, halfedge: Int) -> Int { @links[halfedge].next }
pub fn Topology.previous(self, halfedge: Int) -> Int { @links[halfedge].previous }
pub fn Topology.origin(self, halfedge: Int) -> Int { @links[halfedge].origin }
pub fn Topology.target(self, halfedge: Int) -> Int { @links[twin(halfedge)].origin }
pub fn Topology.face(self, halfedge: Int) -> Int { @links[halfedge].face }

pub fn Topology.is_on_hole(self, halfedge: Int) -> Bool { @face(halfedge) == no_face }

// Whether the half-edge's edge has a hole on either side.
pub fn Topology.is_on_boundary(self, halfedge: Int) -> Bool {
  @is_on_hole(halfedge) or @is_on_hole(twin(halfedge))
}

// The next half-edge that leaves the same vertex, turning the way that the faces wind.
pub fn Topology.rotate(self, halfedge: Int) -> Int { twin(@previous(halfedge)) }

// Visits the half-edges around a face or a hole, beginning with start.
pub fn Topology.each_in_loop(self, start: Int, visit: fn(Int)) {
  var halfedge = start
  loop {
    visit(halfedge)
    halfedge = @next(halfedge)
    if halfedge == start { return }
  }
}

// Visits the half-edges that leave the same vertex as start, beginning with that one.
pub fn Topology.each_in_fan(self, start: Int, visit: fn(Int)) {
  var halfedge = start
  loop {
    visit(halfedge)
    halfedge = @rotate(halfedge)
    if halfedge == start { return }
  }
}

pub fn Topology.loop_from(self, start: Int) -> List<Int> {
  spec is_sound = @is_oriented() and @is_linked(start)
  claim if is_sound {
    has_no_repeats(result)
      and every h in result { @is_side_of(h, @face(start)) }
      and every h in 0..@links.size { result.has(h) == (@loop_name(h) == @loop_name(start)) }
  }

  var halfedges = List<Int>()
  proof if is_sound { walk_begins(self, start) }
  @each_in_loop(start, halfedge => {
    invariant if is_sound {
      @is_side_of(halfedge, @face(start))
        and @loop_name(halfedge) == @loop_name(start)
        and has_no_repeats(halfedges)
        and every h in halfedges { @is_side_of(h, @face(start)) }
        and every h in 0..@links.size { halfedges.has(h) == @has_walked_past(start, halfedge, h) }
    }

    proof if is_sound { walk_once(self, start, halfedge) }
    halfedges.push(halfedge)
  })

  halfedges
}

pub fn Topology.sides(self, face: Int) -> List<Int> {
  require @has_face(face)
  claim if @is_surface() { have_different_origins(self, result) }
  claim if @is_surface() {
    has_no_repeats(result)
      and every h in result { @is_side_of(h, face) }
      and every h in 0..@links.size {
        if @is_side_of(h, face) { result.has(h) }
      }
  }

  @loop_from(@face_starts[face])
}

// The half-edges that leave a vertex. If one runs along a hole, it comes last.
pub fn Topology.fan(self, vertex: Int) -> List<Int> {
  spec is_sound = @is_surface() and @has_vertex(vertex)
  claim if is_sound {
    has_no_repeats(result)
      and every h in result { @leaves(h, vertex) }
      and every h in 0..@links.size {
        if @leaves(h, vertex) { result.has(h) }
      }
  }

  last = @hole_at(vertex)
  proof if is_sound and last is some(hole) { turn_once(self, hole, hole) }
  start = if last is some(hole) { @rotate(hole) } else { @vertex_starts[vertex] }
  var halfedges = List<Int>()
  proof if is_sound { turn_begins(self, vertex, start) }
  @each_in_fan(start, halfedge => {
    invariant if is_sound {
      @leaves(halfedge, vertex)
        and has_no_repeats(halfedges)
        and every h in halfedges { @leaves(h, vertex) }
        and every h in 0..@links.size { halfedges.has(h) == @has_turned_past(start, halfedge, h) }
    }

    proof if is_sound { turn_once(self, start, halfedge) }
    halfedges.push(halfedge)
  })

  halfedges
}

// Turns around a vertex until a half-edge that leaves it passes the test.
pub fn Topology.find_in_fan(self, vertex: Int, passes: fn(Int) -> Bool) -> Int? {
  start = @vertex_starts[vertex]
  var halfedge = start
  loop {
    if passes(halfedge) { return halfedge }
    halfedge = @rotate(halfedge)
    if halfedge == start { return none }
  }
}

// The half-edge that leaves a vertex along a hole. A manifold has at most one.
pub fn Topology.hole_at(self, vertex: Int) -> Int? {
  spec is_sound = @is_surface() and @has_vertex(vertex)
  claim if is_sound and result is some(h) { @leaves(h, vertex) and @is_on_hole(h) }
  claim if is_sound and result is none {
    every h in 0..@links.size {
      if @leaves(h, vertex) { not @is_on_hole(h) }
    }
  }

  spec start = @vertex_starts.get(vertex) else unlinked
  proof if is_sound { turn_begins(self, vertex, start) }
  @find_in_fan(vertex, halfedge => {
    invariant if is_sound {
      @leaves(halfedge, vertex) and every h in 0..@links.size {
        if @has_turned_past(start, halfedge, h) { not @is_on_hole(h) }
      }
    }

    proof if is_sound { turn_once(self, start, halfedge) }
    @is_on_hole(halfedge)
  })
}

// Turns around both vertices in step, so that the one with more edges doesn't set the cost.
pub fn Topology.between(self, origin: Int, target: Int) -> Int? {
  spec is_sound = @is_surface() and @has_vertex(origin) and @has_vertex(target)
  claim if is_sound and result is some(h) { @leaves(h, origin) and @target(h) == target }
  claim if is_sound and result is none { not @are_joined(origin, target) }

  (first_forward, first_backward) = (@vertex_starts[origin], @vertex_starts[target])
  proof if is_sound {
    turn_begins(self, origin, first_forward)
    turn_begins(self, target, first_backward)
  }

  var forward = first_forward, backward = first_backward
  loop {
    invariant if is_sound {
      @leaves(forward, origin) and @leaves(backward, target) and every h in 0..@links.size {
        if @is_linked(h) {
          not (@has_turned_past(first_forward, forward, h) and @target(h) == target)
            and not (@has_turned_past(first_backward, backward, h) and @target(h) == origin)
        }
      }
    }

    proof if is_sound {
      turn_once(self, first_forward, forward)
      turn_once(self, first_backward, backward)
      wired_at(self, backward)
      joined_both_ways(self, origin, target)
    }

    if @target(forward) == target { return forward }
    if @target(backward) == origin { return twin(backward) }
    (forward, backward) = (@rotate(forward), @rotate(backward))
    if forward == first_forward or backward == first_backward { return none }
  }
}

// Whether a vertex's component has no boundary and at most four vertices. That's settled by the
// first few half-edges that it looks at.
pub fn Topology.is_in_closed_four(self, vertex: Int) -> Bool {
  spec is_sound = @is_surface() and @has_vertex(vertex)
  claim if is_sound and not result { @has_more_than_four_around(vertex) }

  var found = [vertex; 4], count = 1, at = 0
  while at < count {
    invariant 0 <= at and if is_sound { @are_reached(vertex, found, count) }

    center = found[at]
    way_out = @find_in_fan(center, halfedge => {
      invariant if is_sound {
        @are_reached(vertex, found, count)
          and @leaves(halfedge, center)
          and at < count
          and found[at] == center
      }

      proof if is_sound {
        turn_once(self, halfedge, halfedge)
        reach_along(self, vertex, found, count, halfedge)
      }

      if @is_on_hole(halfedge) { return true }
      if found.has(@target(halfedge)) { return false }
      if count == found.size { return true }
      found[count] = @target(halfedge)
      count += 1
      false
    })

    if way_out is not none { return false }
    at += 1
  }

  true
}

// Looks at no more than limit + 1 of the vertex's edges.
pub fn Topology.has_more_edges_than(self, vertex: Int, limit: Int) -> Bool {
  var count = 0
  extra = @find_in_fan(vertex, _ => {
    count += 1
    count > limit
  })

  extra is not none
}

pub fn Topology.valence(self, vertex: Int) -> Int {
  var count = 0
  @each_in_fan(@vertex_starts[vertex], _ => { count += 1 })
  count
}

// Whether the half-edge's loop has three sides, be it a face or a hole.
pub fn Topology.has_three_sides(self, halfedge: Int) -> Bool {
  @next(@next(halfedge)) == @previous(halfedge)
}

pub fn Topology.is_on_triangle(self, halfedge: Int) -> Bool {
  not @is_on_hole(halfedge) and @has_three_sides(halfedge)
}

// The third corner of the triangle on a half-edge, or unlinked if it isn't on one.
pub fn Topology.tip(self, halfedge: Int) -> Int {
  if @is_on_triangle(halfedge) { @target(@next(halfedge)) } else { unlinked }
}

// Whether the half-edge's loop is a triangle that has the same loop across all three of its edges.
pub fn Topology.is_back_to_back(self, halfedge: Int) -> Bool {
  @has_three_sides(halfedge)
    and @has_three_sides(twin(halfedge))
    and @next(twin(halfedge)) == twin(@previous(halfedge))
}

// Makes second follow first in their loop.
pub fn Topology.chain(edit self, first: Int, second: Int) {
  @links[first].next = second
  @links[second].previous = first
}

pub fn Topology.is_linked(self, halfedge: Int) -> Bool {
  0 <= halfedge < @links.size and @next(halfedge) != unlinked
}

pub fn Topology.has_vertex(self, vertex: Int) -> Bool {
  0 <= vertex < @vertex_starts.size and @vertex_starts[vertex] != unlinked
}

pub fn Topology.has_face(self, face: Int) -> Bool {
  0 <= face < @face_starts.size and @face_starts[face] != unlinked
}

pub fn Topology.is_vacant(self, edge: Int) -> Bool { not @is_linked(first_half(edge)) }
