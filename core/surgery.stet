// The few changes to links that every edit is made of. They refuse nothing, so their callers check
// first that the result will be a manifold. New elements get indexes that the caller has chosen.
part of topology

// Puts a new vertex on a half-edge, which then ends there. The new edge's first half goes on from
// the vertex to where the half-edge used to end.
pub fn Topology.split_edge(edit self, halfedge: Int, vertex: Int, edge: Int) {
  (back, onward) = (twin(halfedge), first_half(edge))
  end = @origin(back)
  @put_edge(
    edge,
    Link { origin: vertex, face: @face(halfedge) },
    Link { origin: end, face: @face(back) },
  )
  @chain(onward, @next(halfedge))
  @chain(halfedge, onward)
  @chain(@previous(back), twin(onward))
  @chain(twin(onward), back)
  @links[back].origin = vertex
  @vertex_starts[end] = twin(onward)
  put(edit @vertex_starts, vertex, onward)

  // The face keeps its first corner.
  face = @face(back)
  if face != no_face and @face_starts[face] == back { @face_starts[face] = twin(onward) }
}

// Draws a new edge across a face, whose first half goes from first's origin to rest's. The sides
// from first up to rest go to the new face, and only those are visited.
pub fn Topology.split_face(edit self, first: Int, rest: Int, edge: Int, face: Int) {
  (across, kept) = (first_half(edge), @face(first))
  (before_first, before_rest) = (@previous(first), @previous(rest))
  @put_edge(
    edge,
    Link { origin: @origin(first), face: kept },
    Link { origin: @origin(rest), face: kept },
  )
  @chain(before_first, across)
  @chain(across, rest)
  @chain(before_rest, twin(across))
  @chain(twin(across), first)
  @face_starts[kept] = across
  @give_loop(first, face)
}

// Removes a half-edge's edge and its origin, whose other edges go to its target. A triangle beside
// the edge is left with two sides, and has to be dissolved.
pub fn Topology.contract(edit self, halfedge: Int) {
  back = twin(halfedge)
  (gone, kept) = (@origin(halfedge), @origin(back))
  var leaving = @rotate(halfedge)
  while leaving != halfedge {
    @links[leaving].origin = kept
    leaving = @rotate(leaving)
  }

  @vertex_starts[kept] = @next(halfedge)
  @vertex_starts[gone] = unlinked
  @unchain(halfedge)
  @unchain(back)
}

// Removes a face that has only two sides, along with the edge of one of them. The other side takes
// that edge's place in the loop across it.
pub fn Topology.dissolve(edit self, side: Int) {
  (back, heir) = (twin(side), @next(side))
  @face_starts[@face(side)] = unlinked
  @vertex_starts[@origin(side)] = twin(heir)
  @vertex_starts[@origin(back)] = heir
  @links[heir].face = @face(back)
  @chain(heir, @next(back))
  @chain(back, heir)
  @unchain(back)
  @links[side] = Link {}
}

// Takes a half-edge out of its loop.
fn Topology.unchain(edit self, halfedge: Int) {
  Link { next, previous, face, .. } = @links[halfedge]
  @chain(previous, next)
  if face != no_face and @face_starts[face] == halfedge { @face_starts[face] = next }
  @links[halfedge] = Link {}
}

// Makes a half-edge's whole loop the sides of a new face.
pub fn Topology.give_loop(edit self, start: Int, face: Int) {
  put(edit @face_starts, face, start)
  var side = start
  loop {
    @links[side].face = face
    side = @next(side)
    if side == start { return }
  }
}

fn Topology.put_edge(edit self, edge: Int, first: Link, second: Link) {
  put(edit @links, first_half(edge), first)
  put(edit @links, first_half(edge) + 1, second)
}

// A new element's index is either one that's being reused, or the next one.
fn put<T: Plain>(edit items: List<T>, index: Int, item: T) {
  if index == items.size { items.push(item) } else { items[index] = item }
}
