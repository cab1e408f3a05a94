// Splitting edges and faces. A split removes nothing, so every id stays good, and the id of what
// was split goes to one of its pieces.
part of halfedge

// Adds a vertex a fraction of the way along a half-edge, which then ends at that vertex. A triangle
// beside the edge is cut in two, so that triangles stay triangles. Any other face gains a corner.
pub fn Mesh.split_edge(
  edit self,
  halfedge: HalfedgeId,
  fraction: F64,
  blend: Blend<V, E, F>,
) -> VertexId fails Refusal {
  claim succeeds == ((old self).has_edge(halfedge.edge()) and 0.0 <= fraction <= 1.0)
  claim if fails { identical(self, old self) }
  claim @euler_characteristic() == (old self).euler_characteristic()

  forward = @halfedge_index(halfedge)
  if not 0.0 <= fraction <= 1.0 { fail :fraction_out_of_range }

  back = twin(forward)
  (cuts_left, cuts_right) = (@topology.is_on_triangle(forward), @topology.is_on_triangle(back))
  (left_tip, right_tip) = (@topology.previous(forward), @topology.previous(back))
  onward = @insert_vertex(forward, @mix_along(forward, fraction, blend), fraction, blend)
  proof tips_are_new(old @topology, @topology, forward, @topology.origin(onward), onward / 2)
  if cuts_left { _ = @divide_face(onward, left_tip, 1.0 - fraction, blend) }
  if cuts_right { _ = @divide_face(back, right_tip, fraction, blend) }
  @vertex_id(@topology.origin(onward))
}

// Cuts a face in two between two of its corners, and returns the new half-edge from origin to
// target. The face's id stays with the piece on that half-edge. Each piece's share goes by how many
// triangles it would make.
pub fn Mesh.split_face(
  edit self,
  face: FaceId,
  origin: VertexId,
  target: VertexId,
  blend: Blend<V, E, F>,
) -> HalfedgeId fails Refusal {
  claim if succeeds {
    (old self).has_face(face) and (old self).has_vertex(origin) and (old self).has_vertex(target)
  }

  claim if fails { identical(self, old self) }
  claim @euler_characteristic() == (old self).euler_characteristic()

  sides = @topology.sides(@face_index(face))
  (start, end) = (@vertex_index(origin), @vertex_index(target))
  first = sides.find_where(side => @topology.origin(side) == start) else fail :not_a_corner
  rest = sides.find_where(side => @topology.origin(side) == end) else fail :not_a_corner
  if first == rest { fail :same_corner }
  if @topology.between(start, end) is not none { fail :already_joined }

  share = F64((rest - first).floor_mod(sides.size) - 1) / F64(sides.size - 2)
  @halfedge_id(@divide_face(sides[first], sides[rest], share, blend))
}

// Adds a vertex at the mean of a face's corners, and cuts the face into a triangle for each side.
pub fn Mesh.split_face_at_center(edit self, face: FaceId, blend: Blend<V, E, F>) -> VertexId
    fails Refusal {
  claim succeeds == (old self).has_face(face)
  claim if fails { identical(self, old self) }
  claim @euler_characteristic() == (old self).euler_characteristic()

  index = @face_index(face)
  sides = @topology.sides(index)
  center = @center_of(sides, blend)
  @vertex_id(@fan_out(sides, center, @pieces_of(index, sides.size, blend)))
}

fn Mesh.mix_along(self, halfedge: Int, fraction: F64, blend: Blend<V, E, F>) -> V {
  origin = @vertex_pool.at(@topology.origin(halfedge))
  blend.mix_vertices(origin, @vertex_pool.at(@topology.target(halfedge)), fraction)
}

// Puts a vertex on a half-edge, and returns the new half-edge that goes on from there.
fn Mesh.insert_vertex(
  edit self,
  halfedge: Int,
  take vertex: V,
  fraction: F64,
  blend: Blend<V, E, F>,
) -> Int {
  require @topology.is_linked(halfedge)
  claim @topology.is_linked(result) and result % 2 == 0
  claim @topology.is_edge_split(old @topology, halfedge, @topology.origin(result), result / 2)
  claim @euler_characteristic() == (old self).euler_characteristic()

  proof has_no_slits(@topology, halfedge)
  edit whole = @edge_pool.at(edge_of(halfedge))
  second = blend.edge_piece(whole, 1.0 - fraction)
  whole = blend.edge_piece(whole, fraction)
  edge = @edge_pool.add(second)
  @topology.split_edge(halfedge, @vertex_pool.add(vertex), edge)
  first_half(edge)
}

// Cuts a face in two, and gives the share to the piece that has the sides from first up to rest.
fn Mesh.divide_face(edit self, first: Int, rest: Int, share: F64, blend: Blend<V, E, F>) -> Int {
  proved require @topology.can_join(first, rest)
  claim @topology.has_joined(
    old @topology,
    result,
    (old @topology).origin(first),
    (old @topology).origin(rest),
  )
  claim @euler_characteristic() == (old self).euler_characteristic()

  edit whole = @face_pool.at(@topology.face(first))
  pieces = Pieces { edge: blend.new_edge(whole), face: blend.face_piece(whole, share) }
  whole = blend.face_piece(whole, 1.0 - share)
  @cut_off(first, rest, pieces)
}

// The data for the new edges and faces that a face is cut into.
data Pieces<E: Owned + Copy, F: Owned + Copy> { edge: E, face: F }

// Begins cutting a face into equal shares, by making the face itself one of them.
fn Mesh.pieces_of(edit self, face: Int, count: Int, blend: Blend<V, E, F>) -> Pieces<E, F> {
  claim identical(@topology, old @topology)

  edit whole = @face_pool.at(face)
  pieces = Pieces { edge: blend.new_edge(whole), face: blend.face_piece(whole, 1.0 / F64(count)) }
  whole = pieces.face
  pieces
}

// Makes a new face of the sides from first up to rest, and returns the half-edge that takes their
// place in the old one.
fn Mesh.cut_off(edit self, first: Int, rest: Int, pieces: Pieces<E, F>) -> Int {
  proved require @topology.can_join(first, rest)
  claim @topology.has_joined(
    old @topology,
    result,
    (old @topology).origin(first),
    (old @topology).origin(rest),
  )
  claim @euler_characteristic() == (old self).euler_characteristic()

  edge = @edge_pool.add(pieces.edge)
  @topology.split_face(first, rest, edge, @face_pool.add(pieces.face))
  proof chord_joins(old @topology, @topology, first, rest, edge)
  first_half(edge)
}

// This is for a cut that isn't proved to be between corners that have no edge yet.
fn Mesh.check_and_cut_off(edit self, first: Int, rest: Int, pieces: Pieces<E, F>) -> Int {
  require @topology.is_linked(first) and @topology.is_linked(rest)
  claim @euler_characteristic() == (old self).euler_characteristic()

  if @topology.between(@topology.origin(first), @topology.origin(rest)) is not none {
    panic("a cut was planned that would double an edge")
  }

  @cut_off(first, rest, pieces)
}

// Adds a vertex inside a face, joins it to the origins of some of the face's sides, and returns it.
// There have to be at least two of those, in order.
fn Mesh.fan_out(edit self, sides: [Int], take center: V, pieces: Pieces<E, F>) -> Int {
  require sides.size >= 2
  proved require have_different_origins(@topology, sides)
  claim @euler_characteristic() == (old self).euler_characteristic()
  claim @vertex_pool.has(result)

  var spoke = @add_two_spokes(sides[0], sides[1], center, pieces)
  vertex = @topology.origin(spoke)
  for at in 2..sides.size {
    invariant @topology.is_hub(old @topology, spoke, vertex, sides, at)

    spoke = @cut_off(spoke, sides[at], pieces)
  }

  proof ends_are_here(@topology, spoke)
  vertex
}

// Cuts a face between the origins of two sides, by way of a new vertex. Returns the half-edge that
// leaves that vertex in the piece that has rest.
fn Mesh.add_two_spokes(
  edit self,
  first: Int,
  rest: Int,
  take center: V,
  pieces: Pieces<E, F>,
) -> Int {
  claim @topology.has_two_spokes(old @topology, result, first, rest)
  claim @euler_characteristic() == (old self).euler_characteristic()

  // They're made as one edge, which the vertex then splits.
  (chord, face) = (@edge_pool.add(pieces.edge), @face_pool.add(pieces.face))
  @topology.split_face(first, rest, chord, face)
  spec halfway = @topology
  (vertex, edge) = (@vertex_pool.add(center), @edge_pool.add(pieces.edge))
  @topology.split_edge(first_half(chord), vertex, edge)
  proof two_spokes_are_made(old @topology, halfway, @topology, first, rest, chord, vertex, edge)
  first_half(edge)
}
