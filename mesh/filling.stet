// Closing holes, and cutting faces into triangles.
part of halfedge

// Closes the hole that a half-edge runs along with a single face, which needs no positions.
pub fn Mesh.cap_hole(edit self, rim: HalfedgeId, take face: F) -> FaceId fails Refusal {
  claim if succeeds { (old self).has_edge(rim.edge()) }
  claim if fails { identical(self, old self) }
  claim if succeeds {
    @euler_characteristic() == (old self).euler_characteristic() + 1
  }

  @face_id(@cap(@closable_rim(rim), face))
}

// Closes the hole that a half-edge runs along with triangles, and returns them. They're pieces of
// patch, cut as triangulate_face would cut them.
pub fn Mesh.fill_hole(
  edit self,
  rim: HalfedgeId,
  take patch: F,
  position: fn(V) -> Point,
  blend: Blend<V, E, F>,
) -> List<FaceId> fails Refusal {
  claim if succeeds { (old self).has_edge(rim.edge()) }
  claim if fails { identical(self, old self) }
  claim if succeeds {
    @euler_characteristic() == (old self).euler_characteristic() + 1
  }

  start = @closable_rim(rim)
  corners = @loop_positions(start, position)
  @cut_into_triangles(@cap(start, patch), corners, blend).map(face => @face_id(face))
}

// Cuts a face into triangles, and returns them. The face needn't be convex or flat. A vertex is
// added only if every cut that's left would double an edge elsewhere in the mesh.
pub fn Mesh.triangulate_face(
  edit self,
  face: FaceId,
  position: fn(V) -> Point,
  blend: Blend<V, E, F>,
) -> List<FaceId> fails Refusal {
  claim if succeeds { (old self).has_face(face) }
  claim if fails { identical(self, old self) }
  claim @euler_characteristic() == (old self).euler_characteristic()

  index = @face_index(face)
  corners = @loop_positions(@topology.face_starts[index], position)
  @cut_into_triangles(index, corners, blend).map(piece => @face_id(piece))
}

// Cuts every face into triangles, as Loop subdivision and decimation need.
pub fn Mesh.triangulate(edit self, position: fn(V) -> Point, blend: Blend<V, E, F>) fails Refusal {
  claim if fails { identical(self, old self) }
  claim @euler_characteristic() == (old self).euler_characteristic()

  points = @positions(position)
  for face in @face_pool.indexes() {
    if @topology.has_three_sides(@topology.face_starts[face]) { continue }
    corners = @topology.sides(face).map(side => points[@topology.origin(side)])
    _ = @cut_into_triangles(face, corners, blend)
  }
}

fn Mesh.closable_rim(self, rim: HalfedgeId) -> Int fails Refusal {
  claim if succeeds { @has_edge(rim.edge()) and @topology.is_closable(result) }

  start = @halfedge_index(rim)
  if not @topology.is_on_hole(start) { fail :not_a_hole }
  if @topology.is_back_to_back(start) { fail :would_flatten }
  start
}

fn Mesh.cap(edit self, start: Int, take face: F) -> Int {
  proved require @topology.is_closable(start)
  claim @euler_characteristic() == (old self).euler_characteristic() + 1

  index = @face_pool.add(face)
  @topology.add_face(start, index)
  index
}

// corners has the position of each of the face's corners, in order.
fn Mesh.cut_into_triangles(
  edit self,
  face: Int,
  corners: [Point],
  blend: Blend<V, E, F>,
) -> List<Int> {
  claim @euler_characteristic() == (old self).euler_characteristic()

  if corners.size == 3 { return [face] }

  // sides[i] is always the half-edge that leaves corner i in what's left of the face.
  var sides = @topology.sides(face), triangles = List<Int>()
  clipped = ears.plan(corners, (a, b) => {
    @topology.between(@topology.origin(sides[a]), @topology.origin(sides[b])) is not none
  })

  corners_left = corners.size - clipped.size
  needs_center = corners_left > 3
  pieces = @pieces_of(face, clipped.size + if needs_center { corners_left } else { 1 }, blend)
  for ear in clipped {
    across = @check_and_cut_off(sides[ear.previous], sides[ear.next], pieces)
    sides[ear.previous] = across
    triangles.push(@topology.face(twin(across)))
  }

  if not needs_center { return triangles + [face] }
  rest = @topology.sides(face)
  _ = @fan_out(rest, @center_of(rest, blend), pieces)
  triangles + rest.map(side => @topology.face(side))
}
