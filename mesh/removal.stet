// Removing faces.
part of halfedge

// Removes a face, along with the edges and vertices that only it used, and returns its data. Its
// other sides keep their ids, and run along the hole. It's refused if the face touches the boundary
// at a corner but along neither side there, since that vertex would be left with two fans.
pub fn Mesh.remove_face(edit self, face: FaceId) -> F fails Refusal {
  index = @face_index(face)
  sides = @topology.sides(index)
  if sides.any(side => would_pinch_corner(@topology, side)) { fail :would_pinch_boundary }

  corners = sides.map(side => @topology.origin(side))
  removed = @face_pool.at(index)
  @face_pool.remove(index)
  @topology.remove_face(index)
  for side in sides {
    if not @topology.is_linked(side) { @edge_pool.remove(edge_of(side)) }
  }

  for corner in corners {
    if not @topology.has_vertex(corner) { @vertex_pool.remove(corner) }
  }

  removed
}

// Whether a side's origin is on a hole that its face isn't next to there. The turn around the
// vertex comes last, so that removing all of a large fan in order takes linear time.
fn would_pinch_corner(topology: Topology, side: Int) -> Bool {
  not topology.is_on_hole(twin(side))
    and not topology.is_on_hole(topology.rotate(side))
    and topology.hole_at(topology.origin(side)) is not none
}
