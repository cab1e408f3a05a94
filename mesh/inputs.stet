// What filling, subdivision and decimation read and check before they change anything.
part of halfedge

fn Mesh.check_triangles(self) fails Refusal {
  for face in @face_pool.indexes() {
    if not @topology.has_three_sides(@topology.face_starts[face]) { fail :not_all_triangles }
  }
}

// Every position that comes in goes through this.
fn Mesh.position_of(self, vertex: Int, position: fn(V) -> Point) -> Point fails Refusal {
  point = position(@vertex_pool.at(vertex))
  if not point.is_finite() { fail :position_not_finite }
  point
}

fn Mesh.loop_positions(self, start: Int, position: fn(V) -> Point) -> List<Point> fails Refusal {
  @topology.loop_from(start).map(side => @position_of(@topology.origin(side), position))
}

// Each vertex's position by its index, with zero at any index that isn't in use.
fn Mesh.positions(self, position: fn(V) -> Point) -> List<Point> fails Refusal {
  var points = List.filled(@vertex_pool.index_limit(), Point.zero())
  for vertex in @vertex_pool.indexes() { points[vertex] = @position_of(vertex, position) }
  points
}
