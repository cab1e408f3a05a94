// Smoothing a whole mesh by subdivision.
//
// Both schemes work through mix_vertices alone, so they smooth all of a vertex's data and not just
// its position. Every id stays good, as it does in a split.
part of halfedge

// Cuts each triangle into four by Loop's scheme. Every face has to be a triangle.
pub fn Mesh.subdivide_loop(edit self, blend: Blend<V, E, F>) fails Refusal {
  claim if fails { identical(self, old self) }
  claim @euler_characteristic() == (old self).euler_characteristic()

  @check_triangles()

  moved = @vertex_pool.indexes().map(vertex => @loop_vertex(vertex, blend))
  middles = @edge_pool.indexes().map(edge => @loop_middle(first_half(edge), blend))
  @halve_edges(moved, middles, blend)
  for face in @face_pool.indexes() {
    sides = @sides_from_middles(face)
    pieces = @pieces_of(face, 4, blend)
    first_cut = @check_and_cut_off(sides[0], sides[1], pieces)
    _ = @check_and_cut_off(sides[1], sides[2], pieces)
    _ = @check_and_cut_off(sides[2], first_cut, pieces)
  }
}

// Cuts each face into a quad for each of its corners, by Catmull and Clark's scheme.
pub fn Mesh.subdivide_catmull_clark(edit self, blend: Blend<V, E, F>) {
  claim @euler_characteristic() == (old self).euler_characteristic()

  var centers = Centers<V> { by_face: List.filled(@face_pool.index_limit(), none) }
  for face in @face_pool.indexes() {
    centers.by_face[face] = @center_of(@topology.sides(face), blend)
  }

  moved = @vertex_pool.indexes().map(vertex => @catmull_clark_vertex(vertex, centers, blend))
  middles =
    @edge_pool.indexes().map(edge => @catmull_clark_middle(first_half(edge), centers, blend))
  @halve_edges(moved, middles, blend)
  for face in @face_pool.indexes() {
    sides = @sides_from_middles(face)
    _ = @fan_out(sides, centers.of(face), @pieces_of(face, sides.size, blend))
  }
}

// The lists have the new data for each vertex and for the middle of each edge, in order.
fn Mesh.halve_edges(edit self, moved: [V], middles: [V], blend: Blend<V, E, F>) {
  claim @euler_characteristic() == (old self).euler_characteristic()

  for at, vertex in @vertex_pool.indexes() { @vertex_pool.at(vertex) = moved[at] }
  for at, edge in @edge_pool.indexes() {
    _ = @insert_vertex(first_half(edge), middles[at], 0.5, blend)
  }
}

// Once its edges are halved, every other side of a face leaves one of the new vertices. It still
// starts at an old one.
fn Mesh.sides_from_middles(self, face: Int) -> List<Int> {
  claim have_different_origins(@topology, result)

  sides = @topology.sides(face)
  List.filled_by(sides.size / 2, at => sides[2 * at + 1])
}

// In both schemes, a boundary is smoothed as a cubic B-spline of its own vertices. A corner, which
// is a vertex with only one face, stays where it is.
fn Mesh.boundary_vertex(self, vertex: Int, fan: [Int], blend: Blend<V, E, F>) -> V {
  if fan.size == 2 { return @vertex_pool.at(vertex) }
  neighbors = @mean_target([fan[0], fan[fan.size - 1]], blend)
  blend.mix_vertices(@vertex_pool.at(vertex), neighbors, 0.25)
}

fn Mesh.mean_target(self, halfedges: [Int], blend: Blend<V, E, F>) -> V {
  mean(halfedges.map(halfedge => @vertex_pool.at(@topology.target(halfedge))), blend)
}

fn Mesh.loop_vertex(self, vertex: Int, blend: Blend<V, E, F>) -> V {
  fan = @topology.fan(vertex)
  if @topology.is_on_hole(fan[fan.size - 1]) { return @boundary_vertex(vertex, fan, blend) }
  pull = 0.625 - (0.375 + 0.25 * (math.tau / F64(fan.size)).cos()).powi(2)
  blend.mix_vertices(@vertex_pool.at(vertex), @mean_target(fan, blend), pull)
}

fn Mesh.loop_middle(self, halfedge: Int, blend: Blend<V, E, F>) -> V {
  middle = @mix_along(halfedge, 0.5, blend)
  if @topology.is_on_boundary(halfedge) { return middle }
  tips = @mean_target([@topology.next(halfedge), @topology.next(twin(halfedge))], blend)
  blend.mix_vertices(middle, tips, 0.25)
}

// The mean of each face's corners.
data Centers<V: Owned + Copy> { by_face: List<V?> }

fn Centers.of(self, face: Int) -> V { @by_face[face] else panic("every face has a center") }

fn Mesh.catmull_clark_vertex(self, vertex: Int, centers: Centers<V>, blend: Blend<V, E, F>) -> V {
  fan = @topology.fan(vertex)
  if @topology.is_on_hole(fan[fan.size - 1]) { return @boundary_vertex(vertex, fan, blend) }
  faces = mean(fan.map(halfedge => centers.of(@topology.face(halfedge))), blend)
  around = blend.mix_vertices(@mean_target(fan, blend), faces, 0.5)
  blend.mix_vertices(@vertex_pool.at(vertex), around, 2.0 / F64(fan.size))
}

fn Mesh.catmull_clark_middle(self, halfedge: Int, centers: Centers<V>, blend: Blend<V, E, F>) -> V {
  middle = @mix_along(halfedge, 0.5, blend)
  if @topology.is_on_boundary(halfedge) { return middle }
  (left, right) = (@topology.face(halfedge), @topology.face(twin(halfedge)))
  blend.mix_vertices(middle, blend.mix_vertices(centers.of(left), centers.of(right), 0.5), 0.5)
}
