// Checks a whole mesh against the model, through the calls that any user has.
import halfedge { Mesh, VertexId }
import ./model

// Expects that the mesh is a manifold, and that every walk agrees with its polygon list.
pub fn expect_sound<V: Owned + Copy, E: Owned + Copy, F: Owned + Copy>(mesh: Mesh<V, E, F>) {
  polygons = mesh.to_polygons().polygons
  expect model.is_manifold(polygons)

  vertices = mesh.vertices()
  sides = model.all_sides(polygons)
  open = model.open_sides(polygons)
  expect mesh.vertex_count() == vertices.size
    and vertices.size == Set.of(sides.map(side => side.0)).size
  expect mesh.edge_count() == mesh.edges().size and mesh.edge_count() * 2 == sides.size + open.size
  expect mesh.face_count() == polygons.size

  for at, face in mesh.faces() {
    expect mesh.corners(face) == polygons[at].map(corner => vertices[corner])
    expect mesh.sides(face).all(side => mesh.face_of(side) == face)
  }

  for edge in mesh.edges() {
    for side in [edge.halfedge(), edge.halfedge().twin()] {
      next = mesh.next(side)
      expect mesh.previous(next) == side and mesh.origin(next) == mesh.target(side)
      expect mesh.face_of(next) == mesh.face_of(side)
      expect mesh.halfedge_between(mesh.origin(side), mesh.target(side)) == side
    }
  }

  var joined = List.filled(vertices.size, Set<VertexId>())
  for (a, b) in sides {
    joined[a].add(vertices[b])
    joined[b].add(vertices[a])
  }

  on_boundary = Set.of(open.map(side => side.0))
  for at, vertex in vertices {
    neighbors = mesh.neighbors(vertex)
    expect neighbors.size == joined[at].size and Set.of(neighbors) == joined[at]
    expect mesh.is_boundary_vertex(vertex) == on_boundary.has(at)
    expect mesh.faces_around(vertex).size == neighbors.size - Int(on_boundary.has(at))
  }

  loops = mesh.boundary_loops()
  rims = loops.flat_map(rim => rim)
  expect loops.size == model.shape(polygons).boundary_loops and rims.size == open.size
  expect rims.all(side => mesh.face_of(side) is none and mesh.is_boundary_edge(side.edge()))
  expect mesh.edges().count(edge => mesh.is_boundary_edge(edge)) == open.size
}
