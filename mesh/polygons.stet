// Getting meshes in and out as polygon lists.
part of halfedge

// A surface as most file formats hold it. Each polygon lists its corners as positions in vertices,
// and has its data at the same position in faces.
pub data Polygons<V: Owned + Copy, F: Owned + Copy> {
  vertices: List<V>,
  polygons: List<List<Int>>,
  faces: List<F>,
}

// Builds a mesh that has data only on its vertices. Each polygon lists its corners as positions in
// vertices, and they all have to wind the same way.
pub fn from_polygons<V: Owned + Copy>(vertices: [V], polygons: [List<Int>]) -> Mesh<V, (), ()>
    fails BuildError {
  from_polygons_with(vertices, polygons, (_, _) => (), _ => ())
}

// Builds a mesh that has data on its edges and faces too. edge_data is given the positions of an
// edge's two vertices, with the lower first, and face_data is given the position of a polygon.
pub fn from_polygons_with<V: Owned + Copy, E: Owned + Copy, F: Owned + Copy>(
  vertices: [V],
  polygons: [List<Int>],
  edge_data: fn(Int, Int) -> E,
  face_data: fn(Int) -> F,
) -> Mesh<V, E, F> fails BuildError {
  topology = wiring.wire(vertices.size, polygons)
  var vertex_pool = Pool<V>.new(), edge_pool = Pool<E>.new(), face_pool = Pool<F>.new()
  for at, vertex in vertices {
    invariant vertex_pool.is_full() and vertex_pool.index_limit() == at

    _ = vertex_pool.add(vertex)
  }

  for edge in 0..topology.links.size / 2 {
    invariant edge_pool.is_full() and edge_pool.index_limit() == edge

    halfedge = first_half(edge)
    _ = edge_pool.add(edge_data(topology.origin(halfedge), topology.target(halfedge)))
  }

  for face in 0..polygons.size {
    invariant face_pool.is_full() and face_pool.index_limit() == face

    _ = face_pool.add(face_data(face))
  }

  Mesh { topology, vertex_pool, edge_pool, face_pool }
}

// Files often list vertices that no polygon uses. A manifold has no place for those, so the builder
// refuses them. This returns the rest in order, and the polygons renumbered to match.
pub fn without_unused_vertices<V: Owned + Copy>(
  vertices: [V],
  polygons: [List<Int>],
) -> (List<V>, List<List<Int>>) fails BuildError {
  var is_used = List.filled(vertices.size, false)
  for polygon, corners in polygons {
    for corner in corners {
      if not 0 <= corner < vertices.size { fail :unknown_vertex(polygon, corner) }
      is_used[corner] = true
    }
  }

  var kept = List<V>(), positions = List<Int>()
  for at, vertex in vertices {
    positions.push(kept.size)
    if is_used[at] { kept.push(vertex) }
  }

  (kept, polygons.map(corners => corners.map(corner => positions[corner])))
}

// Copies the mesh out. One that hasn't been edited gives back the lists that it was built from.
pub fn Mesh.to_polygons(self) -> Polygons<V, F> {
  var out = Polygons<V, F> { vertices: [], polygons: [], faces: [] }
  var positions = List.filled(@vertex_pool.index_limit(), 0)
  for vertex in @vertex_pool.indexes() {
    positions[vertex] = out.vertices.size
    out.vertices.push(@vertex_pool.at(vertex))
  }

  for face in @face_pool.indexes() {
    out.polygons.push(@topology.sides(face).map(side => positions[@topology.origin(side)]))
    out.faces.push(@face_pool.at(face))
  }

  out
}
