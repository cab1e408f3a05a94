// Ids, and the data that they lead to.
//
// An id is good until its element is removed. From then on, every call that's given it is refused,
// even once its memory has been reused. Nothing ties an id to one mesh, so use it only with the
// mesh that it came from, or with a copy that was made afterward.
part of halfedge

pub type VertexId { index: Int, stamp: Int }
pub type EdgeId { index: Int, stamp: Int }
pub type FaceId { index: Int, stamp: Int }

// One direction of an edge. It has a face or a hole on its left, if faces wind counterclockwise.
pub type HalfedgeId { index: Int, stamp: Int } where index >= 0

pub VertexId is Equal
pub EdgeId is Equal
pub FaceId is Equal
pub HalfedgeId is Equal

pub fn HalfedgeId.edge(self) -> EdgeId { EdgeId { index: edge_of(@index), stamp: @stamp } }

// The half-edge that runs the other way along the same edge.
pub fn HalfedgeId.twin(self) -> HalfedgeId { HalfedgeId { index: twin(@index), stamp: @stamp } }

// One of the edge's two half-edges, and always the same one.
pub fn EdgeId.halfedge(self) -> HalfedgeId {
  HalfedgeId { index: first_half(@index), stamp: @stamp }
}

pub fn Mesh.has_vertex(self, vertex: VertexId) -> Bool {
  @vertex_pool.has_stamped(vertex.index, vertex.stamp)
}

pub fn Mesh.has_edge(self, edge: EdgeId) -> Bool { @edge_pool.has_stamped(edge.index, edge.stamp) }
pub fn Mesh.has_face(self, face: FaceId) -> Bool { @face_pool.has_stamped(face.index, face.stamp) }

// Vertices and faces are listed in the same order as by to_polygons. So until the first edit,
// that's the order of the lists that the mesh was built from.
pub fn Mesh.vertices(self) -> List<VertexId> {
  claim result.size == @vertex_count()
  claim every vertex: VertexId { result.has(vertex) == @has_vertex(vertex) }

  @vertex_pool.indexes().map(at => @vertex_id(at))
}

pub fn Mesh.edges(self) -> List<EdgeId> {
  claim result.size == @edge_count()
  claim every edge: EdgeId { result.has(edge) == @has_edge(edge) }

  @edge_pool.indexes().map(at => @edge_id(at))
}

pub fn Mesh.faces(self) -> List<FaceId> {
  claim result.size == @face_count()
  claim every face: FaceId { result.has(face) == @has_face(face) }

  @face_pool.indexes().map(at => @face_id(at))
}

// These three return the data itself and not a copy, so you can assign to it or edit it in place.
pub fn Mesh.vertex(self, vertex: VertexId) -> edit V fails Refusal {
  @vertex_pool.at(@vertex_index(vertex))
}

pub fn Mesh.edge(self, edge: EdgeId) -> edit E fails Refusal { @edge_pool.at(@edge_index(edge)) }
pub fn Mesh.face(self, face: FaceId) -> edit F fails Refusal { @face_pool.at(@face_index(face)) }

// Every id that comes in goes through one of these four.
fn Mesh.vertex_index(self, vertex: VertexId) -> Int fails Refusal {
  if not @has_vertex(vertex) { fail :removed_vertex }
  vertex.index
}

fn Mesh.edge_index(self, edge: EdgeId) -> Int fails Refusal {
  if not @has_edge(edge) { fail :removed_edge }
  edge.index
}

fn Mesh.halfedge_index(self, halfedge: HalfedgeId) -> Int fails Refusal {
  if not @has_edge(halfedge.edge()) { fail :removed_edge }
  halfedge.index
}

fn Mesh.face_index(self, face: FaceId) -> Int fails Refusal {
  if not @has_face(face) { fail :removed_face }
  face.index
}

fn Mesh.vertex_id(self, index: Int) -> VertexId {
  VertexId { index, stamp: @vertex_pool.stamp(index) }
}

fn Mesh.edge_id(self, index: Int) -> EdgeId { EdgeId { index, stamp: @edge_pool.stamp(index) } }
fn Mesh.face_id(self, index: Int) -> FaceId { FaceId { index, stamp: @face_pool.stamp(index) } }

fn Mesh.halfedge_id(self, index: Int) -> HalfedgeId {
  HalfedgeId { index, stamp: @edge_pool.stamp(edge_of(index)) }
}
