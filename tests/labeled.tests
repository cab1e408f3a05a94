// Meshes whose data spells out how it was made, for tests of what goes where.
import halfedge { Blend, HalfedgeId, Mesh, VertexId, from_polygons_with }
import ./samples

pub type Labeled = Mesh<Text, Text, Text>

// Vertices are named a, b, c and so on, edges by their ends, and faces A, B, C and so on.
pub fn labeled(polygons: [List<Int>]) -> Labeled {
  names = List.filled_by(samples.vertex_count(polygons), at => "{Char(u8('a' + at))}")
  from_polygons_with(names, polygons, (a, b) => names[a] + names[b], at => "{Char(u8('A' + at))}")
}

pub fn spelling() -> Blend<Text, Text, Text> {
  Blend {
    mix_vertices: mixed,
    new_edge: inside,
    edge_piece: piece,
    face_piece: piece,
    merge_edges: merged,
  }
}

fn mixed(a: Text, b: Text, fraction: F64) -> Text { "({a} {b} {fraction.round_to(2)})" }
fn inside(face: Text) -> Text { "in {face}" }
fn piece(whole: Text, share: F64) -> Text { "{whole}*{share.round_to(2)}" }
fn merged(a: Text, b: Text) -> Text { "{a}+{b}" }

pub fn named(mesh: Labeled, name: Str) -> VertexId {
  mesh.vertices().first_where(vertex => mesh.vertex(vertex) == name) else panic("no such vertex")
}

pub fn between(mesh: Labeled, origin: Str, target: Str) -> HalfedgeId {
  mesh.halfedge_between(named(mesh, origin), named(mesh, target)) else panic("no such edge")
}

pub fn edges_at(mesh: Labeled, vertex: VertexId) -> List<Text> {
  mesh.outgoing(vertex).map(side => mesh.edge(side.edge()))
}

pub fn face_labels(mesh: Labeled) -> List<Text> { mesh.to_polygons().faces.sorted() }

// The label of the face on the left of a half-edge.
pub fn face_on(mesh: Labeled, origin: Str, target: Str) -> Text {
  mesh.face(mesh.face_of(between(mesh, origin, target)) else panic("that's a hole"))
}
