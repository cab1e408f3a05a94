// What decimation does with the data on vertices, edges and faces.
import halfedge { Blend, from_polygons }
import vectors { vec3 }
import ./panels { Node, Panel, Strand, move_to, painted, position }
import ./samples { Sample }
import ./solids { Solid, smoothed }

fn no_piece<T: Owned + Copy>(_whole: T, _share: F64) -> T { panic("decimation cuts nothing") }

fn tracing() -> Blend<Node, Strand, Int> {
  Blend { ..panels.blend(), edge_piece: no_piece, face_piece: no_piece }
}

// Each face's data is its position in the original list.
fn traced(solid: Solid) -> Panel {
  var panel = painted(solid, _ => 0)
  for at, face in panel.faces() { panel.face(face) = at }
  panel
}

test "decimation merges each edge's data once, and leaves each face's where it was" (
  sample: Sample,
  target: u8,
  seed: u64,
) {
  before = traced(smoothed(sample, seed))
  var mesh = copy before
  _ = mesh.decimate(Int(target) % before.face_count(), position, move_to, tracing())

  members = mesh.vertices().flat_map(vertex => mesh.vertex(vertex).members)
  expect members.sorted() == List.filled_by(before.vertex_count(), n => Int(n))

  // An edge has every original edge that ran between its two ends' members, with its own first.
  originals = before.edges().map(edge => before.edge(edge).originals[0])
  for edge in mesh.edges() {
    here = mesh.vertex(mesh.origin(edge.halfedge())).members
    there = mesh.vertex(mesh.target(edge.halfedge())).members
    between =
      originals.filter(((a, b)) => (here.has(a) and there.has(b)) or (here.has(b) and there.has(a)))
    expect mesh.edge(edge).originals.sorted() == between.sorted()
    expect mesh.edge(edge).originals[0] == before.edge(edge).originals[0]
  }

  for face in mesh.faces() {
    expect mesh.face(face) == before.face(face)
    for side in before.sides(face) {
      corner = before.vertex(before.origin(side)).members[0]
      expect mesh.corners(face).any(vertex => mesh.vertex(vertex).members.has(corner))
    }
  }
}

test "a pinned vertex keeps its data, while the edges that come to it are merged" {
  fan: List<List<Int>> = [[0, 1, 3], [1, 2, 3], [2, 0, 3]]
  points = [vec3(0.0, 0.0, 0.0), vec3(9.0, 0.0, 0.0), vec3(0.0, 9.0, 0.0), vec3(1.0, 1.0, 0.0)]
  var mesh = traced(from_polygons(points, fan))
  _ = mesh.decimate(1, position, move_to, tracing(), pin_boundary: true)
  expect mesh.to_polygons().vertices.map(node => node.members) == [[0], [1], [2]]
  expect mesh.edges().map(edge => mesh.edge(edge).originals).sorted()
    == [[(0, 1), (1, 3)], [(0, 2), (2, 3)], [(1, 2)]]
}
