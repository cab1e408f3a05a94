// What decimation does with the data on vertices, edges and faces.
import halfedge { Blend, Mesh, Point, from_polygons, from_polygons_with }
import vectors { vec3 }
import ./samples { Sample }
import ./solids { Solid, smoothed }

// Each vertex lists the original vertices that have merged into it, and each edge the original
// edges. A face's data is its position in the original list.
data Cluster { at: Point, members: List<Int> }
type Bundle = List<(Int, Int)>
type Traced = Mesh<Cluster, Bundle, Int>

fn joined(a: Cluster, b: Cluster, _fraction: F64) -> Cluster {
  Cluster { at: b.at, members: a.members + b.members }
}

fn bundled(kept: Bundle, gone: Bundle) -> Bundle { kept + gone }
fn no_new_edge(_face: Int) -> Bundle { panic("decimation draws no edges") }
fn no_piece<T: Owned + Copy>(_whole: T, _share: F64) -> T { panic("decimation cuts nothing") }

fn tracing() -> Blend<Cluster, Bundle, Int> {
  Blend {
    mix_vertices: joined,
    new_edge: no_new_edge,
    edge_piece: no_piece,
    face_piece: no_piece,
    merge_edges: bundled,
  }
}

fn traced(solid: Solid) -> Traced {
  out = solid.to_polygons()
  clusters = List.filled_by(out.vertices.size, n => Cluster { at: out.vertices[n], members: [n] })
  from_polygons_with(clusters, out.polygons, (a, b) => [(a, b)].list(), at => at)
}

test "decimation merges each edge's data once, and leaves each face's where it was" (
  sample: Sample,
  target: u8,
  seed: u64,
) {
  before = traced(smoothed(sample, seed))
  var mesh = copy before
  _ = mesh.decimate(
    Int(target) % before.face_count(),
    cluster => cluster.at,
    (edit cluster, at) => { cluster.at = at },
    tracing(),
  )

  members = mesh.vertices().flat_map(vertex => mesh.vertex(vertex).members)
  expect members.sorted() == List.filled_by(before.vertex_count(), n => Int(n))

  // An edge has every original edge that ran between its two clusters, with its own first.
  originals = before.edges().map(edge => before.edge(edge)[0])
  for edge in mesh.edges() {
    here = mesh.vertex(mesh.origin(edge.halfedge())).members
    there = mesh.vertex(mesh.target(edge.halfedge())).members
    between =
      originals.filter(((a, b)) => (here.has(a) and there.has(b)) or (here.has(b) and there.has(a)))
    expect mesh.edge(edge).sorted() == between.sorted()
    expect mesh.edge(edge)[0] == before.edge(edge)[0]
  }

  for face in mesh.faces() {
    expect mesh.face(face) == before.face(face)
    for side in before.sides(face) {
      corner = before.vertex(before.origin(side)).members[0]
      expect mesh.corners(face).any(vertex => mesh.vertex(vertex).members.has(corner))
    }
  }
}

test "a pinned vertex keeps its data, while the edges that come to it are merged" {
  fan: List<List<Int>> = [[0, 1, 3], [1, 2, 3], [2, 0, 3]]
  points = [vec3(0.0, 0.0, 0.0), vec3(9.0, 0.0, 0.0), vec3(0.0, 9.0, 0.0), vec3(1.0, 1.0, 0.0)]
  var mesh = traced(from_polygons(points, fan))
  _ = mesh.decimate(1, v => v.at, (edit v, at) => { v.at = at }, tracing(), pin_boundary: true)
  expect mesh.to_polygons().vertices.map(cluster => cluster.members) == [[0], [1], [2]]
  expect mesh.edges().map(edge => mesh.edge(edge)).sorted()
    == [[(0, 1), (1, 3)], [(0, 2), (2, 3)], [(1, 2)]]
}
