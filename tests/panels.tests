// Meshes that have locks, marked edges and materials, for tests of decimation's options.
import halfedge { Blend, Decimation, MeasuredDecimation, Mesh, Point, VertexId, from_polygons_with }
import random
import vectors { vec3 }
import ./samples { Sample }
import ./solids { Solid, smoothed }

// members lists the original vertices that have been mixed into this one.
pub data Node { at: Point, members: List<Int>, is_locked: Bool = false }

// originals lists the original edges that have merged into this one, with its own first.
pub data Strand { originals: List<(Int, Int)>, is_marked: Bool = false }

// A face's data is its material.
pub type Panel = Mesh<Node, Strand, Int>

fn mixed(a: Node, b: Node, fraction: F64) -> Node {
  Node { at: a.at.mix(b.at, fraction), members: a.members + b.members }
}

fn bundled(kept: Strand, gone: Strand) -> Strand {
  Strand { ..kept, originals: kept.originals + gone.originals }
}

fn no_new_edge(_material: Int) -> Strand { panic("decimation draws no edges") }

pub fn blend() -> Blend<Node, Strand, Int> {
  Blend { mix_vertices: mixed, new_edge: no_new_edge, merge_edges: bundled }
}

pub fn position(node: Node) -> Point { node.at }
pub fn move_to(edit node: Node, at: Point) { node.at = at }

// material_at is given the center of each triangle.
pub fn painted(solid: Solid, material_at: fn(Point) -> Int) -> Panel {
  out = solid.to_polygons()
  nodes = List.filled_by(out.vertices.size, n => Node { at: out.vertices[n], members: [n] })
  centers = solids.triangles_of(solid).map(((a, b, c)) => (a + b + c) / 3.0)
  from_polygons_with(
    nodes,
    out.polygons,
    (a, b) => Strand { originals: [(a, b)] },
    at => material_at(centers[at]),
  )
}

// A crumpled sample, with some vertices locked, some edges marked, and up to three materials.
pub fn at_random(sample: Sample, seed: u64) -> Panel {
  var rng = random.new(seed), solid = smoothed(sample, seed)
  (materials, marks) = (rng.below(3) + 1, rng.below(4))
  var panel = painted(solid, at => (at.x * 6.0).to_int_clamped(0, 6) % materials)
  for edge in panel.edges() { panel.edge(edge).is_marked = rng.below(16) < marks }
  for vertex in panel.vertices() { panel.vertex(vertex).is_locked = rng.below(8) == 0 }
  panel
}

pub fn vertex_at(panel: Panel, x: F64, y: F64) -> VertexId {
  vertices = panel.vertices()
  vertices.first_where(vertex => panel.vertex(vertex).at == vec3(x, y, 0.0))
    else panic("no vertex is there")
}

pub fn area_of(panel: Panel, material: Int) -> F64 {
  var total = 0.0
  for face in panel.faces() {
    corners = panel.corners(face).map(corner => panel.vertex(corner).at)
    if panel.face(face) == material {
      total += (corners[1] - corners[0]).cross(corners[2] - corners[0]).length() / 2.0
    }
  }

  total
}

// Where the vertices are, as they're seen from above.
pub fn spots(panel: Panel) -> List<(F64, F64)> {
  panel.to_polygons().vertices.map(node => (node.at.x, node.at.y)).sorted_by(spot => spot)
}

pub fn is_seam(edge: Strand, left: Int, right: Int) -> Bool { edge.is_marked or left != right }
pub fn is_locked(node: Node) -> Bool { node.is_locked }

pub fn decimate(edit panel: Panel, target: Int, pin_boundary: Bool = false) -> Decimation {
  panel.decimate(target, position, move_to, blend(), pin_boundary, is_seam, is_locked)
}

pub fn decimate_within(
  edit panel: Panel,
  tolerance: F64,
  target: Int,
  pin_boundary: Bool = false,
) -> MeasuredDecimation {
  panel.decimate_within(
    tolerance,
    target,
    position,
    move_to,
    blend(),
    pin_boundary,
    is_seam,
    is_locked,
  )
}
