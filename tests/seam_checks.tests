// Checks the rules for seams and locks slowly and plainly, through the walks that any user has.
import halfedge { EdgeId, FaceId, HalfedgeId, VertexId }
import ./checks { expect_sound }
import ./model
import ./panels { Panel }

pub fn seam_edges(panel: Panel) -> Set<EdgeId> {
  Set.of(panel.edges().filter(edge => {
    left = panel.face_of(edge.halfedge()) else return false
    right = panel.face_of(edge.halfedge().twin()) else return false
    panels.is_seam(panel.edge(edge), panel.face(left), panel.face(right))
  }))
}

fn is_junction(panel: Panel, edges: Set<EdgeId>, vertex: VertexId) -> Bool {
  count = panel.outgoing(vertex).count(side => edges.has(side.edge()))
  count == 1 or count >= 3 or (count > 0 and panel.is_boundary_vertex(vertex))
}

// Each seam's half-edges in order, from junction to junction or around a ring.
pub fn seams(panel: Panel) -> List<List<HalfedgeId>> {
  edges = seam_edges(panel)
  halves = edges.keys().flat_map(edge => [edge.halfedge(), edge.halfedge().twin()].list())
  var found = List<List<HalfedgeId>>(), seen = Set<EdgeId>()
  for start in halves.filter(side => is_junction(panel, edges, panel.origin(side))) + halves {
    var seam = List<HalfedgeId>(), side = start
    while not seen.has(side.edge()) {
      seen.add(side.edge())
      seam.push(side)
      if is_junction(panel, edges, panel.target(side)) { break }
      side = panel.outgoing(panel.target(side))
        .filter(next => edges.has(next.edge()) and next != side.twin())[0]
    }

    if not seam.is_empty() { found.push(seam) }
  }

  found
}

// The faces that can be reached from one without crossing any of some edges.
fn region_of(panel: Panel, edges: Set<EdgeId>, start: FaceId) -> Set<FaceId> {
  var region = Set<FaceId>(), waiting: List<FaceId> = [start]
  while waiting.pop() is some(face) {
    if region.has(face) { continue }
    region.add(face)
    for side in panel.sides(face) {
      if not edges.has(side.edge()) and panel.face_of(side.twin()) is some(next) {
        waiting.push(next)
      }
    }
  }

  region
}

// A seam's vertices that stay are unchanged, and are joined in order by just its edges that stay.
fn expect_seam_kept(before: Panel, after: Panel, seam: [HalfedgeId]) {
  var stops = seam.map(side => before.origin(side)).filter(vertex => after.has_vertex(vertex))
  (start, end) = (before.origin(seam[0]), before.target(seam[seam.size - 1]))
  expect stops.size >= if start == end { 3 } else { 1 }
  stops.push(if start == end { stops[0] } else { end })
  for vertex in stops {
    expect after.vertex(vertex) == before.vertex(vertex)
    expect after.is_boundary_vertex(vertex) == before.is_boundary_vertex(vertex)
  }

  // A ring may have lost the vertex that it was listed from.
  first = seam.find_where(side => before.origin(side) == stops[0]) else panic("that's on the seam")
  sides = (seam[first..] + seam[..first]).filter(side => after.has_edge(side.edge()))
  expect sides.size == stops.size - 1
  for at, side in sides {
    expect after.origin(side) == stops[at] and after.target(side) == stops[at + 1]
    expect not after.is_boundary_edge(side.edge())
    expect after.edge(side.edge()).originals.starts_with(before.edge(side.edge()).originals)
  }
}

pub fn expect_kept(before: Panel, after: Panel) {
  expect_sound(after)
  expect model.shape(after.to_polygons().polygons) == model.shape(before.to_polygons().polygons)

  edges = seam_edges(before)
  for vertex in before.vertices() {
    if before.vertex(vertex).is_locked or is_junction(before, edges, vertex) {
      expect after.vertex(vertex) == before.vertex(vertex)
    }
  }

  for seam in seams(before) { expect_seam_kept(before, after, seam) }

  var seen = Set<FaceId>()
  for face in before.faces() {
    if seen.has(face) { continue }
    region = region_of(before, edges, face)
    seen.add_all(region)
    left = region.keys().filter(member => after.has_face(member))
    expect not left.is_empty() and region_of(after, edges, left[0]) == Set.of(left)
  }
}
