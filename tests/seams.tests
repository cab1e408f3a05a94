import halfedge { HalfedgeId, Point, VertexId }
import vectors { vec3 }
import ./panels { Panel, area_of, blend, decimate, move_to, painted, position, spots, vertex_at }
import ./samples { Sample }
import ./seam_checks { expect_kept, seams }
import ./solids

test "every seam and region is kept, on any surface" (sample: Sample, pins: Bool, seed: u64) {
  var panel = panels.at_random(sample, seed)
  for target in [panel.face_count() * 3 / 4, 0] {
    before = copy panel
    _ = decimate(edit panel, target, pins)
    expect_kept(before, panel)
  }
}

test "a ring comes down to three edges, and stays off the boundary" {
  before = painted(solids.sheet(6), at => Int(2.0 < at.x < 4.0 and 2.0 < at.y < 4.0))
  var panel = copy before
  expect decimate(edit panel, 0) == :stopped_short
  expect_kept(before, panel)
  expect seams(panel).map(seam => seam.size) == [3]
}

test "a region of one triangle is kept, in a corner or in the middle" {
  (x, y) = each((3.0, 0.0), (2.0, 2.0))
  before = painted(solids.sheet(4), at => Int(0.0 < at.y - y < at.x - x < 1.0))
  var panel = copy before
  expect decimate(edit panel, 0) == :stopped_short
  expect_kept(before, panel)
  expect panel.to_polygons().faces.count(material => material == 1) == 1
}

test "an edge is a seam edge whichever order its faces have to be in" {
  before = painted(solids.sheet(6), at => Int(2.0 < at.x < 4.0 and 2.0 < at.y < 4.0))
  var panel = copy before
  _ = panel.decimate(0, position, move_to, blend(), is_seam: (_, left, right) => left < right)
  expect_kept(before, panel)
}

test "an edge doesn't become a seam edge by the data that it gets during the call" {
  var panel = painted(solids.sheet(4), _ => 0)
  outcome =
    panel.decimate(1, position, move_to, blend(), is_seam: (edge, _, _) => edge.originals.size > 1)
  expect outcome == :reached_target
}

fn decal(size: Int, radius: F64) -> Panel {
  painted(
    solids.tile(size, (_, _) => 0.0),
    at => Int((at - vec3(0.5, 0.5, 0.0)).length() <= radius),
  )
}

// The vertices where seams turn, or else those where they run straight on.
fn seam_vertices(panel: Panel, turning: Bool) -> List<VertexId> {
  var found = List<VertexId>()
  for seam in seams(panel) {
    for at, side in seam {
      next = seam[(at + 1) % seam.size]
      if panel.target(side) != panel.origin(next) { continue }
      turns = along(panel, side).cross(along(panel, next)).length() > 1e-9
      if turns == turning { found.push(panel.target(side)) }
    }
  }

  found
}

fn along(panel: Panel, side: HalfedgeId) -> Point {
  panel.vertex(panel.target(side)).at - panel.vertex(panel.origin(side)).at
}

fn corners_of(panel: Panel) -> List<VertexId> { seam_vertices(panel, true) }

test "a round decal keeps its outline at 200 of 3,200 triangles" {
  before = decal(40, 0.25)
  expect before.to_polygons().faces.sum() == 632 and corners_of(before).size == 42
  var panel = copy before
  expect decimate(edit panel, 200) == :reached_target
  expect (area_of(panel, 1) - 0.1975).abs() < 1e-12
  expect corners_of(before).all(corner => panel.vertex(corner) == before.vertex(corner))
}

test "a round decal is still one region inside a ring when nothing more is allowed" {
  before = decal(40, 0.25)
  var panel = copy before
  expect decimate(edit panel, 0) == :stopped_short
  expect_kept(before, panel)
}

test "straight runs thin out before any corner is cut" {
  // In the last, a straight run's collapse is turned down until one of its neighbors has moved.
  (size, waves) = each((12, 8.0), (17, 14.0), (24, 6.0), (60, 10.0))
  flat = solids.tile(size, (_, _) => 0.0)
  before = painted(flat, at => Int((at.x * waves).sin() * (at.y * F64(size) / 3.0).cos() > 0.3))
  corners = corners_of(before)

  // This finds the lowest target that keeps every corner.
  var low = 0, high = before.face_count(), thinnest = copy before
  while high - low > 1 {
    target = (low + high) / 2
    var panel = copy before
    _ = decimate(edit panel, target)
    if corners.all(corner => panel.has_vertex(corner)) {
      (high, thinnest) = (target, panel)
    } else {
      low = target
    }
  }

  expect seam_vertices(thinnest, false) == []
}

fn side_of_cube(at: Point) -> Int {
  2 * at.dominant_axis() + Int(at.component(at.dominant_axis()) > 0.0)
}

test "a cube with a material on each side stops at two triangles of each" {
  before = painted(solids.gridded_cube(4), side_of_cube)
  var panel = copy before
  expect before.face_count() == 192 and decimate(edit panel, 0) == :stopped_short
  expect panel.to_polygons().faces.sorted() == [0, 0, 1, 1, 2, 2, 3, 3, 4, 4, 5, 5]
  corners =
    before.vertices().filter(vertex => before.vertex(vertex).at.abs() == vec3(1.0, 1.0, 1.0))
  expect corners.size == 8 and panel.vertices() == corners
  expect corners.all(corner => panel.vertex(corner) == before.vertex(corner))
}

fn plain_strand(_material: Int) -> panels.Strand { panels.Strand { originals: [] } }

test "a corner that has two vertices outlasts the straight runs" {
  var panel = painted(solids.sheet(8), at => Int(2.0 < at.x < 6.0 and 2.0 < at.y < 6.0))
  splitting = halfedge.Blend { ..blend(), new_edge: plain_strand }
  (x, y) = each((3.0, 2.0), (2.0, 3.0))
  corner = vertex_at(panel, 2.0, 2.0)

  // The corner's neighbors can't merge into it, so only it can move.
  for neighbor in [vertex_at(panel, 3.0, 2.0), vertex_at(panel, 2.0, 3.0)] {
    panel.vertex(neighbor).is_locked = true
  }

  side = panel.halfedge_between(corner, vertex_at(panel, x, y)) else panic("they're neighbors")
  double = panel.split_edge(side, each(0.0, 1e-9), splitting)

  // The tiny edge can't be collapsed, since its ends have one locked neighbor too many in common.
  tiny = panel.halfedge_between(corner, double) else panic("they're neighbors")
  face = panel.face_of(each(tiny, tiny.twin())) else panic("it's not on the boundary")
  center = panel.split_face_at_center(face, splitting)
  for vertex in panel.neighbors(center) + [center] {
    panel.vertex(vertex).is_locked = vertex != corner and vertex != double
  }

  expect decimate(edit panel, 30) == :reached_target
  expect (area_of(panel, 1) - 16.0).abs() < 1e-6
}
