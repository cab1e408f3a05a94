import halfedge { MeasuredDecimation, from_polygons }
import vectors { vec3 }
import ./distances
import ./panels { Panel, area_of, decimate_within, painted, spots, vertex_at }
import ./samples { Sample }
import ./seam_checks { expect_kept }
import ./solids

test "two materials on a flat grid stop at two triangles each, or three with a locked vertex" {
  var panel = painted(solids.sheet(4), at => Int(at.x < 2.0))
  (locks, vertex) = (each(false, true), vertex_at(panel, 2.0, 1.0))
  panel.vertex(vertex).is_locked = locks
  before = copy panel
  expect decimate_within(edit panel, 0.000001, 0).outcome == :stopped_short
  expect panel.face_count() == if locks { 6 } else { 4 }
  expect spots(panel).filter(spot => not locks or spot != (2.0, 1.0))
    == [(0.0, 0.0), (0.0, 4.0), (2.0, 0.0), (2.0, 4.0), (4.0, 0.0), (4.0, 4.0)]
  expect area_of(panel, 0) == 8.0 and area_of(panel, 1) == 8.0
  if locks { expect panel.vertex(vertex) == before.vertex(vertex) }
}

test "two marked edges in a line become one of them" {
  var panel = painted(solids.sheet(4), _ => 0)
  (left, middle, right) =
    (vertex_at(panel, 1.0, 2.0), vertex_at(panel, 2.0, 2.0), vertex_at(panel, 3.0, 2.0))
  marked = [left, right].filter_map(end => panel.halfedge_between(middle, end)?.edge())
  for edge in marked { panel.edge(edge).is_marked = true }
  blend = panels.blend()
  by_default = halfedge.Blend { mix_vertices: blend.mix_vertices, new_edge: blend.new_edge }
  measured = panel.decimate_within(
    0.000001,
    0,
    panels.position,
    panels.move_to,
    by_default,
    is_seam: panels.is_seam,
  )
  expect measured.outcome == :stopped_short and area_of(panel, 0) == 16.0
  joining = panel.halfedge_between(left, right) else panic("the seam is broken")
  expect panel.edges().filter(edge => panel.edge(edge).is_marked) == [joining.edge()]
  expect marked.has(joining.edge())
}

fn tent(scale: F64) -> Panel {
  points = [
    vec3(-1.0, -1.0, 0.0),
    vec3(1.0, -1.0, 0.0),
    vec3(1.0, 1.0, 0.0),
    vec3(-1.0, 1.0, 0.0),
    vec3(0.0, 0.0, 0.1),
  ]
  painted(
    from_polygons(points.map(at => at * scale), [[0, 1, 4], [1, 2, 4], [2, 3, 4], [3, 0, 4]]),
    _ => 0,
  )
}

test "a tent keeps its top if the tolerance is less than its height, at any scale" {
  scale = each(1.0, 1000.0, 1e-300, 1e300)
  var panel = tent(scale)
  expect decimate_within(edit panel, 0.09 * scale, 2, pin_boundary: true)
    == MeasuredDecimation { outcome: :stopped_short, error: 0.0 }
  expect panel.to_polygons() == tent(scale).to_polygons()
}

test "a tent loses its top if the tolerance is more, and the error is its height" {
  scale = each(1.0, 1000.0, 1e-300, 1e300)
  var panel = tent(scale)
  measured = decimate_within(edit panel, each(0.11, F64.infinity()) * scale, 2, pin_boundary: true)
  expect measured.outcome == :reached_target and 0.1 * scale <= measured.error <= 0.100001 * scale
}

test "a tolerance that's negative or not a number is refused, even if the target is met" {
  var panel = tent(1.0)
  tolerance = each(-1.0, F64.nan(), -F64.infinity())
  expect decimate_within(
    edit panel,
    tolerance,
    each(2, 4),
    pin_boundary: true,
  ) fails :invalid_tolerance
  expect panel.to_polygons() == tent(1.0).to_polygons()
}

test "other polygons and positions that aren't finite are refused with a tolerance too" {
  var cube = painted(solids.cube(), _ => 0), panel = tent(1.0)
  expect decimate_within(edit cube, 1.0, 6) fails :not_all_triangles
  panel.vertex(panel.vertices()[4]).at.z = F64.nan()
  expect decimate_within(edit panel, 1.0, 4) fails :position_not_finite
}

// The error has to be within the tolerance, and be the greatest distance but for rounding.
fn expect_measured(before: Panel, after: Panel, error: F64, tolerance: F64) {
  expect error <= tolerance
  expect (error - distances.greatest(before, after)).abs() < 1e-11
}

const tolerances = [0.0, 0.003, 0.01, 0.03, 0.1, 0.3, F64.infinity()]

type Layout = scattered | flattened | on_a_line | at_one_point

test "the error is the greatest distance, and is within the tolerance, on any surface" (
  sample: Sample,
  layout: Layout,
  pins: Bool,
  seed: u64,
) {
  var panel = panels.at_random(sample, seed)
  for vertex in panel.vertices() {
    edit at = panel.vertex(vertex).at
    match layout {
      :scattered => {}
      :flattened => at.z = 0.0
      :on_a_line => at = vec3(0.3, 0.7, 0.1) * at.x
      :at_one_point => at = vec3(0.0, 0.0, 0.0)
    }
  }

  // Each call measures afresh from the mesh that the last one left.
  for tolerance in tolerances[Int(seed % 7)..] {
    before = copy panel
    measured = decimate_within(edit panel, tolerance, 0, pins)
    expect_kept(before, panel)
    expect_measured(before, panel, measured.error, tolerance)
  }
}

test "an infinite tolerance gives the same mesh as none" (
  sample: Sample,
  pins: Bool,
  target: u8,
  seed: u64,
) {
  var measured = panels.at_random(sample, seed), plain = panels.at_random(sample, seed)
  outcome = decimate_within(edit measured, F64.infinity(), target / 4, pins).outcome
  expect outcome == panels.decimate(edit plain, target / 4, pins)
  expect measured.to_polygons() == plain.to_polygons()
}

test "a seam vertex is measured to its own seam, and not to one that's nearer" {
  // Thin, wavy stripes on a flat tile.
  flat = solids.tile(24, (_, _) => 0.0)
  before = painted(flat, at => (at.y * 8.0 + (at.x * 9.0).sin() + 1.0).to_int_clamped(0, 10))
  var panel = copy before
  tolerance = each(0.02, 0.05, 0.1, 0.2, F64.infinity())
  measured = decimate_within(edit panel, tolerance, 0)
  expect_measured(before, panel, measured.error, tolerance)
}

test "a tolerance of zero removes just what changes nothing" {
  var cube = painted(solids.gridded_cube(6), _ => 0)
  expect decimate_within(edit cube, 0.0, 0).error == 0.0 and cube.face_count() == 12

  slope = each(0.0, 1.0, 0.3)
  var panel = painted(solids.tile(20, (x, y) => slope * (x + 2.0 * y)), at => Int(at.x < 0.5))
  expect decimate_within(edit panel, 0.0, 0).error == 0.0
  expect panel.face_count() == 4
}

test "the tolerance holds where move_to puts a vertex, even if that isn't where it was asked to" {
  before = painted(solids.torus(24, 12), _ => 0)
  var panel = copy before
  measured = panel.decimate_within(0.15, 0, panels.position, (edit node, at) => {
    node.at = at.map(x => (x * 4.0).round() / 4.0)
  }, panels.blend())

  expect panel.face_count() < before.face_count()
  expect_measured(before, panel, measured.error, 0.15)
}

test "one vertex that's very far away doesn't loosen the tolerance for the others" {
  var before = painted(solids.tile(8, (x, y) => 0.2 * (9.0 * x).sin() * y), _ => 0)
  before.vertex(before.vertices()[8]).at.x = 1e20
  var panel = copy before
  measured = decimate_within(edit panel, 0.02, 0)
  expect panel.face_count() < before.face_count()
  expect_measured(before, panel, measured.error, 0.02)
}

fn terrain() -> Panel {
  painted(solids.tile(100, (x, y) => 0.05 * (9.0 * x).sin() * (7.0 * y).cos()), _ => 0)
}

test "a pinned terrain tile keeps its hills" {
  set_time_limit(120s)
  var panel = terrain()
  measured = decimate_within(edit panel, 0.002, 200, pin_boundary: true)
  expect measured.outcome == :stopped_short and panel.face_count() <= 2_000
  expect_measured(terrain(), panel, measured.error, 0.002)
}

test "an infinite tolerance measures a terrain tile" {
  set_time_limit(120s)
  var panel = terrain()
  measured = decimate_within(edit panel, F64.infinity(), 1_000, pin_boundary: true)
  greatest = distances.greatest(terrain(), panel)
  expect measured.outcome == :reached_target and greatest <= measured.error <= 1.000001 * greatest
}

test "a loose tolerance keeps a thin ribbon's ends" {
  set_time_limit(120s)
  points = solids.grid_points(25_000, 4)
    .map(at => vec3(at.x, at.y + 20.0 * (at.x / 100.0).sin(), 3.0 * (at.x / 300.0).sin()))
  var mesh = from_polygons(points, samples.halved(samples.grid(25_000, 4)))
  expect solids.decimate(edit mesh, 100, tolerance: 50.0) == :reached_target
  left = solids.points_of(mesh)
  expect left.any(at => at.x <= 50.0) and left.any(at => at.x >= 24_950.0)
}
