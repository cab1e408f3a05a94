import halfedge { MeasuredDecimation, from_polygons }
import vectors { vec3 }
import ./panels { Panel, area_of, decimate_within, painted, spots, vertex_at }
import ./solids

test "two materials on a flat grid stop at two triangles each, or three with a locked vertex" {
  var panel = painted(solids.sheet(4), at => Int(at.x < 2.0))
  (locks, vertex) = (each(false, true), vertex_at(panel, 2.0, 1.0))
  panel.vertex(vertex).is_locked = locks
  before = copy panel
  expect decimate_within(edit panel, 0.000001, 0).outcome == :stopped_short
  expect panel.face_count() == if locks { 6 } else { 4 }
  expect spots(panel).filter(spot => not locks or spot != (2.0, 1.0))
    == [(0.0, 0.0), (0.0, 4.0), (2.0, 0.0), (2.0, 4.0), (4.0, 0.0), (4.0, 4.0)]
  expect area_of(panel, 0) == 8.0 and area_of(panel, 1) == 8.0
  if locks { expect panel.vertex(vertex) == before.vertex(vertex) }
}

test "two marked edges in a line become one of them" {
  var panel = painted(solids.sheet(4), _ => 0)
  (left, middle, right) =
    (vertex_at(panel, 1.0, 2.0), vertex_at(panel, 2.0, 2.0), vertex_at(panel, 3.0, 2.0))
  marked = [left, right].filter_map(end => panel.halfedge_between(middle, end)?.edge())
  for edge in marked { panel.edge(edge).is_marked = true }
  blend = panels.blend()
  by_default = halfedge.Blend { mix_vertices: blend.mix_vertices, new_edge: blend.new_edge }
  measured = panel.decimate_within(
    0.000001,
    0,
    panels.position,
    panels.move_to,
    by_default,
    is_seam: panels.is_seam,
  )
  expect measured.outcome == :stopped_short and area_of(panel, 0) == 16.0
  joining = panel.halfedge_between(left, right) else panic("the seam is broken")
  expect panel.edges().filter(edge => panel.edge(edge).is_marked) == [joining.edge()]
  expect marked.has(joining.edge())
}

fn tent(scale: F64) -> Panel {
  points = [
    vec3(-1.0, -1.0, 0.0),
    vec3(1.0, -1.0, 0.0),
    vec3(1.0, 1.0, 0.0),
    vec3(-1.0, 1.0, 0.0),
    vec3(0.0, 0.0, 0.1),
  ]
  painted(
    from_polygons(points.map(at => at * scale), [[0, 1, 4], [1, 2, 4], [2, 3, 4], [3, 0, 4]]),
    _ => 0,
  )
}

test "a tent keeps its top if the tolerance is less than its height, at any scale" {
  scale = each(1.0, 1000.0, 1e-300, 1e300)
  var panel = tent(scale)
  expect decimate_within(edit panel, 0.09 * scale, 2, pin_boundary: true)
    == MeasuredDecimation { outcome: :stopped_short, error: 0.0 }
  expect panel.to_polygons() == tent(scale).to_polygons()
}

test "a tent loses its top if the tolerance is more, and the error is its height" {
  scale = each(1.0, 1000.0, 1e-300, 1e300)
  var panel = tent(scale)
  measured = decimate_within(edit panel, each(0.11, F64.infinity()) * scale, 2, pin_boundary: true)
  expect measured.outcome == :reached_target and 0.1 * scale <= measured.error <= 0.100001 * scale
}

test "a tolerance that's negative or not a number is refused, even if the target is met" {
  var panel = tent(1.0)
  tolerance = each(-1.0, F64.nan(), -F64.infinity())
  expect decimate_within(
    edit panel,
    tolerance,
    each(2, 4),
    pin_boundary: true,
  ) fails :invalid_tolerance
  expect panel.to_polygons() == tent(1.0).to_polygons()
}

test "other polygons and positions that aren't finite are refused with a tolerance too" {
  var cube = painted(solids.cube(), _ => 0), panel = tent(1.0)
  expect decimate_within(edit cube, 1.0, 6) fails :not_all_triangles
  panel.vertex(panel.vertices()[4]).at.z = F64.nan()
  expect decimate_within(edit panel, 1.0, 4) fails :position_not_finite
}
