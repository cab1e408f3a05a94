// Decimation with a move_to that doesn't put a vertex where it was asked to.
import halfedge { Decimation, Point }
import math
import ./solids { Solid, areas_from_above, itself, linear }

// With no tolerance, this calls decimate.
fn decimate(
  edit mesh: Solid,
  target: Int,
  tolerance: F64?,
  move_to: fn(edit Point, Point),
) -> Decimation {
  limit = tolerance else return mesh.decimate(target, itself, move_to, linear())
  mesh.decimate_within(limit, target, itself, move_to, linear()).outcome
}

fn snap(edit vertex: Point, at: Point) { vertex = at.map(x => x.round()) }

test "snapping to a grid turns no triangle over, and leaves no lines" {
  (size, target) = each((22, 432), (10, 100))
  var mesh = solids.sheet(size)
  expect decimate(edit mesh, target, each(none, 0.0), snap) == :reached_target
  areas = areas_from_above(mesh)
  expect areas.all(area => area > 0.0) and math.sum(areas) == F64(size * size)
}
