// Decimation of meshes that have a few huge coordinates, as height maps do where data is missing.
import vectors { vec3 }
import ./distances
import ./panels { Panel, decimate_within, painted, vertex_at }
import ./solids

// The slow search can't measure beside a huge coordinate. So this brings each far vertex in along
// its own direction, which moves the surface near the others by much less than this margin.
const margin = 1e-3

// The result is in units of the size of the mesh's cells.
fn drawn_in(panel: Panel, cell: F64) -> Panel {
  var near = copy panel
  for vertex in near.vertices() {
    edit at = near.vertex(vertex).at
    at = if at.max_abs_component() > 1e7 * cell {
      at / at.max_abs_component() * 1e7
    } else {
      at / cell
    }
  }

  near
}

test "a sheet keeps its peak and its corners beside one huge height" {
  var before = painted(solids.sheet(20), _ => 0)
  (peak, corner) = (vertex_at(before, 10.0, 10.0), vertex_at(before, 0.0, 0.0))
  before.vertex(peak).at.z = 5.0
  before.vertex(corner).at.z = each(-1e300, -1e162, -F64.max_value(), -3.4e38)
  var panel = copy before
  error = decimate_within(edit panel, 0.01, 0).error
  expect distances.greatest(drawn_in(before, 1.0), drawn_in(panel, 1.0)) <= error + margin
  expect error <= 0.01 and panel.face_count() <= 20
  expect panel.to_polygons().vertices
    .any(node => (node.at - vec3(10.0, 10.0, 5.0)).length() <= 0.01)
}
