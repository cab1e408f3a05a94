// Decimation of boundaries whose corners have several vertices in one place.
import halfedge { Decimation, from_polygons }
import math
import vectors { vec3 }
import ./samples
import ./solids { Solid, areas_from_above, itself, linear, points_of }

fn decimate(edit mesh: Solid, target: Int) -> Decimation {
  mesh.decimate(target, itself, (edit vertex, point) => { vertex = point }, linear())
}

test "a square keeps a corner that has three vertices" {
  added = [vec3(1.5, 0.0, 0.0), vec3(2.0, 0.0, 0.0), vec3(2.0, 0.0, 0.0), vec3(2.0, 0.5, 0.0)]
  triangles = samples.halved(samples.grid(2, 2)).filter(corners => corners != [1, 2, 5])
  knot: List<List<Int>> = [
    [1, 9, 5],
    [9, 10, 5],
    [10, 12, 5],
    [10, 11, 12],
    [12, 2, 5],
    [11, 2, 12],
  ]
  var mesh = from_polygons(solids.sheet_points(2) + added, triangles + knot)
  expect decimate(edit mesh, 6) == :reached_target
  expect (math.sum(areas_from_above(mesh)) - 4.0).abs() < 1e-12
  expect points_of(mesh).has(vec3(2.0, 0.0, 0.0))
}
