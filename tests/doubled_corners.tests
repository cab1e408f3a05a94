// Decimation of boundaries whose corners have several vertices in one place.
import halfedge { from_polygons }
import math
import random
import vectors { vec3 }
import ./samples
import ./solids { Solid, areas_from_above, decimate, linear, points_of }

test "a square keeps a corner that has three vertices" {
  added = [vec3(1.5, 0.0, 0.0), vec3(2.0, 0.0, 0.0), vec3(2.0, 0.0, 0.0), vec3(2.0, 0.5, 0.0)]
  triangles = samples.halved(samples.grid(2, 2)).filter(corners => corners != [1, 2, 5])
  knot: List<List<Int>> = [
    [1, 9, 5],
    [9, 10, 5],
    [10, 12, 5],
    [10, 11, 12],
    [12, 2, 5],
    [11, 2, 12],
  ]
  var mesh = from_polygons(solids.sheet_points(2) + added, triangles + knot)
  expect decimate(edit mesh, 6) == :reached_target
  expect (math.sum(areas_from_above(mesh)) - 4.0).abs() < 1e-12
  expect points_of(mesh).has(vec3(2.0, 0.0, 0.0))
}

// A flat square whose edges have been split over and over near two of its corners, half of the time
// at the given fraction. That leaves several vertices at each, in a knot of triangles with no area.
fn knotted_square(size: Int, fraction: F64, seed: u64) -> Solid {
  var rng = random.new(seed), mesh = solids.sheet(size)
  for _ in 0..rng.below(30) {
    corner = vec3(F64(size * rng.below(2)), 0.0, 0.0)
    near = mesh.vertices().filter(vertex => (mesh.vertex(vertex) - corner).length() < 0.01)
    edges = mesh.outgoing(near[rng.below(near.size)])
    split_at = if rng.below(2) == 0 { fraction } else { 0.5 }
    _ = mesh.split_edge(edges[rng.below(edges.size)], split_at, linear())
  }

  mesh
}

fn perimeter(mesh: Solid) -> F64 {
  math.sum(mesh.boundary_loops()[0].map(side => {
    (mesh.vertex(mesh.target(side)) - mesh.vertex(mesh.origin(side))).length()
  }))
}

// The seeds are fixed, since at a lower target or about once in 10,000 tries, a knot blocks every
// collapse that's free. That happens to corners with one vertex too, and NOTES.md allows it.
test "a square keeps its outline, however many vertices its corners have" {
  (fraction, size) = (each(0.0, 1e-15, 1e-9, 1e-5), each(2, 3))
  for seed in u64(0)..300 {
    var mesh = knotted_square(size, fraction, seed)
    expect decimate(edit mesh, 8) == :reached_target
    expect (math.sum(areas_from_above(mesh)) - F64(size * size)).abs() < 1e-3
    expect (perimeter(mesh) - F64(4 * size)).abs() < 1e-3
  }
}
