// Decimation of meshes that have a few huge coordinates, as height maps do where data is missing.
import halfedge { FaceId, Point }
import random { Rng }
import vectors { vec3 }
import ./distances
import ./panels { Panel, decimate_within, painted, vertex_at }
import ./samples { Sample }
import ./solids
import ./turns

// The slow search can't measure beside a huge coordinate. So those are scaled down to about ten
// million cells, which moves the surface near the other vertices by less than this.
const margin = 1e-3

// The result is measured in cells.
fn drawn_in(panel: Panel, cell: F64, far: F64) -> Panel {
  var near = copy panel
  for vertex in near.vertices() {
    edit at = near.vertex(vertex).at
    at = at.map(x => if x.abs() > 1e7 * cell { x / far * 1e7 } else { x / cell })
  }

  near
}

test "a sheet keeps its peak and its corners beside one huge height" {
  var before = painted(solids.sheet(20), _ => 0)
  (peak, corner) = (vertex_at(before, 10.0, 10.0), vertex_at(before, 0.0, 0.0))
  before.vertex(peak).at.z = 5.0
  far = each(1e300, 1e162, F64.max_value(), 3.4e38)
  before.vertex(corner).at.z = -far
  var panel = copy before
  error = decimate_within(edit panel, 0.01, 0).error
  expect distances.greatest(drawn_in(before, 1.0, far), drawn_in(panel, 1.0, far)) <= error + margin
  expect error <= 0.01 and panel.face_count() <= 20
  expect panel.to_polygons().vertices.any(node => node.at == vec3(0.0, 0.0, -far))
  expect panel.to_polygons().vertices
    .any(node => (node.at - vec3(10.0, 10.0, 5.0)).length() <= 0.01)
}

test "a whole patch of missing heights keeps its own outline" {
  var before = painted(solids.sheet(12), _ => 0)
  far = each(3.4e38, F64.max_value())
  for vertex in before.vertices() {
    edit at = before.vertex(vertex).at
    if (at - vec3(4.0, 5.0, 0.0)).length() < 5.5 { at.z = -far }
  }

  var panel = copy before
  error = decimate_within(edit panel, 0.01, 0).error
  expect distances.greatest(drawn_in(before, 1.0, far), drawn_in(panel, 1.0, far)) <= error + margin
  expect error <= 0.01 and panel.face_count() < before.face_count() / 2
}

// A rough sheet, some of whose vertices are far off. They're mostly above or below it.
fn sheet_with_far_vertices(edit rng: Rng, cell: F64, far: F64) -> Panel {
  var panel = painted(solids.sheet(6), _ => 0)
  roughness = [0.0, 0.1, 2.0][rng.below(3)]
  (vertices, rarity) = (panel.vertices(), 2 + rng.below(30))
  chosen = vertices[rng.below(vertices.size)]
  for vertex in vertices {
    edit at = panel.vertex(vertex).at
    at = vec3(at.x, at.y, if rng.below(3) == 0 { roughness * rng.float() } else { 0.0 }) * cell
    if vertex == chosen and rng.below(4) == 0 {
      at = vec3(rng.float(), rng.float(), 1.0) * far
    } else if vertex == chosen or rng.below(rarity) == 0 {
      at.z = if rng.below(4) == 0 { far } else { -far }
    }
  }

  panel
}

const cells = [1.0, 1e-43, 1e-300, 1e15]
const fars = [3.4e38, 1e100, 1e162, 1e300, F64.max_value()]

test "the tolerance holds and the error is true, however far off some vertices are" (seed: u64) {
  var rng = random.new(seed)
  (cell, far) = (cells[rng.below(cells.size)], fars[rng.below(fars.size)])
  before = sheet_with_far_vertices(edit rng, cell, far)
  tolerance = [0.0, 0.01, 0.3, 3.0, F64.infinity()][rng.below(5)] * cell
  var panel = copy before
  error = decimate_within(edit panel, tolerance, rng.below(60)).error
  expect error <= tolerance

  // A far vertex's own distance may be lost in the rounding of its coordinates.
  greatest =
    distances.greatest(drawn_in(before, cell, far), drawn_in(panel, cell, far), reach: 100.0)
  expect greatest <= error / cell + margin
}

test "no collapse turns a triangle far or squashes it, however far off some vertices are" (
  seed: u64,
) {
  var rng = random.new(seed)
  (cell, far) = (cells[rng.below(cells.size)], fars[rng.below(fars.size)])
  cosines = turns.cosines(
    sheet_with_far_vertices(edit rng, cell, far),
    (edit panel, target) => panels.decimate(edit panel, target),
    (panel, face) => near_normal(panel, face, cell),
  )
  expect cosines.all(cosine => cosine > 0.199)
}

// This is none for a line, or for a triangle that has a far corner and so is as good as one.
fn near_normal(panel: Panel, face: FaceId, cell: F64) -> Point? {
  corners = panel.corners(face).map(corner => panel.vertex(corner).at / cell)
  if corners.any(corner => corner.max_abs_component() > 1e5) { return none }
  (corners[1] - corners[0]).cross(corners[2] - corners[0]).normalize()
}

type Spread = near_overflow | near_underflow | each_vertex_apart | each_coordinate_apart

test "any finite coordinates are accepted, and an infinite tolerance still changes nothing" (
  sample: Sample,
  spread: Spread,
  seed: u64,
) {
  var rng = random.new(seed), plain = panels.at_random(sample, seed)
  for vertex in plain.vertices() {
    edit at = plain.vertex(vertex).at
    at = match spread {
      :near_overflow => (at * 100.0).map(x => x.sin()) * F64.max_value()
      :near_underflow => at * 1e-322
      :each_vertex_apart => at * F64(10).powi(rng.below(600) - 300)
      :each_coordinate_apart => (at - 0.5).map(x => x * F64(10).powi(rng.below(600) - 300))
    }
  }

  var limited = copy plain, measured = copy plain
  tolerance = [0.0, 5e-324, 1e-300, 1.0, 1e100, F64.max_value()][rng.below(6)]
  expect 0.0 <= decimate_within(edit limited, tolerance, 0).error <= tolerance
  expect decimate_within(edit measured, F64.infinity(), 0).outcome == panels.decimate(edit plain, 0)
  expect measured.to_polygons() == plain.to_polygons()
}
