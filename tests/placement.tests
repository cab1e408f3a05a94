// Decimation with a move_to that doesn't put a vertex where it was asked to.
import halfedge { Point }
import math
import random
import vectors { vec3 }
import ./samples { Sample }
import ./solids { Solid, areas_from_above, decimate, normal_of, points_of, smoothed }
import ./turns

fn snap(edit vertex: Point, at: Point) { vertex = at.map(x => x.round()) }

test "snapping to a grid turns no triangle over, and leaves no lines" {
  (size, target) = each((22, 432), (10, 100))
  var mesh = solids.sheet(size)
  expect decimate(edit mesh, target, tolerance: each(none, 0.0), move_to: snap) == :reached_target
  areas = areas_from_above(mesh)
  expect areas.all(area => area > 0.0) and math.sum(areas) == F64(size * size)
}

type Placement = snapped | left_as_mixed | shifted | scattered | far_away | not_finite

// This keeps a vertex of a level sheet level. The last two only go astray for some positions.
fn Placement.move_to(self, step: F64, edit vertex: Point, at: Point) {
  var rng = random.new(at.x.bits() ^ at.y.bits())
  vertex = match self {
    :snapped => at.map(x => (x / step).round() * step)
    :left_as_mixed => vertex
    :shifted => at + vec3(step, 0.0, 0.0)
    :scattered => at + vec3(rng.float() - 0.5, rng.float() - 0.5, 0.0) * step
    :far_away => if rng.below(3) == 0 { at * F64(10).powi(rng.below(300)) } else { at }
    :not_finite => if rng.below(3) == 0 { at / 0.0 } else { at }
  }
}

const tolerances: [F64?; 4] = [none, 0.0, 0.3, F64.infinity()]

test "every triangle of a level sheet faces up, wherever its vertices are put" (
  placement: Placement,
  seed: u64,
) {
  var rng = random.new(seed), mesh = solids.sheet(4 + rng.below(9))
  step = [0.3, 0.5, 1.0, 2.0][rng.below(4)]
  _ = decimate(
    edit mesh,
    rng.below(mesh.face_count()),
    tolerance: tolerances[rng.below(4)],
    move_to: (edit vertex, at) => placement.move_to(step, edit vertex, at),
  )
  expect points_of(mesh).all(point => point.is_finite())
  expect areas_from_above(mesh).all(area => area > 1e-9)
}

test "no collapse turns a triangle far or squashes it, wherever its vertex is put" (
  sample: Sample,
  placement: Placement,
  seed: u64,
) {
  cosines = turns.cosines(
    smoothed(sample, seed),
    (edit mesh, target) => {
      decimate(
        edit mesh,
        target,
        tolerance: tolerances[Int(seed % 4)],
        move_to: (edit vertex, at) => placement.move_to(0.125, edit vertex, at),
      )
    },
    (mesh, face) => normal_of(mesh, face),
  )

  // That's about 78 degrees. A line's normal is zero, so it gives 0.
  expect cosines.all(cosine => cosine > 0.199)
}

test "an infinite tolerance gives the same mesh as none, wherever vertices are put" (
  sample: Sample,
  placement: Placement,
  seed: u64,
) {
  var plain = smoothed(sample, seed)
  var measured = copy plain
  _ = decimate(
    edit plain,
    0,
    move_to: (edit vertex, at) => placement.move_to(0.125, edit vertex, at),
  )
  _ = decimate(
    edit measured,
    0,
    tolerance: F64.infinity(),
    move_to: (edit vertex, at) => placement.move_to(0.125, edit vertex, at),
  )
  expect measured.to_polygons() == plain.to_polygons()
}
