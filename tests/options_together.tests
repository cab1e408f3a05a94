// Decimation's older rules, with seams, locks and a tolerance all given too.
import random
import ./distances
import ./panels { decimate_within, painted }
import ./samples { Sample }
import ./seam_checks { expect_kept }
import ./solids

const tolerances = [0.0, 0.01, 0.1, F64.infinity()]

test "a pinned boundary stays as it was with every option" (sample: Sample, seed: u64) {
  before = panels.at_random(sample, seed)
  var panel = copy before
  _ = decimate_within(edit panel, tolerances[Int(seed % 4)], 0, pin_boundary: true)
  for rim in before.boundary_loops() {
    for side in rim {
      (origin, target) = (before.origin(side), before.target(side))
      expect panel.vertex(origin) == before.vertex(origin)
      expect panel.halfedge_between(origin, target) is some(kept) and panel.face_of(kept) is none
    }
  }
}

test "no triangle of a flat panel is turned over with every option" (pins: Bool, seed: u64) {
  var rng = random.new(seed)
  (across, up) = (20.0 * rng.float(), 20.0 * rng.float())
  flat = solids.tile(10, (_, _) => 0.0)
  var panel = painted(flat, at => Int((at.x * across).sin() * (at.y * up).cos() > 0.3))
  for vertex in panel.vertices() { panel.vertex(vertex).is_locked = rng.below(20) == 0 }
  _ = decimate_within(edit panel, tolerances[Int(seed % 4)], 0, pins)
  expect panel.face_count() < flat.face_count()
  for face in panel.faces() {
    corners = panel.corners(face).map(corner => panel.vertex(corner).at)
    expect (corners[1] - corners[0]).cross(corners[2] - corners[0]).z > 0.0
  }
}

test "every option holds on what's left once faces are removed" (
  sample: Sample,
  pins: Bool,
  seed: u64,
) {
  var before = panels.at_random(sample, seed), rng = random.new(seed)
  for face in before.faces() {
    if rng.below(3) == 0 {
      _ = before.remove_face(face) catch :would_pinch_boundary {}
    }
  }

  tolerance = tolerances[Int(seed % 4)]
  var panel = copy before
  measured = decimate_within(edit panel, tolerance, 0, pins)
  expect_kept(before, panel)
  expect measured.error <= tolerance
  expect (measured.error - distances.greatest(before, panel)).abs() < 1e-11
}
