import ./panels { Panel, area_of, blend, decimate, move_to, painted, position, spots, vertex_at }
import ./samples { Sample }
import ./seam_checks { expect_kept, seams }
import ./solids

test "every seam and region is kept, on any surface" (sample: Sample, pins: Bool, seed: u64) {
  var panel = panels.at_random(sample, seed)
  for target in [panel.face_count() * 3 / 4, 0] {
    before = copy panel
    _ = decimate(edit panel, target, pins)
    expect_kept(before, panel)
  }
}

test "a ring comes down to three edges, and stays off the boundary" {
  before = painted(solids.sheet(6), at => Int(2.0 < at.x < 4.0 and 2.0 < at.y < 4.0))
  var panel = copy before
  expect decimate(edit panel, 0) == :stopped_short
  expect_kept(before, panel)
  expect seams(panel).map(seam => seam.size) == [3]
}

test "a region of one triangle is kept, in a corner or in the middle" {
  (x, y) = each((3.0, 0.0), (2.0, 2.0))
  before = painted(solids.sheet(4), at => Int(0.0 < at.y - y < at.x - x < 1.0))
  var panel = copy before
  expect decimate(edit panel, 0) == :stopped_short
  expect_kept(before, panel)
  expect panel.to_polygons().faces.count(material => material == 1) == 1
}

test "an edge is a seam edge whichever order its faces have to be in" {
  before = painted(solids.sheet(6), at => Int(2.0 < at.x < 4.0 and 2.0 < at.y < 4.0))
  var panel = copy before
  _ = panel.decimate(0, position, move_to, blend(), is_seam: (_, left, right) => left < right)
  expect_kept(before, panel)
}

test "an edge doesn't become a seam edge by the data that it gets during the call" {
  var panel = painted(solids.sheet(4), _ => 0)
  outcome =
    panel.decimate(1, position, move_to, blend(), is_seam: (edge, _, _) => edge.originals.size > 1)
  expect outcome == :reached_target
}
