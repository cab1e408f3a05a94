import ./checks { expect_sound }
import ./model
import ./panels { blend, decimate, move_to, painted, position, spots, vertex_at }
import ./samples { Sample }
import ./solids

test "a flat sheet comes down to its corners and a locked vertex, which others have merged into" {
  var panel = painted(solids.sheet(4), _ => 0)
  locked = vertex_at(panel, 2.0, 1.0)
  panel.vertex(locked).is_locked = true
  before = copy panel
  expect decimate(edit panel, 4) == :reached_target
  expect spots(panel) == [(0.0, 0.0), (0.0, 4.0), (2.0, 1.0), (4.0, 0.0), (4.0, 4.0)]
  expect panel.vertex(locked) == before.vertex(locked)
}

test "a mesh whose vertices are all locked is left alone" {
  before = painted(solids.sheet(3), _ => 0)
  var panel = copy before
  expect panel.decimate(0, position, move_to, blend(), is_locked: _ => true) == :stopped_short
  expect panel.to_polygons() == before.to_polygons()
}

test "a vertex isn't locked by the data that it gets during the call" {
  var panel = painted(solids.sheet(4), _ => 0)
  outcome = panel.decimate(2, position, move_to, blend(), is_locked: node => node.members.size > 1)
  expect outcome == :reached_target
}

test "every locked vertex stays as it was, on any surface" (sample: Sample, pins: Bool, seed: u64) {
  before = panels.at_random(sample, seed)
  var panel = copy before

  // The second call begins on a mesh that has removed elements.
  for target in [before.face_count() / 2, 0] { _ = decimate(edit panel, target, pins) }
  expect_sound(panel)
  expect model.shape(panel.to_polygons().polygons) == model.shape(before.to_polygons().polygons)
  for vertex in before.vertices() {
    if before.vertex(vertex).is_locked { expect panel.vertex(vertex) == before.vertex(vertex) }
  }
}
