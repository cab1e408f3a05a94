// Decimation of surfaces whose holes are smaller than their cells.
import halfedge { HalfedgeId, from_polygons }
import math
import random { Rng }
import ./distances { stray }
import ./hills
import ./panels { Panel, area_of, decimate, decimate_within, painted, vertex_at }
import ./samples
import ./seam_checks
import ./solids

test "pinholes stay within a tolerance of where they were" {
  before = hills.pierced(40, 0.01)
  var panel = copy before
  measured = decimate_within(edit panel, 0.01, 0)
  expect stray(before, panel) <= measured.error <= 0.01
  expect before.face_count() == 3_325
  expect measured.outcome == :stopped_short and panel.face_count() <= 1_500
}

test "screw holes stay within a tolerance of where they were" {
  before = hills.drilled(40, 16, 0.1)
  var panel = copy before
  measured = decimate_within(edit panel, 0.05, 0)
  expect stray(before, panel) <= measured.error <= 0.05
  expect measured.outcome == :stopped_short and panel.face_count() <= 700
}

test "an infinite tolerance measures how far pinholes have strayed" {
  before = hills.pierced(40, 0.01)
  var panel = copy before, plain = copy before
  expect decimate_within(edit panel, F64.infinity(), 400).error >= stray(before, panel)
  expect decimate(edit plain, 400) == :reached_target
  expect panel.to_polygons() == plain.to_polygons()
}

test "a tolerance of zero keeps a notch from reaching a locked vertex" {
  triangles = samples.halved(samples.grid(2, 3))
  var panel = painted(from_polygons(solids.grid_points(2, 3), triangles[1..]), _ => 0)
  locked = vertex_at(panel, 1.0, 2.0)
  panel.vertex(locked).is_locked = true
  expect decimate_within(edit panel, 0.0, 0).error == 0.0
  expect area_of(panel, 0) == 5.5 and not panel.is_boundary_vertex(locked)
}

test "pinholes of every size keep their place with no tolerance" {
  before = hills.pierced(40, each(0.9, 0.3, 0.1, 0.03, 0.01, 0.0001))
  (target, most_stray) = each((1_600, 0.05), (400, 0.25))
  var panel = copy before
  expect decimate(edit panel, target) == :reached_target
  expect stray(before, panel) <= most_stray
}

test "screw holes keep their place with no tolerance" {
  before = hills.drilled(40, 16, 0.1)
  var panel = copy before
  expect decimate(edit panel, 400) == :reached_target
  expect stray(before, panel) <= 0.25
}

// As it's seen from above.
fn area_inside(panel: Panel, rim: [HalfedgeId]) -> F64 {
  math.sum(rim.map(side => {
    panel.vertex(panel.origin(side)).at.cross(panel.vertex(panel.target(side)).at).z / 2.0
  })).abs()
}

test "a round hole that comes down to a triangle is no smaller than the largest that fits in it" {
  before = hills.drilled(16, each(16, 64), each(0.01, 0.1))
  var panel = copy before
  expect decimate(edit panel, 100) == :reached_target
  for (rim, heir) in distances.paired_loops(before, panel) {
    expect 0.41 < area_inside(panel, heir) / area_inside(before, rim) < 1.1
  }
}

test "hills with no holes come down to few triangles, and stay close" {
  var limited = hills.whole(40), measured = hills.whole(40)
  _ = decimate_within(edit limited, 0.01, 0)
  expect limited.face_count() <= 1_280
  expect decimate_within(edit measured, F64.infinity(), 400).error <= 0.09
}

// Pinholes, screw holes, slots or cracks, from nearly as wide as a cell down to no size at all.
fn hills_with_any_holes(edit rng: Rng) -> Panel {
  size = if rng.below(10) == 0 { 0.0 } else { F64(0.1).pow(8.0 * rng.float().powi(2)) }
  if rng.below(3) == 0 { return hills.pierced(16, 0.9 * size) }
  hills.drilled(16, 4 + 4 * rng.below(8), 0.4 * size, [1.0, 1.0, 0.3, 0.01, 0.0][rng.below(5)])
}

// The greatest distance between two vertices of a loop.
fn span(panel: Panel, rim: [HalfedgeId]) -> F64 {
  points = rim.map(side => panel.vertex(panel.origin(side)).at)
  points.flat_map(a => points.map(b => (a - b).length())).max() else panic("a loop has vertices")
}

test "no hole is pulled open, whatever its size and shape, and whatever is locked" (seed: u64) {
  var rng = random.new(seed), before = hills_with_any_holes(edit rng), whole = hills.whole(16)
  for _ in 0..rng.below(12) {
    at = rng.below(whole.vertex_count())
    before.vertex(before.vertices()[at]).is_locked = true
    whole.vertex(whole.vertices()[at]).is_locked = true
  }

  // The same hills with no holes show how much the shape has to change.
  target = 100 + rng.below(300)
  needed = decimate_within(edit whole, F64.infinity(), target).error
  var panel = copy before
  expect decimate(edit panel, target) == :reached_target
  expect stray(before, panel) <= 4.0 * needed
  for (rim, heir) in distances.paired_loops(before, panel) {
    expect span(panel, heir) <= 1.5 * span(before, rim)
  }
}

fn scaled(original: Panel, scale: F64) -> Panel {
  var panel = copy original
  for vertex in panel.vertices() { panel.vertex(vertex).at *= scale }
  panel
}

test "scaling by a power of two scales the result and its error exactly" {
  scale = F64(2).powi(each(40, -40))
  var plain = hills.pierced(40, 0.01), resized = scaled(plain, scale)
  if each(false, true) {
    error = decimate_within(edit plain, 0.01, 0).error
    expect decimate_within(edit resized, 0.01 * scale, 0).error == error * scale
  } else {
    expect decimate(edit resized, 400) == decimate(edit plain, 400)
  }

  expect resized.to_polygons() == scaled(plain, scale).to_polygons()
}

test "pinned pinholes and a seam all stay where they were within a tolerance" {
  var before = hills.pierced(40, 0.01)
  for face in before.faces() {
    center_x = math.sum(before.corners(face).map(corner => before.vertex(corner).at.x)) / 3.0
    before.face(face) = Int(center_x < 18.0)
  }

  var panel = copy before
  expect decimate_within(edit panel, 0.01, 0, pin_boundary: true).outcome == :stopped_short
  expect panel.face_count() <= 1_500
  loops = panel.boundary_loops()
  on_loops = loops.flat_map(rim => rim.map(side => panel.origin(side)))
  expect loops.size == 26 and on_loops.size == 235
  expect on_loops.all(vertex => panel.vertex(vertex) == before.vertex(vertex))
  [seam] = seam_checks.seams(panel) else panic("there's one seam")
  for side in seam {
    expect [panel.origin(side), panel.target(side)].all(end => panel.vertex(end).at.x == 18.0)
  }
}

test "each pinhole is filled by one tiny triangle after a decimation" {
  var panel = hills.pierced(40, 0.01)
  expect decimate(edit panel, 400) == :reached_target
  holes = panel.boundary_loops().filter(rim => rim.size == 3)
  expect holes.size == 25
  for rim in holes {
    patch = panel.fill_hole(rim[0], 0, panels.position, panels.blend())
    expect patch.size == 1 and area_inside(panel, panel.sides(patch[0])) < 0.0001
  }

  expect panel.boundary_loops().size == 1
}
