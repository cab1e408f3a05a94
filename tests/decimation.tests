import halfedge { Decimation, Point, blend_vertices, from_polygons }
import math
import random
import vectors { vec3 }
import ./checks { expect_sound }
import ./samples { Sample }
import ./solids {
  Solid, decimate, is_all_triangles, itself, linear, normal_of, points_of, shape_of, smoothed,
}
import ./turns

test "a flat sheet comes down to two triangles on its own corners" {
  var mesh = solids.sheet(8)
  expect decimate(edit mesh, 2) == :reached_target
  expect points_of(mesh).map(at => (at.x, at.y, at.z)).sorted_by(at => at)
    == [(0.0, 0.0, 0.0), (0.0, 8.0, 0.0), (8.0, 0.0, 0.0), (8.0, 8.0, 0.0)]
}

test "no triangle of a flat sheet is turned over on the way" {
  var mesh = solids.sheet(12)
  expect decimate(edit mesh, each(200, 100, 40, 10)) == :reached_target
  areas = solids.areas_from_above(mesh)
  expect areas.all(area => area > 0.01) and (math.sum(areas) - 144.0).abs() < 1e-9
}

test "a finely cut cube becomes that cube again, at any scale and far from the origin" {
  var mesh = solids.cube()
  mesh.triangulate(itself, linear())
  for _ in 0..3 {
    for edge in mesh.edges() { _ = mesh.split_edge(edge.halfedge(), 0.5, linear()) }
  }

  (scale, shift) = each((1.0, 0.0), (1e-150, 0.0), (1e150, 0.0), (1.0, 1e8))
  for vertex in mesh.vertices() {
    mesh.vertex(vertex) = mesh.vertex(vertex) * scale + vec3(shift, 0.0, 0.0)
  }

  expect decimate(edit mesh, 12) == :reached_target
  corners = points_of(mesh).map(point => (point - vec3(shift, 0.0, 0.0)) / scale)
  expect corners.size == 8 and corners.all(point => (point.abs() - 1.0).length() < 1e-6)
}

test "a torus with a tenth of its triangles is still close to the torus" {
  var mesh = solids.torus(60, 24)
  volume = solids.volume(mesh)
  expect decimate(edit mesh, 288) == :reached_target and mesh.face_count() == 288
  expect (solids.volume(mesh) / volume - 1.0).abs() < 0.03
  expect points_of(mesh)
    .all(at => (vec3(at.xy().length() - 3.0, at.z, 0.0).length() - 1.0).abs() < 0.15)
}

test "decimation stops short before it would close a tunnel" {
  var mesh = solids.torus(12, 8)
  expect decimate(edit mesh, 4) == :stopped_short
  expect_sound(mesh)
  expect shape_of(mesh).tunnels == 1 and mesh.face_count() < 40
}

test "a pinned boundary stays exactly as it was" {
  var mesh = solids.sheet(6)
  for vertex in mesh.vertices() { mesh.vertex(vertex).z = (mesh.vertex(vertex).x / 3.0).sin() }
  before = copy mesh
  expect decimate(edit mesh, 0, pin_boundary: true) == :stopped_short
  rim = before.boundary_loops()[0].map(side => before.origin(side))
  expect rim.all(vertex => mesh.vertex(vertex) == before.vertex(vertex))
  expect mesh.boundary_loops()[0].size == 24 and mesh.vertex_count() <= 26
}

test "a vertex with very many edges is merged too, if nothing else can be" {
  rim = List.filled_by(100, at => vec3((F64(at) * 0.0628).cos(), (F64(at) * 0.0628).sin(), 0.0))
  triangles = List.filled_by(100, at => [Int(at), (at + 1) % 100, 100].list())
  var mesh = from_polygons(rim + [Point.zero()], triangles)
  expect decimate(edit mesh, 98, pin_boundary: true) == :reached_target
  expect points_of(mesh) == rim
}

data Painted { at: Point, red: F64 }

fn mix(a: Painted, b: Painted, fraction: F64) -> Painted {
  Painted { at: a.at.mix(b.at, fraction), red: a.red + (b.red - a.red) * fraction }
}

test "other data follows the merged vertex along its edge" {
  vertices = solids.sheet_points(8).map(at => Painted { at, red: at.x + 2.0 * at.y })
  var mesh = from_polygons(vertices, samples.halved(samples.grid(8, 8)))
  _ = mesh.decimate(20, v => v.at, (edit v, at) => { v.at = at }, blend_vertices(mix))
  expect mesh.to_polygons().vertices.all(v => (v.red - v.at.x - 2.0 * v.at.y).abs() < 1e-9)
}

test "a mesh that already meets the target is left alone" {
  var mesh = solids.sheet(2)
  expect decimate(edit mesh, 8) == :reached_target
  expect mesh.to_polygons() == solids.sheet(2).to_polygons()
}

test "a target below zero gives the same mesh as zero" {
  var below = solids.sheet(4), at_zero = solids.sheet(4)
  expect decimate(edit below, -5) == :stopped_short and below.face_count() == 1
  expect decimate(edit at_zero, 0) == :stopped_short
  expect below.to_polygons() == at_zero.to_polygons()
}

test "an octahedron loses two triangles at a time, and keeps at least four" {
  (target, outcome, left) =
    each((7, Decimation.reached_target, 6), (3, Decimation.stopped_short, 4))
  var mesh = solids.octahedron()
  expect decimate(edit mesh, target) == outcome and mesh.face_count() == left
}

test "other polygons and positions that aren't finite are refused" {
  var cube = solids.cube(), sheet = solids.sheet(2)
  expect decimate(edit cube, 4) fails :not_all_triangles
  sheet.vertex(sheet.vertices()[8]).z = each(F64.nan(), F64.infinity())
  expect decimate(edit sheet, 4) fails :position_not_finite
  expect cube.face_count() == 6 and sheet.face_count() == 8
}

type Layout = scattered | on_a_line | at_one_point | near_overflow

test "decimation keeps the shape, wherever the vertices are" (
  sample: Sample,
  layout: Layout,
  target: u8,
  pins: Bool,
  seed: u64,
) {
  var mesh = smoothed(sample, seed)
  for vertex in mesh.vertices() {
    edit point = mesh.vertex(vertex)
    match layout {
      :scattered => {}
      :on_a_line => point = vec3(0.3, 0.7, 0.1) * point.x
      :at_one_point => point = Point.zero()
      :near_overflow => point = (point * 100.0).map(x => x.sin()) * F64.max_value()
    }
  }

  (shape, faces) = (shape_of(mesh), mesh.face_count())
  outcome = decimate(edit mesh, target, pins)
  expect_sound(mesh)
  expect shape_of(mesh) == shape and is_all_triangles(mesh)
  expect points_of(mesh).all(point => point.is_finite())
  expect (outcome == :reached_target) == (mesh.face_count() <= target)
  expect mesh.face_count() >= min(faces, Int(target) - 1)
}

test "no vertex is placed beyond the largest float" {
  var mesh = solids.torus(12, 8)
  for vertex in mesh.vertices() {
    mesh.vertex(vertex) = mesh.vertex(vertex) / 4.0 * F64.max_value()
  }

  _ = decimate(edit mesh, 0)
  expect points_of(mesh).all(point => point.is_finite())
}

test "collapses turn triangles by up to about 78 degrees, and no further" {
  var least_cosine = 1.0
  for sample in [Sample.sheet, :tube, :torus, :punctured_torus, :islands] {
    for seed in u64(0)..4 {
      // A line's normal is zero, so squashing a triangle counts as 90 degrees.
      cosines = turns.cosines(
        smoothed(sample, seed),
        (edit mesh, target) => decimate(edit mesh, target),
        (mesh, face) => normal_of(mesh, face),
      )
      for cosine in cosines { least_cosine = min(least_cosine, cosine) }
    }
  }

  expect 77.0 < least_cosine.acos().to_degrees() < 78.5
}

// A flat sheet whose edges have been split at random, half of them at the given fraction. At 0 or
// close to it, that leaves triangles that have no area, as marching cubes does.
fn sheet_with_slivers(fraction: F64, seed: u64) -> Solid {
  var rng = random.new(seed), mesh = solids.sheet(6)
  for _ in 0..40 {
    halfedge = mesh.edges()[rng.below(mesh.edge_count())].halfedge()
    _ = mesh.split_edge(halfedge, if rng.below(2) == 0 { fraction } else { 0.5 }, linear())
  }

  mesh
}

test "a triangle that has no area isn't opened out upside down" {
  for seed in u64(0)..40 {
    var mesh = sheet_with_slivers(0.0, seed)
    _ = decimate(edit mesh, 100)
    expect solids.areas_from_above(mesh).all(area => area > -1e-4)
  }
}

// Where splits go: at an edge's end, or from a trillionth to a tenth of the way along it.
type Thinness = Int where 0 <= it <= 12

fn fraction_for(thinness: Thinness) -> F64 {
  if thinness == 0 { 0.0 } else { F64(0.1).powi(thinness) }
}

test "a flat sheet never overlaps itself, however thin its triangles are" (
  thinness: Thinness,
  pins: Bool,
  seed: u64,
) {
  var mesh = sheet_with_slivers(fraction_for(thinness), seed)
  for target in reverse 1..14 {
    _ = decimate(edit mesh, 10 * target, pins)
    expect solids.areas_from_above(mesh).all(area => area > -1e-4)
  }
}

test "a sheet keeps its outline when the triangles along its boundary have no area" {
  // Each side of a square is a line of a triangle, whose third corner is the middle of that side.
  spots = [
    (0.0, 0.0),
    (2.0, 0.0),
    (2.0, 2.0),
    (0.0, 2.0),
    (1.0, 0.0),
    (2.0, 1.0),
    (1.0, 2.0),
    (0.0, 1.0),
    (1.0, 1.0),
  ]
  var triangles = List<List<Int>>()
  for side in 0..4 {
    (next, middle) = ((side + 1) % 4, side + 4)
    triangles.extend([
      [side, next, middle].list(),
      [side, middle, 8].list(),
      [middle, next, 8].list(),
    ])
  }

  var mesh = from_polygons(spots.map(((x, y)) => vec3(x, y, 0.0)), triangles)
  expect decimate(edit mesh, 2) == :reached_target
  expect (math.sum(solids.areas_from_above(mesh)) - 4.0).abs() < 1e-6
}

// Below about 20 triangles, a knot of slivers that can't be collapsed may cost the sheet a corner.
type RoomyTarget = Int where 40 <= it <= 120

test "a flat sheet keeps its area, however thin its triangles are" (
  thinness: Thinness,
  target: RoomyTarget,
  seed: u64,
) {
  for fraction in [fraction_for(thinness), 0.0, 1.0] {
    var mesh = sheet_with_slivers(fraction, seed)
    expect decimate(edit mesh, target) == :reached_target
    expect (math.sum(solids.areas_from_above(mesh)) - 36.0).abs() < 1e-4
  }
}

test "every pinned vertex and edge stays as it was, on any surface" (sample: Sample, seed: u64) {
  var mesh = smoothed(sample, seed)
  before = copy mesh
  _ = decimate(edit mesh, 0, pin_boundary: true)
  for side in before.boundary_loops().flat_map(rim => rim) {
    vertex = before.origin(side)
    expect mesh.vertex(vertex) == before.vertex(vertex)
    expect mesh.origin(side) == vertex and mesh.next(side) == before.next(side)
  }
}

test "a boundary's corner that has two vertices is kept, with a tolerance or without" {
  var plain = sheet_with_slivers(0.0, 16711744), mesh = copy plain
  expect decimate(edit mesh, 40, tolerance: 0.000001) == :reached_target
  expect decimate(edit plain, 40) == :reached_target
  for decimated in [mesh, plain] {
    expect (math.sum(solids.areas_from_above(decimated)) - 36.0).abs() < 1e-4
  }
}
