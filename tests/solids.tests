// Meshes whose vertices are positions, for tests of geometry.
import halfedge { Blend, Decimation, FaceId, Mesh, Point, blend_vertices, from_polygons }
import math { tau }
import random
import vectors { Vec3, vec3 }
import ./model { Shape }
import ./samples { Sample }

pub type Solid = Mesh<Point, (), ()>

pub fn linear() -> Blend<Point, (), ()> { blend_vertices(Vec3.mix) }
pub fn itself(point: Point) -> Point { point }
pub fn move_exactly(edit vertex: Point, at: Point) { vertex = at }

// With a tolerance, this calls decimate_within.
pub fn decimate(
  edit mesh: Solid,
  target: Int,
  pin_boundary: Bool = false,
  tolerance: F64? = none,
  move_to: fn(edit Point, Point) = move_exactly,
) -> Decimation {
  limit = tolerance else return mesh.decimate(target, itself, move_to, linear(), pin_boundary)
  mesh.decimate_within(limit, target, itself, move_to, linear(), pin_boundary).outcome
}

pub fn shape_of(mesh: Solid) -> Shape { model.shape(mesh.to_polygons().polygons) }
pub fn points_of(mesh: Solid) -> List<Point> { mesh.to_polygons().vertices }

pub fn is_all_triangles(mesh: Solid) -> Bool {
  mesh.to_polygons().polygons.all(corners => corners.size == 3)
}

// A sample whose vertices are at random, so that it passes through itself all over.
pub fn crumpled(sample: Sample, seed: u64) -> Solid {
  var rng = random.new(seed)
  polygons = sample.polygons()
  points =
    List.filled_by(samples.vertex_count(polygons), _ => vec3(rng.float(), rng.float(), rng.float()))
  from_polygons(points, polygons)
}

// A crumpled sample that's been cut into triangles and subdivided once.
pub fn smoothed(sample: Sample, seed: u64) -> Solid {
  var mesh = crumpled(sample, seed)
  mesh.triangulate(itself, linear())
  mesh.subdivide_loop(linear())
  mesh
}

// Its corners are 1 from zero along each axis.
pub fn octahedron() -> Solid {
  (x, y, z) = (vec3(1.0, 0.0, 0.0), vec3(0.0, 1.0, 0.0), vec3(0.0, 0.0, 1.0))
  from_polygons([z, x, y, -x, -y, -z], Sample.octahedron.polygons())
}

// From -1 to 1 on each axis.
pub fn cube() -> Solid {
  points = List.filled_by(8, at => vec3(F64(at % 2), F64(at / 2 % 2), F64(at / 4)) * 2.0 - 1.0)
  from_polygons(points, Sample.cube.polygons())
}

// The same cube, with a grid of halved cells on each side.
pub fn gridded_cube(size: Int) -> Solid {
  var numbers = Map<(Int, Int, Int), Int>(), triangles = List<List<Int>>()
  for side in 0..6 {
    for corners in samples.halved(samples.grid(size, size)) {
      triangles.push(corners.map(corner => {
        (u, v) = (corner % (size + 1), corner / (size + 1))
        spot = if side < 3 { [u, v, size] } else { [v, u, 0] }
        next = numbers.size
        numbers.get_or_insert((spot[side % 3], spot[(side + 1) % 3], spot[(side + 2) % 3]), next)
      }))
    }
  }

  points = numbers.keys().map(((x, y, z)) => vec3(F64(x), F64(y), F64(z)) * 2.0 / F64(size) - 1.0)
  from_polygons(points, triangles)
}

// The points of a grid of unit squares, row by row.
pub fn grid_points(across: Int, up: Int) -> List<Point> {
  List.filled_by(
    (across + 1) * (up + 1),
    at => vec3(F64(at % (across + 1)), F64(at / (across + 1)), 0.0),
  )
}

pub fn sheet_points(size: Int) -> List<Point> { grid_points(size, size) }

// A square grid of halved cells, which face up.
pub fn sheet(size: Int) -> Solid {
  from_polygons(sheet_points(size), samples.halved(samples.grid(size, size)))
}

// A unit square, with a grid of halved cells.
pub fn tile(size: Int, height: fn(F64, F64) -> F64) -> Solid {
  points =
    sheet_points(size).map(at => at / F64(size)).map(at => vec3(at.x, at.y, height(at.x, at.y)))
  from_polygons(points, samples.halved(samples.grid(size, size)))
}

// A tube of radius 1 around a circle of radius 3.
pub fn torus(across: Int, up: Int) -> Solid {
  points = List.filled_by(across * up, at => {
    (around, over) = (tau * F64(at % across) / F64(across), tau * F64(at / across) / F64(up))
    vec3((3.0 + over.cos()) * around.cos(), (3.0 + over.cos()) * around.sin(), over.sin())
  })

  from_polygons(
    points,
    samples.halved(samples.grid(across, up, wraps_across: true, wraps_up: true)),
  )
}

pub fn triangles_of(mesh: Solid) -> List<(Point, Point, Point)> {
  out = mesh.to_polygons()
  out.polygons.map(at => (out.vertices[at[0]], out.vertices[at[1]], out.vertices[at[2]]))
}

pub fn normal_of(mesh: Solid, face: FaceId) -> Point {
  corners = mesh.corners(face).map(corner => mesh.vertex(corner))
  (corners[1] - corners[0]).cross(corners[2] - corners[0]).normalize_or_zero()
}

// The area of each triangle as it's seen from above, which is negative if it faces down.
pub fn areas_from_above(mesh: Solid) -> List<F64> {
  triangles_of(mesh).map(((a, b, c)) => (b - a).cross(c - a).z / 2.0)
}

pub fn volume(mesh: Solid) -> F64 {
  math.sum(triangles_of(mesh).map(((a, b, c)) => a.dot(b.cross(c)) / 6.0))
}
