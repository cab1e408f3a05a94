// Times a long strip and a fine fan with loose tolerances, against the same with none.
import halfedge { Mesh, Point, blend_vertices, from_polygons }
import math { tau }
import vectors { Vec3, vec3 }

type Solid = Mesh<Point, (), ()>

const target = 100

// It should take about 4 times as long, and the rest is left for a busy machine.
const margin = 15

fn itself(point: Point) -> Point { point }
fn move_to(edit vertex: Point, point: Point) { vertex = point }

fn strip(size: Int) -> Solid {
  points = List.filled_by(2 * size + 2, at => vec3(F64(at % (size + 1)), F64(at / (size + 1)), 0.0))
  var triangles = List<List<Int>>()
  for at in 0..size {
    triangles.push([at, at + 1, at + size + 2])
    triangles.push([at, at + size + 2, at + size + 1])
  }

  from_polygons(points, triangles)
}

fn fan(size: Int) -> Solid {
  points = List.filled_by(size, at => {
    angle = tau * F64(at) / F64(size)
    vec3(angle.cos(), angle.sin(), 0.0)
  })

  from_polygons(points, List.filled_by(size - 2, at => [0, at + 1, at + 2].list()))
}

fn compare(label: Str, original: Solid, tolerance: F64, most_error: F64) {
  var plain = copy original, mesh = copy original
  blend = blend_vertices<Point>(Vec3.mix)
  start = Clock.monotonic()
  _ = plain.decimate(target, itself, move_to, blend)
  middle = Clock.monotonic()
  measured = mesh.decimate_within(tolerance, target, itself, move_to, blend)
  (with_none, taken) = (middle - start, Clock.monotonic() - middle)
  Console.print("{label}, within {tolerance}: {taken.ms()} ms, against {with_none.ms()} ms")

  if measured.outcome != :reached_target or measured.error > most_error {
    panic("wrong: the error")
  }

  if mesh.to_polygons() != plain.to_polygons() { panic("wrong: the tolerance changed the mesh") }
  if taken > with_none * margin { panic("wrong: a loose tolerance is slow") }
}

fn main() {
  compare("strip of 50,000", strip(50_000), F64.infinity(), 0.0)
  compare("strip of 200,000", strip(200_000), F64.infinity(), 0.0)
  compare("fan of 200,000", fan(200_000), 1.0, 0.001)
  compare("fan of 200,000", fan(200_000), F64.infinity(), 0.001)
}
